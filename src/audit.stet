// Reads a deck as the old program will, and checks it against the model and the layout. It takes
// nothing on trust from the code that chose and wrote the values.
import ./deck { LineEnding }
import ./groups { Group }
import ./layout { Field, Kind, Layout }
import ./model { Cell, Record }
import ./number { Number }
import ./steps { Steps }

pub table Rule     | message: Str {
  record_count     | "there isn't one line for each record"
  width            | "a line doesn't have its declared width"
  stray_character  | "a column between the fields isn't blank"
  illegal_spelling | "a number isn't spelled as the layout allows"
  changed          | "a name, an integer or an empty field has changed"
  sign             | "a value has become zero, or changed its sign"
  limits           | "a lower limit is above its upper limit"
  total            | "a group doesn't add up to its total"
  not_as_chosen    | "a number doesn't read back as the value that was chosen"
}

// A line of the deck, and what the old program reads in each of its fields.
pub data Line { text: Text, cells: List<Cell> }

// Returns the lines that the deck holds, or fails with a rule that it breaks.
pub fn read_back(
  plan: Layout,
  given: [Record],
  chosen: [Record],
  bytes: [u8],
  ending: LineEnding,
) -> List<Line> {
  text = bytes.utf8() else fail Rule.illegal_spelling
  lines =
    (text.strip_suffix(ending.text) else fail Rule.record_count).split_text(ending.text).list()
  if lines.size != given.size or lines.size != chosen.size { fail Rule.record_count }

  var found = List<Line>()
  for at, record in given {
    kind = plan.kinds[record.kind]
    cells = read_line(kind, lines[at])
    for index, field in kind.fields { check_cell(field, record.cells[index], cells[index]) }
    for chain in kind.chains {
      check_order(chain.fields.map(field => cells[field].number()))
    }

    if cells != chosen[at].cells { fail Rule.not_as_chosen }
    found.push(Line { text: lines[at], cells })
  }

  var known = Steps()
  for group in groups.gather(given) { check_total(plan, group, given, found, edit known) }
  found
}

fn read_line(kind: Kind, line: Str) -> List<Cell> {
  if line.size != kind.card.width or not layout.is_printable_ascii(line) { fail Rule.width }

  var cells = List<Cell>(), end = 0
  for at, span in kind.card.spans {
    if not line[end..span.start].is_blank() { fail Rule.stray_character }
    cells.push(read_cell(kind.fields[at], line[span.start..span.end]))
    end = span.end
  }

  if not line[end..].is_blank() { fail Rule.stray_character }
  cells
}

fn read_cell(field: Field, characters: Str) -> Cell {
  column = field.column() else return :text(characters)
  if characters.is_blank() { return :empty }
  :value(column.notation.read(characters) else fail Rule.illegal_spelling)
}

fn check_cell(field: Field, given: Cell, found: Cell) {
  if field.content is :number(column) and given is :value(before) and found is :value(after) {
    may_vanish = column.allows_zero and after.is_zero()
    if after.sign() != before.sign() and not may_vanish { fail Rule.sign }
  } else if found != given {
    fail Rule.changed
  }
}

fn check_order(limits: [Number]) {
  for at in 1..limits.size {
    if limits[at].is_below(limits[at - 1]) { fail Rule.limits }
  }
}

pub fn total_in_deck(plan: Layout, group: Group, lines: [Line]) -> Number {
  number.sum(group.cells(plan).map(((record, field)) => lines[record].cells[field].number()))
}

// A declared total is met exactly. The model's own is met to within half of the coarsest step that
// any member has.
fn check_total(plan: Layout, group: Group, given: [Record], lines: [Line], edit known: Steps) {
  total = total_in_deck(plan, group, lines)
  if group.rule(plan).total is some(declared) {
    if total != declared.value { fail Rule.total }
    return
  }

  places = group.cells(plan).filter_map(((record, field)) => {
    value = given[record].cells[field].number()
    if value.is_zero() {
      none
    } else {
      column = try plan.kinds[group.kind].fields[field].column()
      known.place(column.notation, value.sign() < 0, value.magnitude)
    }
  })

  step = if places.max() is some(place) { number.unit(place) } else { number.zero() }
  if step.is_below(total.distance(group.total(plan, given)).times(2)) { fail Rule.total }
}
