// Reads a deck as the old program will, and checks it against the model and the layout. It has its
// own groups and steps. What it shares with the code that chose the values is the layout and the
// model as they were read, and the arithmetic in number.stet.
import ./choices
import ./deck { LineEnding }
import ./groups
import ./layout { Field, Kind, Layout, Sum }
import ./model { Cell, Record }
import ./number { Number }
import ./spelling
import ./steps { Steps }

pub table Rule     | message: Str {
  record_count     | "there isn't one line for each record"
  width            | "a line doesn't have its declared width"
  stray_character  | "a column between the fields isn't blank"
  illegal_spelling | "a number isn't spelled as the layout allows"
  changed          | "a name, an integer or an empty field has changed"
  sign             | "a value has become zero, or changed its sign"
  limits           | "a lower limit is above its upper limit"
  total            | "a group doesn't add up to its total"
  not_as_chosen    | "a number doesn't read back as the value that was chosen"
}

// A line of the deck, and what the old program reads in each of its fields.
pub data Line { text: Text, cells: List<Cell> }

// Returns the lines that the deck holds, or fails with a rule that it breaks.
pub fn read_back(
  plan: Layout,
  given: [Record],
  chosen: [Record],
  bytes: [u8],
  ending: LineEnding,
) -> List<Line> {
  claim never uses groups.gather
  claim never uses groups.Group.cells
  claim never uses choices.Column.speller
  claim never uses spelling.Speller.new

  text = bytes.utf8() else fail Rule.illegal_spelling
  lines =
    (text.strip_suffix(ending.text) else fail Rule.record_count).split_text(ending.text).list()
  if lines.size != given.size or lines.size != chosen.size { fail Rule.record_count }

  var found = List<Line>()
  for at, record in given {
    kind = plan.kinds[record.kind]
    cells = read_line(kind, lines[at])
    for index, field in kind.fields { check_cell(field, record.cells[index], cells[index]) }
    for chain in kind.chains {
      check_order(chain.fields.map(field => cells[field].number()))
    }

    if cells != chosen[at].cells { fail Rule.not_as_chosen }
    found.push(Line { text: lines[at], cells })
  }

  check_totals(plan, given, found)
  found
}

fn read_line(kind: Kind, line: Str) -> List<Cell> {
  if line.size != kind.card.width or not layout.is_printable_ascii(line) { fail Rule.width }

  var cells = List<Cell>(), end = 0
  for at, span in kind.card.spans {
    if not line[end..span.start].is_blank() { fail Rule.stray_character }
    cells.push(read_cell(kind.fields[at], line[span.start..span.end]))
    end = span.end
  }

  if not line[end..].is_blank() { fail Rule.stray_character }
  cells
}

fn read_cell(field: Field, characters: Str) -> Cell {
  column = field.column() else return :text(characters)
  if characters.is_blank() { return :empty }
  :value(column.notation.read(characters) else fail Rule.illegal_spelling)
}

fn check_cell(field: Field, given: Cell, found: Cell) {
  if field.content is :number(column) and given is :value(before) and found is :value(after) {
    may_vanish = column.allows_zero and after.is_zero()
    if after.sign() != before.sign() and not may_vanish { fail Rule.sign }
  } else if found != given {
    fail Rule.changed
  }
}

fn check_order(limits: [Number]) {
  for at in 1..limits.size {
    if limits[at].is_below(limits[at - 1]) { fail Rule.limits }
  }
}

fn check_totals(plan: Layout, given: [Record], lines: [Line]) {
  var known = Steps()
  for kind_at, kind in plan.kinds {
    for sum_at, sum in kind.sums {
      if sum.by is none {
        for at, record in given {
          if record.kind == kind_at { check_total(kind, sum, [at], given, lines, edit known) }
        }
      } else {
        for _, group in by_key(given, kind_at, sum_at) {
          check_total(kind, sum, group, given, lines, edit known)
        }
      }
    }
  }
}

// The indexes of the records of one kind, by their key for one of its sums.
fn by_key(given: [Record], kind: Size, sum: Size) -> Map<List<Text>, List<Size>> {
  var found = Map<List<Text>, List<Size>>()
  for at, record in given {
    if record.kind == kind { found.get_or_insert(record.keys[sum], []).push(at) }
  }

  found
}

// A declared total is met exactly. The model's own is met to within half of the coarsest step that
// any member has.
fn check_total(
  kind: Kind,
  sum: Sum,
  group: [Size],
  given: [Record],
  lines: [Line],
  edit known: Steps,
) {
  var found = number.zero()
  for at in group { found = found.add(subtotal(sum, lines[at].cells)) }
  if sum.total is some(declared) {
    if found != declared.value { fail Rule.total }
    return
  }

  var wanted = number.zero()
  for at in group { wanted = wanted.add(subtotal(sum, given[at].cells)) }
  if found == wanted { return }

  twice_the_miss = found.distance(wanted).times(2)
  for at in group {
    for field in sum.fields {
      place = step_place(kind.fields[field], given[at].cells[field], edit known) else continue
      if twice_the_miss.is_at_most(number.unit(place)) { return }
    }
  }

  fail Rule.total
}

fn subtotal(sum: Sum, cells: [Cell]) -> Number {
  number.sum(sum.fields.map(field => cells[field].number()))
}

// Zero stays zero, so it has no step.
fn step_place(field: Field, given: Cell, edit known: Steps) -> Int? {
  value = given.number()
  if value.is_zero() { return none }
  known.place((try field.column()).notation, value.sign() < 0, value.magnitude)
}
