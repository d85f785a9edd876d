// Reads a deck as the old program will, and checks it against the model and the layout. It has its
// own groups and steps. What it shares with the code that chose the values is the layout and the
// model as they were read, and the arithmetic in number.stet.
part proofs/audit

import ./choices
import ./deck { LineEnding }
import ./groups { Group }
import ./ids { Pairs }
import ./layout { Chain, Field, Kind, Layout, Sum }
import ./model { Cell, Record }
import ./number { Number }
import ./rules
import ./spelling
import ./steps { Steps }

pub table Rule     | message: Str {
  record_count     | "there isn't one line for each record"
  width            | "a line doesn't have its declared width"
  stray_character  | "a column between the fields isn't blank"
  illegal_spelling | "a number isn't spelled as the layout allows"
  changed          | "a name, an integer or an empty field has changed"
  sign             | "a value has become zero, or changed its sign"
  limits           | "a lower limit is above its upper limit"
  total            | "a group doesn't add up to its declared total"
  not_as_chosen    | "a number doesn't read back as the value that was chosen"
  untraceable      | "the map doesn't lead from an identifier back to the model's"
}

// A line of the deck, and what the old program reads in each of its fields.
pub data Line { text: Text, cells: List<Cell> }

// A group whose undeclared total is more than half a step off, in the model and in the deck.
pub data Miss { group: Group, given: Number, found: Number }

pub data Reading { lines: List<Line>, misses: List<Miss> }

pub spec fn are_as_chosen(lines: [Line], chosen: [Record]) -> Bool {
  lines.size == chosen.size and every at, line in lines { line.cells == chosen[at].cells }
}

// Returns what the deck holds, or fails with a rule that it breaks.
pub fn read_back(
  plan: Layout,
  given: [Record],
  chosen: [Record],
  bytes: [u8],
  ending: LineEnding,
) -> Reading {
  claim if succeeds { rules.are_kept(plan, given, bytes, ending, result) }

  claim if succeeds { are_as_chosen(result.lines, chosen) }
  claim never uses groups.gather
  claim never uses groups.Group.cells
  claim never uses choices.Column.speller
  claim never uses spelling.Speller.new

  lines = split_lines(bytes, ending.text)
  if lines.size != given.size or lines.size != chosen.size { fail Rule.record_count }

  var found = List<Line>()
  for at, record in given {
    line = check_line(plan.kinds[record.kind], record, lines[at])
    if line.cells != chosen[at].cells { fail Rule.not_as_chosen }
    found.push(line)
  }

  misses = check_totals(plan, given, found)
  proof same_texts(found, lines, ending.text)
  Reading { lines: found, misses }
}

// Checks the identifiers, which `read_back` leaves out, against the pairs in the map.
pub fn trace_back(plan: Layout, given: [Record], lines: [Line], known: Map<Text, Pairs>) {
  claim if succeeds { rules.are_traced(plan, given, lines, known) }
  claim if succeeds { rules.is_same_network(plan, given, lines) }

  for at, record in given {
    for index, field in plan.kinds[record.kind].fields {
      set = field.set else continue
      check_id(known[set], record.cells[index], lines[at].cells[index])
    }
  }
}

fn check_id(pairs: Pairs, given: Cell, found: Cell) {
  claim succeeds == rules.leads_back(pairs, given, found)

  keeps_mark = match (given, found) {
    (:value(before), :value(after)) => before.sign() == after.sign()
    (:text(_), :text(_)) | (:empty, :empty) => true
    else => false
  }

  if not keeps_mark { fail Rule.sign }
  leads_back = match (given.id(), found.id()) {
    (some(model), some(deck)) => pairs.model_of.get(deck) == model
    (none, none) => true
    else => false
  }

  if not leads_back { fail Rule.untraceable }
}

fn split_lines(bytes: [u8], ending: Str) -> List<Str> {
  from bytes
  claim if succeeds { bytes == result.flat_map(line => line.bytes + ending.bytes) }

  text = bytes.utf8() else fail Rule.illegal_spelling
  body = text.strip_suffix(ending) else fail Rule.record_count
  proof lines_rejoin(body, ending)
  body.split_text(ending)
}

fn check_line(kind: Kind, given: Record, text: Str) -> Line {
  claim if succeeds { result.text == text and rules.is_sound(kind, given, result) }

  check_width(kind, text)
  cells = read_cells(kind, text)
  for at, field in kind.fields {
    (before, after) = (given.cells[at], cells[at])
    if field.set is none { check_cell(field, before, after) }
  }

  for chain in kind.chains { check_order(chain, cells) }
  Line { text, cells }
}

fn check_width(kind: Kind, line: Str) {
  claim if succeeds { rules.has_its_width(kind, line) }

  if line.size != kind.card.width or not layout.is_printable_ascii(line) { fail Rule.width }

  var end = 0
  for span in kind.card.spans {
    invariant end <= line.size and every at in 0..end {
      line[at] == ' ' or any each in kind.card.spans { each.start <= at < each.end }
    }

    if not is_spaces(line[end..span.start]) { fail Rule.stray_character }
    end = span.end
  }

  if not is_spaces(line[end..]) { fail Rule.stray_character }
}

fn is_spaces(text: Str) -> Bool { text.bytes.all(byte => byte == ' ') }

fn read_cells(kind: Kind, line: Str) -> List<Cell> {
  claim if succeeds { rules.reads_as(kind, line, result) }

  var cells = List<Cell>()
  for at, span in kind.card.spans {
    cells.push(read_cell(kind.fields[at], line[span.start..span.end]))
  }

  cells
}

fn read_cell(field: Field, characters: Str) -> Cell {
  claim if succeeds { rules.is_spelled(field, characters, result) }

  column = field.column() else return :text(characters)
  if is_spaces(characters) { return :empty }
  :value(column.notation.read(characters) else fail Rule.illegal_spelling)
}

fn check_cell(field: Field, given: Cell, found: Cell) {
  claim succeeds == rules.keeps_meaning(field, given, found)

  if field.content is :number(column) and given is :value(before) and found is :value(after) {
    may_vanish = column.allows_zero and after.is_zero()
    if after.sign() != before.sign() and not may_vanish { fail Rule.sign }
  } else if found != given {
    fail Rule.changed
  }
}

fn check_order(chain: Chain, cells: [Cell]) {
  claim succeeds == rules.is_in_order(chain, cells)

  for at in 1..chain.fields.size {
    if cells[chain.fields[at]].number().is_below(cells[chain.fields[at - 1]].number()) {
      fail Rule.limits
    }
  }
}

fn check_totals(plan: Layout, given: [Record], lines: [Line]) -> List<Miss> {
  claim if succeeds {
    every kind_at, kind in plan.kinds {
      every sum_at in 0..kind.sums.size {
        rules.totals_are_kept(kind, kind_at, sum_at, given, lines, result)
      }
    }
  }

  var known = Steps(), misses = List<Miss>()
  for kind_at, kind in plan.kinds {
    for sum_at in 0..kind.sums.size {
      invariant are_checked(plan, kind_at, sum_at, given, lines, misses)

      more = check_sum(kind, kind_at, sum_at, given, lines, edit known)
      proof still_kept(given, lines, misses, misses + more)
      proof still_kept(given, lines, more, misses + more)
      misses.append(more)
    }
  }

  misses
}

fn check_sum(
  kind: Kind,
  kind_at: Size,
  sum_at: Size,
  given: [Record],
  lines: [Line],
  edit known: Steps,
) -> List<Miss> {
  claim if succeeds {
    rules.totals_are_kept(kind, kind_at, sum_at, given, lines, result)
  }

  var misses = List<Miss>()
  if kind.sums[sum_at].by is none {
    for at, record in given {
      invariant every i in 0..at {
        if given[i].kind == kind_at {
          rules.is_kept_or_listed(kind, sum_at, [i], given, lines, misses)
        }
      }

      if record.kind != kind_at { continue }
      group = Group { kind: kind_at, sum: sum_at, records: [at] }
      if check_total(kind, group, given, lines, edit known) is some(miss) { misses.push(miss) }
    }
  } else {
    all = by_key(given, kind_at, sum_at)
    for _, records in all {
      invariant every key, _ in all {
        _rest.has(key)
          or rules.is_kept_or_listed(
            kind,
            sum_at,
            rules.sharing_key(given, kind_at, sum_at, key),
            given,
            lines,
            misses,
          )
      }

      group = Group { kind: kind_at, sum: sum_at, records }
      if check_total(kind, group, given, lines, edit known) is some(miss) { misses.push(miss) }
    }
  }

  misses
}

// The indexes of the records of one kind, by their key for one of its sums.
fn by_key(given: [Record], kind: Size, sum: Size) -> Map<List<Text>, List<Size>> {
  claim every key, group in result { group == rules.sharing_key(given, kind, sum, key) }
  claim every record in given {
    if record.kind == kind { record.keys.get(sum) is some(key) and result.has(key) }
  }

  var found = Map<List<Text>, List<Size>>()
  for at, record in given {
    invariant every key: List<Text> {
      (found.get(key) else [])
        == range_list(0, at).filter(i => rules.has_key(given, i, kind, sum, key))
    }

    if record.kind == kind { found.get_or_insert(record.keys[sum], []).push(at) }
  }

  found
}

// A declared total is met exactly. The model's own is a miss, unless it's met to within half of the
// coarsest step that any member has.
fn check_total(
  kind: Kind,
  group: Group,
  given: [Record],
  lines: [Line],
  edit known: Steps,
) -> Miss? {
  claim if succeeds and result is none {
    rules.makes_total(kind, kind.sums[group.sum], group.records, given, lines)
  }

  claim if succeeds and result is some(miss) {
    kind.sums[group.sum].total is none
      and miss.group == group
      and miss.given.exact() == rules.total_in_model(kind.sums[group.sum], group.records, given)
      and miss.found.exact() == rules.total_in_deck(kind.sums[group.sum], group.records, lines)
  }

  sum = kind.sums[group.sum]
  var found = number.zero()
  for done, at in group.records {
    invariant found.exact() == rules.total_in_deck(sum, group.records[..done], lines)

    found = found.add(subtotal(sum, lines[at].cells))
  }

  if sum.total is some(declared) {
    if found != declared.value { fail Rule.total }
    return none
  }

  var wanted = number.zero()
  for done, at in group.records {
    invariant wanted.exact() == rules.total_in_model(sum, group.records[..done], given)

    wanted = wanted.add(subtotal(sum, given[at].cells))
  }

  if found == wanted { return none }

  twice_the_miss = found.distance(wanted).times(2)
  for at in group.records {
    for field in sum.fields {
      place = step_place(kind, given[at].cells, field, edit known) else continue
      if twice_the_miss.is_at_most(number.unit(place)) { return none }
    }
  }

  Miss { group, given: wanted, found }
}

fn subtotal(sum: Sum, cells: [Cell]) -> Number {
  claim result.exact() == rules.subtotal(sum, cells)

  number.sum(sum.fields.map(field => cells[field].number()))
}

// Zero stays zero, so it has no step.
fn step_place(kind: Kind, cells: [Cell], field: Size, edit known: Steps) -> Int? {
  claim rules.step(kind, cells, field)
    == if result is some(place) { number.ten_to(place) } else { 0 }

  value = cells[field].number()
  if value.is_zero() { return none }
  known.place((try kind.fields[field].column()).notation, value.sign() < 0, value.magnitude)
}
