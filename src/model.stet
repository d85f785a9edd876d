// Reads the modern model's records from CSV, with every digit that it gives.
import csv
import ./ids { Id }
import ./layout { Field, Kind, Layout, Sum }
import ./number { Number }
import ./problem { Problem, Refusal }

// A text is padded to its field's width. In a field with `ids`, it's trimmed instead, and a text or
// a value doesn't have to fit until it's been renamed.
pub type Cell = text(Text) | value(Number) | empty

// `kind` is an index in the layout, and there's a cell for each of that kind's fields. There's a
// key for each of its sums, which the records of one group share.
pub data Record { line: Int, kind: Size, cells: List<Cell>, keys: List<List<Text>> }

pub data Model { records: List<Record>, unused_columns: List<Text> }

// Names a numeric field and its value for a message, as in "vmin (0.95)".
pub fn Record.describe(self, kind: Kind, field: Size) -> Text {
  value = if @cells[field] is :value(given) { "{given}" } else { "empty, which reads as 0" }
  "{kind.fields[field].name} ({value})"
}

// The old program reads an empty numeric field as zero.
pub fn Cell.number(self) -> Number {
  match self {
    :value(value) => value
    :empty => number.zero()
    :text(_) => panic("only a numeric field is asked for its number")
  }
}

// What the cell identifies, if its field has `ids`. A minus sign only marks a line's metered end.
pub fn Cell.id(self) -> Id? {
  claim match self {
    :value(value) => if result is some(id) {
      id is :number(size) and size.exact() == value.exact().abs() and value.exact() != 0
    } else {
      value.exact() == 0
    }
    :text(text) => if result is some(id) {
      id is :name(name) and name == text.trim() and name != ""
    } else {
      text.trim() == ""
    }
    :empty => result is none
  }

  match self {
    :value(value) if not value.is_zero() => :number(value.abs())
    :text(text) if not text.trim().is_empty() => :name(text.trim())
    else => none
  }
}

pub fn parse(plan: Layout, text: Str) -> Model {
  read_rows(plan, text) catch csv.ParseError(e) {
    fail Refusal { problems: [Problem { line: e.line, message: e.kind.message().text() }] }
  }
}

fn read_rows(plan: Layout, text: Str) -> Model {
  var reader = csv.named_reader(text, ',')
  reader.rename_columns(name => copy name.trim())
  if plan.kinds.size > 1 and not reader.names.has(layout.kind_column) {
    refuse_header("there's no column called `{layout.kind_column}` to say what each row is")
  }

  var records = List<Record>(), problems = List<Problem>(), used_kinds = Set<Size>()
  while reader.next() {
    kind_name = (reader.get(layout.kind_column) else plan.kinds[0].name).trim()
    at = plan.kinds.find_where(kind => kind.name == kind_name) else {
      problems.push(Problem {
        line: reader.line,
        message: "the layout has no record `{kind_name}`",
      })

      continue
    }

    if not used_kinds.has(at) { check_header(plan.kinds[at], reader.names) }
    used_kinds.add(at)
    cells = read_cells(plan.kinds[at], reader, edit problems)
    keys = plan.kinds[at].sums.map(sum => read_key(plan.kinds[at], sum, reader))
    records.push(Record { line: reader.line, kind: at, cells, keys })
  }

  problem.refuse_if_any(problems)
  if records.is_empty() { refuse_header("there are no records") }

  unused_columns = reader.names.filter(name => {
    name != layout.kind_column and not plan.kinds.any(kind => kind.sources().has(name))
  })

  Model { records, unused_columns }
}

fn refuse_header(message: Str) { fail Refusal { problems: [Problem { line: 1, message }] } }

fn check_header(kind: Kind, names: [Text]) {
  missing = kind.sources().filter(name => not names.has(name))
  if not missing.is_empty() {
    refuse_header("a `{kind.name}` record needs these columns: {missing.join(", ")}")
  }
}

// A cell that can't be used is added to the problems, and left out.
fn read_cells(kind: Kind, row: csv.Reader, edit problems: List<Problem>) -> List<Cell> {
  var cells = List<Cell>()
  for at, field in kind.fields {
    if field.content is :literal(text) {
      cells.push(:text(text))
      continue
    }

    given = row.get(field.name) else panic("the header was checked")
    cell = read_cell(field, kind.card.spans[at].width(), given) catch unusable {
      problems.push(Problem {
        line: row.line,
        message: "{field.name}: `{given}` {unusable.reason}",
      })

      continue
    }

    cells.push(cell)
  }

  cells
}

// A numeric field counts by its value, so that bus 7 and bus 7.0 are in one group.
fn read_key(kind: Kind, sum: Sum, row: csv.Reader) -> List<Text> {
  columns = sum.by else return ["{row.line}"]
  columns.map(name => {
    given = (row.get(name) else panic("the header was checked")).trim()
    is_numeric = kind.fields.any(field => field.name == name and field.column() is not none)
    if not is_numeric { return copy given }

    // The cell may be empty. If it's anything else but a number, `read_cells` has reported that.
    "{number.parse(given) catch _ { return copy given }}"
  })
}

data Unusable { reason: Text }

fn read_cell(field: Field, width: Int, given: Str) -> Cell {
  if field.content is :text(side) {
    if field.set is not none { return :text(given.trim()) }

    // Outside a set, a name is never shortened, since two buses could end up with the same one.
    text = given.trim_end()
    if not layout.is_printable_ascii(text) { fail Unusable { reason: "isn't printable ASCII" } }
    if text.size > width {
      fail Unusable { reason: "is longer than its {width} columns" }
    }

    return :text(side.pad(text, width))
  }

  if given.is_blank() { return :empty }
  value = number.parse(given.trim()) catch e { fail Unusable { reason: e.message } }
  if field.set is not none {
    if not value.is_whole() { fail Unusable { reason: "isn't a whole number" } }
  } else if field.content is :integer(column) and column.spell(value) is none {
    fail Unusable { reason: "isn't a whole number that fits its {width} columns" }
  }

  :value(value)
}
