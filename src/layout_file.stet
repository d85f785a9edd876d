// Reads a layout from its text. README.md describes the statements.
import ./card { Card, Span }
import ./choices { Column, Rounding }
import ./layout { Chain, Content, Field, Kind, Layout, Sum, Total }
import ./notation { ExponentForm, Notation, Point }
import ./number { Number }
import ./problem { Problem }
import ./statement { Statement }

data Placed { line: Int, span: Span, field: Field }

pub fn parse(text: Str) -> Layout {
  statements = statement.split(text)
  var kinds = List<Kind>(), start = 0
  while start < statements.size {
    rest = statements[start + 1..]
    body = rest[..rest.find_where(next => next.keyword == "record") else rest.size]
    kind = parse_kind(statements[start], body, kinds)
    if kinds.any(earlier => earlier.name == kind.name) {
      fail statements[start].problem("there's already a record called `{kind.name}`")
    }

    kinds.push(kind)
    start += 1 + body.size
  }

  if kinds.is_empty() {
    fail Problem { line: 1, message: "the layout has no `record`" }
  }

  Layout { kinds }
}

fn parse_kind(take heading: Statement, body: [Statement], earlier_kinds: [Kind]) -> Kind {
  if heading.keyword != "record" { fail heading.problem("a layout begins with `record`") }
  name = heading.word("a name")
  width = parse_within(heading.option("width") else "", 1, notation.max_width)
    else fail heading.problem("`record` needs a name and width=N, from 1 to {notation.max_width}")
  heading.finish()

  var placed = List<Placed>()
  for line in body {
    if line.keyword == "limits" or line.keyword == "sum" { continue }
    next = parse_field(line)
    if next.field.name != "" and placed.any(earlier => earlier.field.name == next.field.name) {
      fail line.problem("there's already a field called `{next.field.name}`")
    }

    if placed.any(earlier => mixes_set(earlier.field, next.field))
        or earlier_kinds.any(kind => kind.fields.any(earlier => mixes_set(earlier, next.field))) {
      fail line.problem("`{next.field.name}` would mix integers and text in its set")
    }

    placed.push(next)
  }

  placed.sort_by(each => each.span.start)
  var kind = Kind { name, card: place(width, placed), fields: placed.map(each => each.field) }
  for line in body {
    if line.keyword == "limits" { kind.chains.push(parse_chain(line, kind)) }
  }

  for line in body {
    if line.keyword == "sum" { kind.sums.push(parse_sum(line, kind)) }
  }

  kind
}

fn mixes_set(a: Field, b: Field) -> Bool {
  a.set is not none and a.set == b.set and (a.content is :text(_)) != (b.content is :text(_))
}

fn parse_chain(take line: Statement, kind: Kind) -> Chain {
  fields = parse_numeric_fields(edit line, kind)
  if fields.size < 2 {
    fail line.problem("`limits` needs two or more fields, with the lowest first")
  }

  if fields.first_where(at => kind.chain_of(at) is not none) is some(at) {
    name = kind.fields[at].name
    fail line.problem("`{name}` is already in a `limits` line, so list the whole chain there")
  }

  if fields.first_where(at => kind.fields[at].set is not none) is some(at) {
    fail line.problem("`{kind.fields[at].name}` has `ids`, so it can't be in a `limits` line")
  }

  Chain { fields }
}

fn parse_sum(take line: Statement, kind: Kind) -> Sum {
  by = line.option("by")
    .map(names => if names == "*" { [] } else { names.split(',').map(name => copy name) })
  total = parse_total(edit line)
  fields = parse_numeric_fields(edit line, kind)
  if fields.size < (if by is none { 2 } else { 1 }) {
    fail line.problem("`sum` needs two or more fields, or one and by=COLUMN or by=*")
  }

  for at in fields {
    if reason_not_to_sum(kind, fields, at) is some(reason) {
      fail line.problem("`{kind.fields[at].name}` can't be in this sum, as {reason}")
    }
  }

  Sum { fields, by, total }
}

fn reason_not_to_sum(kind: Kind, fields: [Size], at: Size) -> Text? {
  :number(column) = kind.fields[at].content else return "an integer is never adjusted"
  if column.allows_clamp {
    return "the others would have to make up what it loses by clamping"
  }

  if kind.sum_of(at) is not none { return "it's already in another" }
  if kind.chain_of(at) is some(chain) and chain.fields.count(other => fields.has(other)) > 1 {
    return "it's a limit of another of its fields"
  }

  none
}

// By default, the model's values may be off by one part in 10,000, as three of 0.3333 are.
fn parse_total(edit line: Statement) -> Total? {
  value = parse_number_option(edit line, "total")
  within = parse_number_option(edit line, "within")
  if within is some(tolerance) and (value is none or tolerance.sign() < 0) {
    fail line.problem("`within` needs a `total`, and can't be negative")
  }

  total = try value
  Total { value: total, tolerance: within else total.abs().shifted(-4) }
}

fn parse_number_option(edit line: Statement, name: Str) -> Number? {
  text = try line.option(name)
  number.parse(text) catch e { fail line.problem("{name}: `{text}` {e.message}") }
}

// Takes the rest of the line as the names of different numeric fields.
fn parse_numeric_fields(edit line: Statement, kind: Kind) -> List<Size> {
  var fields = List<Size>()
  for name in line.rest() {
    at = kind.fields.find_where(field => field.name == name and field.column() is not none)
      else fail line.problem("`{kind.name}` has no numeric field called `{name}`")
    if fields.has(at) { fail line.problem("`{name}` is listed twice") }
    fields.push(at)
  }

  fields
}

fn place(width: notation.Width, placed: [Placed]) -> Card {
  Card(width, placed.map(each => each.span)) catch misplaced {
    (at, message) = match misplaced {
      :past_the_end(at) => (at, "the field ends past the record's {width} columns")
      :overlaps_previous(at) => (at, "the field overlaps the one on line {placed[at - 1].line}")
    }

    fail Problem { line: placed[at].line, message }
  }
}

fn parse_field(take line: Statement) -> Placed {
  if not ["literal", "text", "integer", "number"].has(line.keyword) {
    fail line.problem("there's no statement called `{line.keyword}`")
  }

  name = if line.keyword == "literal" { "" } else { parse_name(edit line) }
  span = parse_span(line.word("its columns"))
    else fail line.problem("columns are written as 7 or 7-12, from 1 to {notation.max_width}")
  content: Content = match line.keyword {
    "literal" => :literal(parse_literal(edit line, span))
    "text" => :text(if line.flag("right") { :right } else { :left })
    "integer" => :integer(Column(Notation { width: span.width(), point: :never_written }))
    else => :number(parse_column(edit line, span))
  }

  set = if content is :text(_) | :integer(_) { parse_set(edit line) } else { none }
  line.finish()
  Placed { line: line.line, span, field: Field { name, content, set } }
}

// The name is trimmed, as it will be when it's read from the map.
fn parse_set(edit line: Statement) -> Text? {
  name = try line.option("ids")
  if name.trim().is_empty() { fail line.problem("`ids` needs the name of a set") }
  copy name.trim()
}

fn parse_name(edit line: Statement) -> Text {
  name = line.word("a name")
  if name.is_empty() or name == layout.kind_column {
    fail line.problem("a field can't be called `{name}`")
  }

  name
}

fn parse_span(text: Str) -> Span? {
  (from, to) = text.cut('-')
  first = try parse_within(from, 1, notation.max_width)
  Span { start: first - 1, end: try parse_within(to else from, first, notation.max_width) }
}

fn parse_within(text: Str, low: Int, high: Int) -> Int? {
  if text.to_int() is some(count) and low <= count <= high { count } else { none }
}

fn parse_literal(edit line: Statement, span: Span) -> Text {
  text = line.word("its text")
  if not layout.is_printable_ascii(text) or text.size > span.width() {
    fail line.problem("the text has to be printable ASCII that fits its columns")
  }

  text.pad_end(span.width())
}

fn parse_column(edit line: Statement, span: Span) -> Column {
  spellings = Notation {
    width: span.width(),
    implied: parse_within(line.option("implied") else "0", 0, number.max_exponent)
      else fail line.problem("`implied` is a count of decimals, from 0 to {number.max_exponent}"),
    point: parse_point(line.option("point") else "optional")
      else fail line.problem("`point` is optional, required or never"),
    needs_leading_zero: line.flag("leading-zero"),
    exponents: parse_exponents(edit line),
  }

  rounding = parse_rounding(edit line)
  column = Column(spellings, line.flag("allow-zero"), line.flag("allow-clamp"), rounding)
  if column.spell(number.zero()) is none { fail line.problem("there's no room for a digit") }
  column
}

table parse_point(word: Str) -> Point? {
  "optional" => :optional
  "required" => :required
  "never"    => :never_written
  else       => none
}

fn parse_rounding(edit line: Statement) -> Rounding {
  word = line.option("round") else return :closest
  match word {
    "up" => :up
    "down" => :down
    else => fail line.problem("`round` is up or down")
  }
}

fn parse_exponents(edit line: Statement) -> List<ExponentForm> {
  patterns = line.option("exponent") else return []
  patterns.split(',').map(pattern => {
    notation.exponent_form(pattern)
      else fail line.problem("`{pattern}` isn't an exponent form, such as En, D+nn or +n")
  })
}
