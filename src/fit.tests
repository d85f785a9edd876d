import ./audit
import ./deck
import ./layout_file
import ./problem { Refusal }
import ./samples { Narrow }

data DrawnField { narrow: Narrow, allows_zero: Bool }

fn statement(name: Str, at: Int, drawn: DrawnField) -> Text {
  narrow = drawn.narrow
  point = if narrow.point is :never_written { "never" } else { narrow.point.name }
  var text = "number {name} {at * 6 + 1}-{at * 6 + narrow.width + 2} implied={narrow.implied % 4} point={point}"
  if narrow.zero { text.add(" leading-zero") }
  if drawn.allows_zero { text.add(" allow-zero") }
  if narrow.forms.patterns != "" {
    text.add(" exponent={narrow.forms.patterns.replace(" ", ",")}")
  }

  text
}

table Rules   | text: Str {
  middle      | "limits a b c\nsum b by=key"
  every_limit | "limits a b c\nsum c by=*\nsum a by=key\nsum b by=key"
  declared    | "limits a b\nsum b c by=key total=10 within=1e9"
  cancels     | "limits b c\nsum a c total=0 within=1e9"
}

type Count = Int where -3000 <= it <= 3000
type Gap = Int where 0 <= it <= 40
type Places = Int where 2 <= it <= 9
data Row { key: Bool, start: Count, gaps: [Gap; 2], places: Places }
type Rows = List<Row> where 1 <= it.size <= 6

test "a model is either refused, or written as a deck that passes the audit" (
  fields: [DrawnField; 3],
  rules: Rules,
  rows: Rows,
) {
  statements = List.filled_by(3, at => statement("abc"[at..at + 1], at, fields[at]))
  plan = layout_file.parse("record r width=18\n{statements.join("\n")}\n{rules.text}")
  var text = "key,a,b,c"
  for row in rows {
    counts = [row.start, row.start + row.gaps[0], row.start + row.gaps[0] + row.gaps[1]]
    text.add("\n{row.key},{counts.map(count => "{count}e-{row.places}").join(",")}")
  }

  given = model.parse(plan, text).records
  written = fit(plan, given) catch Refusal(_) { return }
  expect audit.read_back(plan, given, written, deck.write(plan, written, :lf), :lf) succeeds
}
