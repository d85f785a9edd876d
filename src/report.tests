import ./audit
import ./deck
import ./fit
import ./layout_file

data Row { is_load: Bool, area: Bool, tenths: Tenths }
type Tenths = Int where 100 <= it <= 104
type Rows = List<Row> where 1 <= it.size <= 8

test "each rounded total leads to its group's first line in the deck" (rows: Rows) {
  by = each("", "by=area", "by=*")
  fields = "width=4\nnumber a 1-2\nnumber b 3-4\nsum a b {by}"
  plan = layout_file.parse("record gen {fields}\nrecord load {fields}")

  // The blank lines keep the model's line numbers apart from the deck's.
  var text = "record,area,a,b\n", groups = Map<(Bool, Text), (Int, Int)>()
  for at, row in rows {
    text.add("\n\n{if row.is_load { "load" } else { "gen" }},{row.area},{row.tenths}e-1,20")
    key = match by {
      "" => "{at}"
      "by=area" => "{row.area}"
      else => ""
    }

    groups.get_or_insert((row.is_load, key), (at + 1, 0)).1 += row.tenths
  }

  given = model.parse(plan, text)
  written = fit.fit(plan, given.records)
  lines = audit.read_back(plan, given.records, written, deck.write(plan, written, :lf), :lf).lines
  listed = Report(plan, given, lines).text(none).lines().filter(line => line.contains("a + b"))
  rounded = groups.values().filter(((_, tenths)) => tenths % 10 != 0)
  expect listed.filter_map(line => line.words().first()?.to_int()).sorted()
    == rounded.map(((line, _)) => line)
}

test "a missed total's warning comes in order of line, after those of its first record's values" {
  plan = layout_file.parse("record r width=4\nnumber a 1-2\nnumber b 3-4\nsum a b\n")
  given = model.parse(plan, "a,b\n10,20\n\n0.01,0.2\n0.01,20")
  written = model.parse(plan, "a,b\n10,21\n0.1,0.2\n0.1,20").records
  reading = audit.read_back(plan, given.records, written, deck.write(plan, written, :lf), :lf)
  told = Report(plan, given, reading.lines).warnings(reading.misses).map(each => each.problem())
  expect told.map(each => "{each.line}: {each.message}") == [
    "2: a + b: total 30 is written as 31",
    "4: a: 0.01 is written as 0.1 (raised so as not to be zero)",
    "4: a + b: total 0.21 is written as 0.3",
    "5: a: 0.01 is written as 0.1 (raised so as not to be zero)",
  ]
}
