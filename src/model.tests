import ./layout_file
import ./samples { exact }

const two_kinds = """
  record bus width=20
    literal 1 B
    integer id 2-4
    text name 5-8 right
    number kv 9-12
  record end width=4
    literal 1-4 -999
  """

fn parsed(text: Str) -> Model { parse(layout_file.parse(two_kinds), text) }

test "columns are found by name, and rows keep their order" {
  model =
    parsed("\u{feff}kv, name,owner,id,record\r\n 13.80 ,\"A,B\",x,7,bus\r\n\r\n,,,,end\r\n,,,8,bus")
  expect model.unused_columns == ["owner"]
  expect model.records.map(record => (record.line, record.kind)) == [(2, 0), (4, 1), (5, 0)]
  expect model.records[0].cells
    == [:text("B"), :value(exact("7")), :text(" A,B"), :value(exact("13.8"))]
  expect model.records[2].cells == [:text("B"), :value(exact("8")), :text("    "), :empty]
}

test "the columns of a kind with no records aren't called unused, with ids or without" {
  rows = "record,id,name,kv,owner\nend,,,,"
  expect parsed(rows).unused_columns == ["owner"]
  with_ids = layout_file.parse(two_kinds.replace("2-4", "2-4 ids=bus"))
  expect parse(with_ids, rows).unused_columns == ["owner"]
}

test "a layout with one kind of record needs no column to name it" {
  expect parse(layout_file.parse("record a width=3\nnumber x 1-3"), "x\n1\n2").records.size == 2
}

fn refusal(text: Str) -> Text {
  _ = parsed(text) catch Refusal(refused) {
    return refused.problems.map(each => "{each.line}: {each.message}").join("\n")
  }

  "accepted"
}

test refusal {
  "id,name,kv\n1,a,1"        => "1: there's no column called `record` to say what each row is"
  "record,name\nend,\nbus,a" => "1: a `bus` record needs these columns: id, kv"
  "record,name"              => "1: there are no records"
}

test "every unusable cell is reported" {
  rows = """
    record,id,name,kv
    bus,1000,NORTH,NaN
    gen,1,a,1
    bus,1.5,Süd,1e1000
    """
  expect refusal(rows) == """
    2: id: `1000` isn't a whole number that fits its 3 columns
    2: name: `NORTH` is longer than its 4 columns
    2: kv: `NaN` isn't a number
    3: the layout has no record `gen`
    4: id: `1.5` isn't a whole number that fits its 3 columns
    4: name: `Süd` isn't printable ASCII
    4: kv: `1e1000` has an exponent beyond 999
    """
}

test "a line break in a name, or a row that's too short, is refused" {
  expect refusal("record,id,name,kv\nbus,1,\"a\nb\",1") == "2: name: `a\nb` isn't printable ASCII"
  expect refusal("record,id,name,kv\nbus,1,a").starts_with("2: ")
}
