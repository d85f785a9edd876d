import ./samples { exact }

const sets: List<IdSet> = [
  IdSet { name: "bus", is_numeric: true, room: 4 },
  IdSet { name: "name", is_numeric: false, room: 4 },
]

// Lists the pairs that are found, or else what's wrong.
fn reading(bytes: [u8]) -> Text {
  known = parse(sets, bytes) catch problem { return "{problem.line}: {problem.message}" }
  known.values()
    .flat_map(pairs => pairs.deck_of.map((model, deck) => "{model.text()}={deck.text()}"))
    .join(" ")
}

test "a map is read as a spreadsheet or a person may leave it" {
  expect reading(blank) == ""
  expect reading("\u{feff}set, model, deck\r\n\r\n name ,\" Ä, B \", A \r\nbus,1e5, 007.0")
    == "100000=7 Ä, B=A"
}

test "a map needs its header, and has to be CSV in UTF-8" {
  wrong = each("", "set,deck,model", "set,model", "set,model,deck,note", "\"set,model\",deck")
  expect reading(wrong) == "1: the header has to be `set,model,deck`"
  expect reading("{blank}bus,1,1\nname,\"A,B").starts_with("3: ")
  expect reading(concat([blank, "name,", [0xd6], "rby,O\n"])) == "2: the line isn't UTF-8"
}

// These rows begin on line 2.
fn rows_reading(rows: Str) -> Text { reading("{blank}{rows}") }

test rows_reading {
  "bus,5,6\nbus,6,5\nname,5,6" => "5=6 6=5 5=6"
  "name,a,a\nname,A,A"         => "a=a A=A"
  "zone,,-1\nzone,,-1\n,,"     => ""
  "bus,5,6\nbus,5.0,7"         => "3: model: `5` is already in `bus`"
  "bus,5,6\n\nbus,7,06"        => "4: deck: `6` is already in `bus`"
  "name,A,B\nname,A ,B"        => "3: model: `A` is already in `name`"
  "bus,,6"                     => "2: model: the cell is empty"
  "name,A, "                   => "2: deck: the cell is empty"
  "bus,five,6"                 => "2: model: `five` isn't a number"
  "bus,5.5,6"                  => "2: model: `5.5` isn't a whole number above zero"
  "bus,-5,6"                   => "2: model: `-5` isn't a whole number above zero"
  "bus,5,0"                    => "2: deck: `0` isn't a whole number above zero"
  "bus,5,1e4"                  => "2: deck: `10000` can't be written in the 4 columns of `bus`"
  "name,A,ALDER"               => "2: deck: `ALDER` can't be written in the 4 columns of `name`"
  "name,A,Ä"                   => "2: deck: `Ä` can't be written in the 4 columns of `name`"
  "bus;5;6"                    => "2: a row has to have three cells"
}

test "rows are added on lines of their own, which end as the map's do" {
  rows = [Row { set: "bus", model: :number(exact("1e20")), deck: :number(exact("1")) }]
  added = "bus,100000000000000000000,1"
  expect extended(blank, rows) == "set,model,deck\n{added}\n"
  expect extended("set,model,deck\r\nbus, 7,7.0", rows)
    == "set,model,deck\r\nbus, 7,7.0\r\n{added}\r\n"
  expect extended("set,model,deck", []) == "set,model,deck"
}

test "any name reads back from its row" (text: Text) {
  model: Id = :name("{each("", "\"", "a\r\n,")}{text}x".trim())
  deck: Id = :name("\", =")
  known = parse(sets, extended(blank, [Row { set: "name", model, deck }]))
  expect known.get("name")?.model_of.get(deck) == model
}
