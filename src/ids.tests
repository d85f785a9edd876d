import random
import ./samples { exact }

fn id_in(set: IdSet, text: Str) -> Id {
  if set.is_numeric { :number(exact(text)) } else { :name(text) }
}

// Returns what each of `used` is written as. `earlier` has the map's rows.
fn written(set: IdSet, used: [Text], earlier: [(Text, Text)] = []) -> List<Text> {
  var pairs = Pairs()
  for (model, deck) in earlier { pairs.add(id_in(set, model), id_in(set, deck)) }
  _ = pairs.complete(set, used.map(text => id_in(set, text)))
  used.map(text => (pairs.deck_of.get(id_in(set, text)) else panic("it has no partner")).text())
}

fn numbers(room: Width) -> IdSet { IdSet { name: "bus", is_numeric: true, room } }

fn names(room: Width) -> IdSet { IdSet { name: "name", is_numeric: false, room } }

test "numbers that fit stay, and the rest get the lowest free ones in ascending order" {
  expect written(numbers(4), ["104233", "2", "99999", "9999", "1e30"])
    == ["3", "2", "1", "9999", "4"]
  expect written(numbers(40), ["1e30"]) == ["1{"0".repeat(30)}"]
}

test "the map comes first, and takes its whole deck column" {
  earlier: List<(Text, Text)> = [("104233", "9000"), ("7", "70"), ("555555", "1")]
  expect written(numbers(4), ["7", "200001", "104233", "9000"], earlier) == ["70", "3", "9000", "2"]
  expect written(names(4), ["AB", "ab"], [("other", "AB")]) == ["AB2", "ab"]
}

test "a name is made printable, cut, and numbered if that's taken" {
  expect written(names(6), ["Örby", "Ärby", "a\tb😀"]) == ["_rby2", "_rby", "a_b_"]
  expect written(names(6), ["NORTH GATE", "NORTH FIELD", "NORTH2", "NORTH"])
    == ["NORTH4", "NORTH3", "NORTH2", "NORTH"]
  expect written(names(4), ["AB CD", "AB CE", "A   B", "A   C"]) == ["AB C", "AB 2", "A", "A2"]

  alike = written(names(8), List.filled_by(100, at => "SPRINGFIELD {at.zero_pad(2)}"))
  expect [0, 1, 8, 9, 99].map(at => alike[at])
    == ["SPRINGFI", "SPRINGF2", "SPRINGF9", "SPRING10", "SPRIN100"]
}

test "a set only runs out when its last number is taken" {
  long = List.filled_by(10, at => "10{at}")
  expect written(numbers(1), long[..9]).join("") == "123456789"
  expect written(numbers(1), long) fails RanOut { id: :number(_) }
  expect written(names(1), long[..9]).join("") == "123456789"
  expect written(names(1), long) fails RanOut { id: :name("109") }
}

// The rules for names as README.md gives them, with every search begun afresh.
fn plainly_written(room: Width, used: [Text], earlier: [(Text, Text)]) -> List<Text>? {
  var deck_of = Map.of_pairs(earlier)
  for name in used {
    fits = name.size <= room and name.is_ascii()
    if fits and not deck_of.has(name) and not deck_of.values().has(name) { deck_of[name] = name }
  }

  for name in used.sorted_by(each => each.char_list().map(char => Int(char))) {
    if deck_of.has(name) { continue }
    cut = copy name.replace("é", "_").first_bytes(room).trim_end()
    var candidate = copy cut, count = 1
    while deck_of.values().has(candidate) {
      count += 1
      if "{count}".size > room { return none }
      candidate = "{cut.first_bytes(room - "{count}".size)}{count}"
    }

    deck_of[name] = candidate
  }

  used.filter_map(name => deck_of.get(name).map(deck => copy deck))
}

type Room = Int where 1 <= it <= 4

test "names are written as a plain search would write them" (room: Room, seed: u32) {
  var rng = random.new(seed), used = Set<Text>()
  for _ in 0..rng.below(150) + 1 {
    letters =
      List.filled_by(rng.below(7), _ => ["A", "A", "A", "1", "2", " ", "_", "é"][rng.below(8)])
    used.add("A{letters.join("")}".trim())
  }

  earlier: List<(Text, Text)> = [("AA", "A"), ("unused", "3")]
  if plainly_written(room, used.keys(), earlier) is some(expected) {
    expect written(names(room), used.keys(), earlier) == expected
    expect Set.of(expected).size == used.size
  } else {
    expect written(names(room), used.keys(), earlier) fails RanOut { .. }
  }
}
