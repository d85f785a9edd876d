// Decides what each identifier of a set, such as the bus numbers, is written as.
import ./layout
import ./notation { Width }
import ./number { Number }

// A number is whole and above zero. A name isn't empty, and has no blanks around it.
pub type Id = number(Number) | name(Text)

// `room` is the width of the set's narrowest field.
pub data IdSet { name: Text, is_numeric: Bool, room: Width }

// A number is in plain digits, however long it is.
pub fn Id.text(self) -> Text {
  match self {
    :number(value) => value.parts().0
    :name(name) => name
  }
}

// UTF-8 bytes are in the order of their code points.
fn Id.is_before(self, other: Id) -> Bool {
  match (self, other) {
    (:number(a), :number(b)) => a.is_below(b)
    (:name(a), :name(b)) => a < b
    else => panic("a set doesn't mix numbers and names")
  }
}

pub fn IdSet.can_write(self, id: Id) -> Bool {
  text = id.text()
  text.size <= @room and layout.is_printable_ascii(text)
}

// The room, in words.
pub fn IdSet.columns(self) -> Text { @room.with_noun("column", "columns") }

// What one set's identifiers are in the model and in the deck. Each has only one partner.
pub type Pairs {
  pub readonly deck_of: Map<Id, Id> = Map(),
  pub readonly model_of: Map<Id, Id> = Map(),
}
  claim every model, deck in @deck_of { @model_of.get(deck) == model }
  claim every deck, model in @model_of { @deck_of.get(model) == deck }

pub fn Pairs.new() -> Pairs { Pairs {} }

pub fn Pairs.add(edit self, model: Id, deck: Id) {
  require not @deck_of.has(model), not @is_taken(deck)

  @deck_of[model] = deck
  @model_of[deck] = model
}

pub fn Pairs.is_taken(self, deck: Id) -> Bool { @model_of.has(deck) }

// There was nothing left to write this identifier as.
pub data RanOut { id: Id }

// Gives a partner to each of the `used` identifiers that has none, and returns those in ascending
// order. No identifier is in `used` twice.
pub fn Pairs.complete(edit self, set: IdSet, used: [Id]) -> List<Id> {
  var added = used.filter(id => not @deck_of.has(id))
  added.sort_with((a, b) => a.is_before(b))
  for id in added {
    if set.can_write(id) and not @is_taken(id) { @add(id, id) }
  }

  var counters = Counters { room: set.room }
  for id in added {
    if @deck_of.has(id) { continue }
    free = match id {
      :number(_) => counters.free_number(self)
      :name(name) => counters.free_name(self, name)
    }

    @add(id, free else fail RanOut { id })
  }

  added
}

// What's taken stays taken, so each search goes on from where the last one stopped. Names that
// differ can be cut to the same stem, so there's a suffix for each stem and count of digits, and
// not for each name.
type Counters { room: Width, number: Int = 1, suffixes: Map<(Text, Int), Int> = Map() }

fn Counters.free_number(edit self, pairs: Pairs) -> Id? {
  while "{@number}".size <= @room {
    id: Id = :number(number.from_digits(false, "{@number}", 0))
    if not pairs.is_taken(id) { return id }
    @number += 1
  }

  none
}

fn Counters.free_name(edit self, pairs: Pairs, name: Str) -> Id? {
  short = shortened(name, @room)
  if not pairs.is_taken(:name(short)) { return :name(short) }
  for digits in 1..=@room {
    stem = short.first_bytes(@room - digits)
    edit suffix = @suffixes.get_or_insert((copy stem, digits), max(Int(10).pow(digits - 1), 2))
    while "{suffix}".size == digits {
      id: Id = :name("{stem}{suffix}")
      if not pairs.is_taken(id) { return id }
      suffix += 1
    }
  }

  none
}

fn shortened(name: Str, room: Width) -> Text {
  var printable = ""
  for char in name.chars {
    printable.push_char(if char is ' '..='~' { char } else { '_' })
  }

  copy printable.first_bytes(room).trim_end()
}
