// Finds spellings for the members of one group that keep its total.
import ./apportion { Ladder }
import ./choices { Column }
import ./number { Number }

// A value that fits its field and isn't zero, and the lowest and highest choices that it may have.
pub data Member { column: read Column, given: Number, low: Number, high: Number }

// There's a value for each member, within its room.
pub spec fn are_in_room(values: [Number], members: [Member]) -> Bool {
  values.size == members.size and every at, member in members {
    member.low.exact() <= values[at].exact() <= member.high.exact()
  }
}

// Returns a value for each member, or none if none are found. They add up to the declared total, or
// else to within half of their coarsest step of their own total.
pub fn settle(members: [Member], declared: Number?) -> List<Number>? {
  require members.size > 0
  claim if result is some(values) and declared is some(total) {
    values.sum(value => value.exact()) == total.exact()
  }

  claim if result is some(values) { are_in_room(values, members) }

  // A member keeps its sign, and only becomes zero where that's allowed, if both ends of its room
  // do.
  claim if result is some(values) {
    every at, member in members {
      if member.column.keeps_sign(member.given, member.low)
          and member.column.keeps_sign(member.given, member.high) {
        member.column.keeps_sign(member.given, values[at])
      }
    }
  }

  usual = members.map(member => member.place())
  if declared is none and round_each(members, usual) is some(values) { return values }
  best = search(members, usual, declared)

  // 1.000 can only go down to 0.999 in its own steps, but the same columns hold .9999.
  finer = members.map(member => member.place_below_edge())
  if finer == usual { return best }
  other = search(members, finer, declared) else return best
  if best is some(values) and error(members, values).is_at_most(error(members, other)) {
    values
  } else {
    other
  }
}

// A total that nobody declared isn't worth distorting a small member for. So each member only goes
// up or down to its next step, in the combination that comes nearest. That's near enough unless
// limits, or values that can't be zero, are in the way.
fn round_each(members: [Member], places: [Int]) -> List<Number>? {
  claim if result is some(values) { are_in_room(values, members) }

  ladders = (try ladders_from(members, places, try places.min())).map(ladder => ladder.next_steps())
  wanted = own_total(members)
  total = apportion.nearest_total(ladders, wanted)
  if number.unit(coarsest_place(members)).is_below(total.distance(wanted).times(2)) { return none }
  apportion.apportion(ladders, total)
}

fn own_total(members: [Member]) -> Number { number.sum(members.map(member => member.given)) }

fn coarsest_place(members: [Member]) -> Int {
  members.map(member => member.place_at(member.given)).max() else panic("a group has members")
}

// A tiny member's own steps may not take it far enough to make up the total. So the finest members
// give up one place at a time, which lets them reach ten times as far, until they can.
fn search(members: [Member], places: [Int], declared: Number?) -> List<Number>? {
  claim if result is some(values) and declared is some(total) {
    values.sum(value => value.exact()) == total.exact()
  }

  claim if result is some(values) { are_in_room(values, members) }

  wanted = own_total(members)
  coarsest = coarsest_place(members)
  for finest in min(try places.min(), coarsest)..=coarsest {
    ladders = ladders_from(members, places, finest) else continue
    total = declared else wanted.nearest(finest)
    if apportion.apportion(ladders, total) is some(values) { return values }
  }

  none
}

fn ladders_from(members: [Member], places: [Int], finest: Int) -> List<Ladder>? {
  claim if result is some(ladders) {
    ladders.size == members.size
      and every at, member in members { member.has_room_for(ladders[at]) }
  }

  var ladders = List<Ladder>()
  for at, member in members { ladders.push(try member.ladder(max(places[at], finest))) }
  ladders
}

spec fn Member.has_room_for(self, ladder: Ladder) -> Bool {
  @low.exact() <= ladder.low.exact() and ladder.high.exact() <= @high.exact()
}

fn Member.ladder(self, place: Int) -> Ladder? {
  claim if result is some(ladder) { @has_room_for(ladder) }

  top = @column.top_of_steps(@given, place)
  low = (if @low.is_below(top.neg()) { top.neg() } else { @low }).ceiling(place)
  high = (if top.is_below(@high) { top } else { @high }).floor(place)
  if high.is_below(low) { none } else { Ladder { given: @given, place, low, high } }
}

fn Member.place_at(self, value: Number) -> Int {
  @column.place_at(value) else panic("a member fits its field")
}

// Where the member starts from, which is its value unless its limits rule that out.
fn Member.start(self) -> Number {
  start = @given.clamp(@low, @high)
  if start.is_zero() { @given } else { start }
}

fn Member.place(self) -> Int { @place_at(@start()) }

// If the member is less than a step above a power of ten, this is the place of the values below it.
fn Member.place_below_edge(self) -> Int {
  (start, place) = (@start(), @place())
  is_at_edge = start.abs().truncated(place) == number.unit(start.magnitude - 1)
  if is_at_edge { @place_at(start.shifted(-1)) } else { place }
}

// The members' errors, and that of their total.
fn error(members: [Member], values: [Number]) -> Number {
  errors = List.filled_by(members.size, at => values[at].sub(members[at].given))
  number.sum(errors.map(each => each.abs())).add(number.sum(errors).abs())
}
