// Finds spellings for the members of one group that keep its total. A declared total and an
// undeclared one each have a search of their own, and the two share just what's in this file, the
// members and the ladders. ties.stet says who moves where it costs the same.
part sums/declared, sums/ladders, sums/member, sums/undeclared

import ./apportion { Ladder, Measure }
import ./choices { Column }
import ./leeway { Leeway }
import ./number { Number }
import ./ties

// The values add up to the declared total, or else to within half of the members' coarsest step of
// their own total.
spec fn keep_total(values: [Number], members: [Member], declared: Number?) -> Bool {
  found = values.sum(value => value.exact())
  if declared is some(total) { return found == total.exact() }
  2 * (found - members.sum(member => member.given.exact())).abs()
    <= number.ten_to(coarsest_place(members))
}

// The value is the member's own, rounded up or down or moved by at most 1%, or else as near to it
// as its limits allow.
spec fn Member.can_afford(self, value: Number) -> Bool {
  opaque

  (given, found) = (@given.exact(), value.exact())
  100 * (found - given).abs() <= given.abs()
    or (@column.at_most(@given, @given) is some(down) and is_between(found, given, down.exact()))
    or (@column.at_least(@given, @given) is some(up) and is_between(found, given, up.exact()))
    or given <= found == @low.exact()
    or given >= found == @high.exact()
}

spec fn is_between(value: Int, a: Int, b: Int) -> Bool { min(a, b) <= value <= max(a, b) }

// Returns a value for each member, or none if none are found.
pub fn settle(members: [Member], declared: Number?) -> List<Number>? {
  require members.size > 0
  claim if result is some(values) { keep_total(values, members, declared) }
  claim if result is some(values) { are_in_room(values, members) }
  claim if declared is none and result is some(values) {
    every at, member in members { member.can_afford(values[at]) }
  }

  // A member keeps its sign, and only becomes zero where that's allowed, if both ends of its room
  // do.
  claim if result is some(values) {
    every at, member in members {
      if member.column.keeps_sign(member.given, member.low)
          and member.column.keeps_sign(member.given, member.high) {
        member.column.keeps_sign(member.given, values[at])
      }
    }
  }

  if declared is not none { return meet_exactly(members, Goal(members, declared)) }
  all_preferred(members, none)
    else move_just_enough(members.map(member => member.narrowed()), Goal(members, none))
}

// Returns each member's preferred value, if those are in their rooms and already keep the total.
pub fn all_preferred(members: [Member], declared: Number?) -> List<Number>? {
  require members.size > 0
  claim if result is some(values) {
    are_in_room(values, members) and keep_total(values, members, declared)
  }

  claim if result is some(values) {
    every at, member in members { member.can_afford(values[at]) }
  }

  var values = List<Number>()
  for member in members {
    value = member.preferred()
    if value.is_below(member.low) or member.high.is_below(value) { return none }
    values.push(value)
  }

  goal = Goal(members, declared)
  if number.sum(values).distance(goal.total).is_at_most(goal.tolerance) { values } else { none }
}

// What a group has to add up to, how far off it may be, and how its members' errors count.
data Goal { total: Number, tolerance: Number, measure: Measure }

spec fn Goal.is_met_by(self, values: [Number]) -> Bool {
  (values.sum(value => value.exact()) - @total.exact()).abs() <= @tolerance.exact()
}

fn Goal.best_of(self, members: [Member], take answers: List<List<Number>>) -> List<Number>? {
  claim if result is some(values) { (old answers).has(values) }

  var best: List<Number>? = none
  for found in take answers {
    if best is some(values) and not @is_better(members, found, values) { continue }
    best = found
  }

  best
}

fn Goal.is_better(self, members: [Member], values: [Number], others: [Number]) -> Bool {
  (own, theirs) = (@error(members, values), @error(members, others))
  if own != theirs { return own.is_below(theirs) }
  ties.prefers(members.map(member => member.given), values, others)
}

fn Goal.error(self, members: [Member], values: [Number]) -> Number {
  number.sum(List.filled_by(members.size, at => {
    @measure.cost(values[at].distance(members[at].given), members[at].given)
  }))
}

fn Goal.new(members: [Member], declared: Number?) -> Goal {
  claim every values: List<Number> {
    result.is_met_by(values) == keep_total(values, members, declared)
  }

  if declared is some(total) {
    return Goal { total, tolerance: number.zero(), measure: :absolute }
  }

  // A total that nobody declared isn't worth distorting a small member for, so it's the relative
  // errors that count.
  Goal {
    total: number.sum(members.map(member => member.given)),
    tolerance: number.unit(coarsest_place(members) - 1).times(5),
    measure: :relative,
  }
}

fn smallest_first(members: [Member]) -> List<Size> {
  ties.smallest_first(members.map(member => member.given))
}

fn coarsest_place(members: [Member]) -> Int {
  members.map(member => member.place_at(member.given)).max() else panic("a group has members")
}
