// One value of a group, and what both searches ask about it.
part of sums

// A value that fits its field and isn't zero, and the room that its choices have to lie in. Each
// of these leads to the next:
//   given      the model's value
//   preferred  the closest spelling of that, or the closest on its side for `round`
//   home       the nearest to that in its room
pub data Member {
  column: read Column,
  given: Number,
  low: Number,
  high: Number,
  leeway: read Leeway,
} where not given.is_zero() and low.is_at_most(high)

// There's a value for each member, within its room.
pub spec fn are_in_room(values: [Number], members: [Member]) -> Bool {
  values.size == members.size and every at, member in members {
    member.low.exact() <= values[at].exact() <= member.high.exact()
  }
}

// The value that the member would have with no total and no limits.
fn Member.preferred(self) -> Number {
  claim @can_afford(result)

  @leeway.preferred(@column, @given) else panic("a member fits its field")
}

// The value that the member would have with no total. A search moves it away from here.
fn Member.home(self) -> Number { @preferred().clamp(@low, @high) }

fn Member.added_error(self, before: Number, after: Number) -> Number {
  after.distance(@given).sub(before.distance(@given))
}

fn Member.place_at(self, value: Number) -> Int {
  @column.place_at(value) else panic("a member fits its field")
}
