// The step that both searches share. Each member gets a ladder of equal steps, and `apportion`
// picks the value on each that meets the goal with the least error.
part of sums

// 1.000 can only go down to 0.999 in its own steps, but the same columns hold .9999. So this
// returns an answer for each way to size the members' steps, where there is one.
fn ladder_answers(members: [Member], goal: Goal) -> List<List<Number>> {
  claim every values in result { goal.is_met_by(values) and are_in_room(values, members) }

  var all_places: List<List<Int>> = [members.map(member => member.place())]
  all_places.push_unique(members.map(member => member.place_below_edge()))
  all_places.push_unique(members.map(member => member.place_of_closest()))
  all_places.filter_map(places => search(members, places, goal))
}

// A tiny member's own steps may not take it far enough to make up the total. So the finest members
// give up one place at a time, which lets them reach ten times as far, until they can.
fn search(members: [Member], places: [Int], goal: Goal) -> List<Number>? {
  claim if result is some(values) { goal.is_met_by(values) and are_in_room(values, members) }

  coarsest = coarsest_place(members)
  var finest = min(try places.min(), coarsest)
  while finest <= coarsest {
    ladders = ladders_from(members, places, finest, goal.measure) else {
      finest += 1
      continue
    }

    if apportion.apportion_within(ladders, goal.total, goal.tolerance) is some(values) {
      return values
    }

    finest = next_worth_trying(members, ladders, goal, finest, coarsest)
  }

  none
}

// From 1e-300, there are hundreds of places to give up. This skips those where the finer members
// still couldn't get from what the ladders can make to the goal, whether from below or from above.
fn next_worth_trying(
  members: [Member],
  ladders: [Ladder],
  goal: Goal,
  failed: Int,
  coarsest: Int,
) -> Int {
  nearest = [
    (1, apportion.total_at_most(ladders, goal.total)),
    (-1, apportion.total_at_least(ladders, goal.total)),
  ]

  misses = nearest.filter_map(((sign, total)) => {
    (sign, (try total).distance(goal.total).sub(goal.tolerance))
  })

  places = List.filled_by(coarsest - failed, above => failed + 1 + above)
  failed + 1 + places.partition_point(place => {
    misses.all(((sign, miss)) => reach(members, ladders, sign, place).is_below(miss))
  })
}

// The most that the members of one sign could come to, of those that would give up their steps for
// steps of 10^place.
fn reach(members: [Member], ladders: [Ladder], sign: Int, place: Int) -> Number {
  var total = number.zero()
  for at, member in members {
    if member.given.sign() != sign or ladders[at].place >= place { continue }
    total = total.add(member.column.reach_of_steps(member.given, place))
  }

  total
}

fn ladders_from(members: [Member], places: [Int], finest: Int, measure: Measure) -> List<Ladder>? {
  claim if result is some(ladders) {
    ladders.size == members.size
      and every at, member in members { member.has_room_for(ladders[at]) }
  }

  var ladders = List<Ladder>()
  for at, member in members {
    ladders.push(try member.ladder(max(places[at], finest), measure))
  }

  ladders
}

spec fn Member.has_room_for(self, ladder: Ladder) -> Bool {
  @low.exact() <= ladder.low.exact() and ladder.high.exact() <= @high.exact()
}

fn Member.ladder(self, place: Int, measure: Measure) -> Ladder? {
  claim if result is some(ladder) { @has_room_for(ladder) }

  top = @column.top_of_steps(@given, place)
  low = (if @low.is_below(top.neg()) { top.neg() } else { @low }).ceiling(place)
  high = (if top.is_below(@high) { top } else { @high }).floor(place)
  if high.is_below(low) { none } else { Ladder { given: @given, place, low, high, measure } }
}

// The model's value, or as near to it as the member's room allows. The steps that a search takes
// are the ones that the field has at this size.
fn Member.given_in_room(self) -> Number {
  value = @given.clamp(@low, @high)
  if value.is_zero() { @given } else { value }
}

fn Member.place(self) -> Int { @place_at(@given_in_room()) }

// If the member is in a gap between spellings, and nearer to those below, this is their place.
fn Member.place_of_closest(self) -> Int {
  (value, place) = (@given_in_room(), @place())
  if value.magnitude > place { return place }
  closest = @column.closest(value) else panic("a member fits its field")
  if closest.is_zero() { place } else { min(place, @place_at(closest)) }
}

// If the member is less than a step above a power of ten, this is the place of the values below it.
fn Member.place_below_edge(self) -> Int {
  (value, place) = (@given_in_room(), @place())
  is_at_edge = value.abs().truncated(place) == number.unit(value.magnitude - 1)
  if is_at_edge { @place_at(value.shifted(-1)) } else { place }
}
