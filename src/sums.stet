// Finds spellings for the members of one group that keep its total.
import ./apportion { Ladder, Measure }
import ./choices { Column }
import ./leeway { Leeway }
import ./number { Number }

// A value that fits its field and isn't zero, and the room that its choices have to lie in. Each
// of these leads to the next:
//   given      the model's value
//   preferred  the closest spelling of that, or the closest on its side for `round`
//   home       the nearest to that in its room
pub data Member {
  column: read Column,
  given: Number,
  low: Number,
  high: Number,
  leeway: read Leeway,
} where not given.is_zero() and low.is_at_most(high)

// There's a value for each member, within its room.
pub spec fn are_in_room(values: [Number], members: [Member]) -> Bool {
  values.size == members.size and every at, member in members {
    member.low.exact() <= values[at].exact() <= member.high.exact()
  }
}

// The values add up to the declared total, or else to within half of the members' coarsest step of
// their own total.
spec fn keep_total(values: [Number], members: [Member], declared: Number?) -> Bool {
  found = values.sum(value => value.exact())
  if declared is some(total) { return found == total.exact() }
  2 * (found - members.sum(member => member.given.exact())).abs()
    <= number.ten_to(coarsest_place(members))
}

// The value is the member's own, rounded up or down or moved by at most 1%, or else as near to it
// as its limits allow.
spec fn Member.can_afford(self, value: Number) -> Bool {
  opaque

  (given, found) = (@given.exact(), value.exact())
  100 * (found - given).abs() <= given.abs()
    or (@column.at_most(@given, @given) is some(down) and is_between(found, given, down.exact()))
    or (@column.at_least(@given, @given) is some(up) and is_between(found, given, up.exact()))
    or given <= found == @low.exact()
    or given >= found == @high.exact()
}

spec fn is_between(value: Int, a: Int, b: Int) -> Bool { min(a, b) <= value <= max(a, b) }

// Returns a value for each member, or none if none are found.
pub fn settle(members: [Member], declared: Number?) -> List<Number>? {
  require members.size > 0
  claim if result is some(values) { keep_total(values, members, declared) }
  claim if result is some(values) { are_in_room(values, members) }
  claim if declared is none and result is some(values) {
    every at, member in members { member.can_afford(values[at]) }
  }

  // A member keeps its sign, and only becomes zero where that's allowed, if both ends of its room
  // do.
  claim if result is some(values) {
    every at, member in members {
      if member.column.keeps_sign(member.given, member.low)
          and member.column.keeps_sign(member.given, member.high) {
        member.column.keeps_sign(member.given, values[at])
      }
    }
  }

  goal = Goal(members, declared)
  if declared is not none { return hand_up(members, try least_error(members, goal)) }

  all_preferred(members, declared)
    else move_just_enough(members.map(member => member.narrowed()), goal)
}

fn move_just_enough(members: [Member], goal: Goal) -> List<Number>? {
  claim if result is some(values) { goal.is_met_by(values) and are_in_room(values, members) }

  if goal.is_out_of_reach(members) { return none }
  if round_each(members, goal) is some(values) { return put_back(members, values, goal) }
  least_error(members, goal)
    else one_by_one(members, goal, rounds_up: false)
    else one_by_one(members, goal, rounds_up: true)
}

fn least_error(members: [Member], goal: Goal) -> List<Number>? {
  claim if result is some(values) { goal.is_met_by(values) and are_in_room(values, members) }

  // 1.000 can only go down to 0.999 in its own steps, but the same columns hold .9999.
  var all_places: List<List<Int>> = [members.map(member => member.place())]
  all_places.push_unique(members.map(member => member.place_below_edge()))
  all_places.push_unique(members.map(member => member.place_of_closest()))

  var best: List<Number>? = none
  for places in all_places {
    found = put_back(members, search(members, places, goal) else continue, goal)
    if best is some(values) and not goal.prefers(members, found, values) { continue }
    best = found
  }

  best
}

fn smallest_first(members: [Member]) -> List<Size> {
  apportion.smallest_first(members.map(member => member.given))
}

// The member at this place in `smallest_first` would lose `saving` less at home.
data Offer { rank: Size, saving: Number }

fn is_better_offer(a: Offer, b: Offer) -> Bool {
  if a.saving == b.saving { a.rank < b.rank } else { b.saving.is_below(a.saving) }
}

// Most members that move do so by one step, so even a large group seldom has this many differences.
// Trying thousands of them on every member would take minutes.
const most_differences = 32

// A ladder has steps of one size, so the search doesn't see that 99.99 can go up to 100.1. Here a
// member goes back home if a larger one can take its difference for no more, with
// any spelling.
fn hand_up(members: [Member], take values: List<Number>) -> List<Number> {
  proved require are_in_room(values, members)
  claim are_in_room(result, members)
  claim result.sum(value => value.exact()) == (old values).sum(value => value.exact())

  (order, homes) = (smallest_first(members), members.map(member => member.home()))
  var has_changed = true
  while has_changed {
    has_changed = false
    var offers = Map<Number, Heap<Offer>>()
    for rank, large in order {
      member = members[large]
      for amount, edit waiting in offers {
        if member.is_hopeless(values[large], amount) { continue }
        while waiting.peek() is some(offer) {
          small = order[offer.rank]
          difference = values[small].sub(homes[small])
          if not member.can_take(values[large], difference, offer.saving) { break }
          values[small] = homes[small]
          values[large] = values[large].add(difference)
          waiting.pop(is_better_offer)
          has_changed = true
        }
      }

      if values[large] == homes[large] { continue }
      own = values[large].sub(homes[large])
      if offers.size >= most_differences and not offers.has(own) { continue }
      saving = member.added_error(homes[large], values[large])
      offers.get_or_insert(own, Heap()).push(Offer { rank, saving }, is_better_offer)
    }
  }

  values
}

// Returns each member's preferred value, if those are in their rooms and already keep the total.
pub fn all_preferred(members: [Member], declared: Number?) -> List<Number>? {
  require members.size > 0
  claim if result is some(values) {
    are_in_room(values, members) and keep_total(values, members, declared)
  }

  claim if result is some(values) {
    every at, member in members { member.can_afford(values[at]) }
  }

  var values = List<Number>()
  for member in members {
    value = member.preferred()
    if value.is_below(member.low) or member.high.is_below(value) { return none }
    values.push(value)
  }

  goal = Goal(members, declared)
  if number.sum(values).distance(goal.total).is_at_most(goal.tolerance) { values } else { none }
}

// What a group has to add up to, how far off it may be, and how its members' errors count.
data Goal { total: Number, tolerance: Number, measure: Measure }

spec fn Goal.is_met_by(self, values: [Number]) -> Bool {
  (values.sum(value => value.exact()) - @total.exact()).abs() <= @tolerance.exact()
}

// This only saves the searches' time.
fn Goal.is_out_of_reach(self, members: [Member]) -> Bool {
  least = number.sum(members.map(member => member.low))
  most = number.sum(members.map(member => member.high))
  @tolerance.is_below(@total.clamp(least, most).distance(@total))
}

// Where they cost the same, the smallest member that they differ on has its way.
fn Goal.prefers(self, members: [Member], values: [Number], others: [Number]) -> Bool {
  (own, theirs) = (@error(members, values), @error(members, others))
  if own != theirs { return own.is_below(theirs) }
  at = smallest_first(members).first_where(each => values[each] != others[each]) else return false
  members[at].added_error(others[at], values[at]).sign() < 0
}

fn Goal.error(self, members: [Member], values: [Number]) -> Number {
  number.sum(List.filled_by(members.size, at => {
    @measure.cost(values[at].distance(members[at].given), members[at].given)
  }))
}

fn Goal.new(members: [Member], declared: Number?) -> Goal {
  claim every values: List<Number> {
    result.is_met_by(values) == keep_total(values, members, declared)
  }

  if declared is some(total) {
    return Goal { total, tolerance: number.zero(), measure: :absolute }
  }

  // A total that nobody declared isn't worth distorting a small member for, so it's the relative
  // errors that count.
  Goal {
    total: number.sum(members.map(member => member.given)),
    tolerance: number.unit(coarsest_place(members) - 1).times(5),
    measure: :relative,
  }
}

fn coarsest_place(members: [Member]) -> Int {
  members.map(member => member.place_at(member.given)).max() else panic("a group has members")
}

// Each member only goes up or down to its next step, in the combination that comes nearest. That's
// near enough unless limits, or values that can't be zero, are in the way.
fn round_each(members: [Member], goal: Goal) -> List<Number>? {
  claim if result is some(values) { goal.is_met_by(values) and are_in_room(values, members) }

  places = members.map(member => member.place_of_closest())
  ladders = (try ladders_from(members, places, try places.min(), :absolute)).map(
    ladder => ladder.next_steps()
  )
  total = apportion.nearest_total(ladders, goal.total)
  if goal.tolerance.is_below(total.distance(goal.total)) { return none }
  apportion.apportion(ladders, total)
}

// A tiny member's own steps may not take it far enough to make up the total. So the finest members
// give up one place at a time, which lets them reach ten times as far, until they can.
fn search(members: [Member], places: [Int], goal: Goal) -> List<Number>? {
  claim if result is some(values) { goal.is_met_by(values) and are_in_room(values, members) }

  coarsest = coarsest_place(members)
  var finest = min(try places.min(), coarsest)
  while finest <= coarsest {
    ladders = ladders_from(members, places, finest, goal.measure) else {
      finest += 1
      continue
    }

    if apportion.apportion_within(ladders, goal.total, goal.tolerance) is some(values) {
      return values
    }

    finest = next_worth_trying(members, ladders, goal, finest, coarsest)
  }

  none
}

// From 1e-300, there are hundreds of places to give up. This skips those where the finer members
// still couldn't get from what the ladders can make to the goal, whether from below or from above.
fn next_worth_trying(
  members: [Member],
  ladders: [Ladder],
  goal: Goal,
  failed: Int,
  coarsest: Int,
) -> Int {
  nearest = [
    (1, apportion.total_at_most(ladders, goal.total)),
    (-1, apportion.total_at_least(ladders, goal.total)),
  ]

  misses = nearest.filter_map(((sign, total)) => {
    (sign, (try total).distance(goal.total).sub(goal.tolerance))
  })

  places = List.filled_by(coarsest - failed, above => failed + 1 + above)
  failed + 1 + places.partition_point(place => {
    misses.all(((sign, miss)) => reach(members, ladders, sign, place).is_below(miss))
  })
}

// The most that the members of one sign could come to, of those that would give up their steps for
// steps of 10^place.
fn reach(members: [Member], ladders: [Ladder], sign: Int, place: Int) -> Number {
  var total = number.zero()
  for at, member in members {
    if member.given.sign() != sign or ladders[at].place >= place { continue }
    total = total.add(member.column.reach_of_steps(member.given, place))
  }

  total
}

// A ladder has steps of one size, so it leaves out some of the room of a member near a power of
// ten. Here each member does what it can for the total with any spelling in its room, the largest
// first. Then each has a second turn, to make up for the others' rounding.
fn one_by_one(members: [Member], goal: Goal, rounds_up: Bool) -> List<Number>? {
  claim if result is some(values) { goal.is_met_by(values) and are_in_room(values, members) }

  var order: List<Size> = List.filled_by(members.size, at => at)
  order.sort_with((a, b) => members[b].given.abs().is_below(members[a].given.abs()))
  var values = members.map(member => member.home()), total = number.sum(values)
  for at in order + order {
    invariant are_in_room(values, members) and total.exact() == values.sum(value => value.exact())

    others = total.sub(values[at])
    least = goal.total.sub(goal.tolerance).sub(others)
    most = goal.total.add(goal.tolerance).sub(others)
    choices = members[at].choices_around(values[at].clamp(least, most))
    enough = choices.first_where(value => least.is_at_most(value) and value.is_at_most(most))
    values[at] = enough else try (if rounds_up { choices.last() } else { choices.first() })
    total = others.add(values[at])
    if total.distance(goal.total).is_at_most(goal.tolerance) {
      return put_back(members, values, goal)
    }
  }

  none
}

// A search may move more members than it has to. This sends each back home if the goal can spare
// it.
fn put_back(members: [Member], take values: List<Number>, goal: Goal) -> List<Number> {
  proved require goal.is_met_by(values) and are_in_room(values, members)
  claim goal.is_met_by(result) and are_in_room(result, members)

  if goal.tolerance.is_zero() { return values }

  moves = moves_worst_first(members, values)
  var total = number.sum(values), has_changed = true
  while has_changed {
    has_changed = false
    for move in moves {
      invariant goal.is_met_by(values) and are_in_room(values, members)
      invariant total.exact() == values.sum(value => value.exact())

      if values[move.member] == move.home { continue }
      new_total = total.sub(values[move.member]).add(move.home)
      if goal.tolerance.is_below(new_total.distance(goal.total)) { continue }
      values[move.member] = move.home
      total = new_total
      has_changed = true
    }
  }

  values
}

// The member at this index has left `home`, which adds `cost` to its relative error.
data Move { member: Size, home: Number, cost: Number }

spec fn Move.has_home_in_room(self, members: [Member]) -> Bool {
  members.get(@member) is some(member)
    and member.low.exact() <= @home.exact() <= member.high.exact()
}

// Of moves that cost the same, the first member's comes last, so that it's the one to stay.
fn moves_worst_first(members: [Member], values: [Number]) -> List<Move> {
  claim every move in result { move.has_home_in_room(members) }

  var moves = List<Move>()
  for at, member in reverse members {
    invariant every move in moves { move.has_home_in_room(members) }

    home = member.home()
    if values[at] == home { continue }
    added = member.added_error(home, values[at])
    moves.push(Move { member: at, home, cost: Measure.relative.cost(added, member.given) })
  }

  moves.sort_with((a, b) => b.cost.is_below(a.cost))
  moves
}

fn ladders_from(members: [Member], places: [Int], finest: Int, measure: Measure) -> List<Ladder>? {
  claim if result is some(ladders) {
    ladders.size == members.size
      and every at, member in members { member.has_room_for(ladders[at]) }
  }

  var ladders = List<Ladder>()
  for at, member in members {
    ladders.push(try member.ladder(max(places[at], finest), measure))
  }

  ladders
}

// Keeps just the room that an undeclared total may use. If the limits leave none of that, the
// member is held at the nearest value that they allow.
fn Member.narrowed(self) -> Member {
  from self
  claim every value: Number {
    if result.low.exact() <= value.exact() <= result.high.exact() {
      @low.exact() <= value.exact() <= @high.exact() and @can_afford(value)
    }
  }

  percent = @given.abs().hundredth()
  (less, more) = (@given.sub(percent), @given.add(percent))
  low = if @column.at_most(@given, @given) is some(down) and down.is_below(less) {
    down
  } else {
    less
  }

  high = if @column.at_least(@given, @given) is some(up) and more.is_below(up) { up } else { more }
  Member { ..self, low: low.clamp(@low, @high), high: high.clamp(@low, @high) }
}

spec fn Member.has_room_for(self, ladder: Ladder) -> Bool {
  @low.exact() <= ladder.low.exact() and ladder.high.exact() <= @high.exact()
}

fn Member.ladder(self, place: Int, measure: Measure) -> Ladder? {
  claim if result is some(ladder) { @has_room_for(ladder) }

  top = @column.top_of_steps(@given, place)
  low = (if @low.is_below(top.neg()) { top.neg() } else { @low }).ceiling(place)
  high = (if top.is_below(@high) { top } else { @high }).floor(place)
  if high.is_below(low) { none } else { Ladder { given: @given, place, low, high, measure } }
}

fn Member.place_at(self, value: Number) -> Int {
  @column.place_at(value) else panic("a member fits its field")
}

// The value that the member would have with no total and no limits.
fn Member.preferred(self) -> Number {
  claim @can_afford(result)

  @leeway.preferred(@column, @given) else panic("a member fits its field")
}

// The choices in the member's room on either side of `wanted`, with the lower first.
fn Member.choices_around(self, wanted: Number) -> List<Number> {
  claim every value in result { @low.exact() <= value.exact() <= @high.exact() }

  start = wanted.clamp(@low, @high)
  [@column.at_most(@given, start), @column.at_least(@given, start)]
    .filter_map(value => value)
    .filter(value => @low.is_at_most(value) and value.is_at_most(@high))
}

fn Member.added_error(self, before: Number, after: Number) -> Number {
  after.distance(@given).sub(before.distance(@given))
}

// The member is at the end of its room, or the difference has digits that it can't show. This only
// saves time.
fn Member.is_hopeless(self, value: Number, difference: Number) -> Bool {
  if value == (if difference.sign() < 0 { @low } else { @high }) { return true }
  not value.is_zero()
    and difference.magnitude < value.magnitude - 1
    and difference.last_place() < value.magnitude - 1 - @column.notation.width
}

// Whether the member can add the difference to its value, and add at most `cost` to its error.
fn Member.can_take(self, value: Number, difference: Number, cost: Number) -> Bool {
  claim if result {
    @low.exact() <= value.exact() + difference.exact() <= @high.exact()
  }

  taken = value.add(difference)
  taken.clamp(@low, @high) == taken
    and @column.at_most(@given, taken) == taken
    and @added_error(value, taken).is_at_most(cost)
}

// The value that the member would have with no total. A search moves it away from here.
fn Member.home(self) -> Number { @preferred().clamp(@low, @high) }

// The model's value, or as near to it as the member's room allows. The steps that a search takes
// are the ones that the field has at this size.
fn Member.given_in_room(self) -> Number {
  value = @given.clamp(@low, @high)
  if value.is_zero() { @given } else { value }
}

fn Member.place(self) -> Int { @place_at(@given_in_room()) }

// If the member is in a gap between spellings, and nearer to those below, this is their place.
fn Member.place_of_closest(self) -> Int {
  (value, place) = (@given_in_room(), @place())
  if value.magnitude > place { return place }
  closest = @column.closest(value) else panic("a member fits its field")
  if closest.is_zero() { place } else { min(place, @place_at(closest)) }
}

// If the member is less than a step above a power of ten, this is the place of the values below it.
fn Member.place_below_edge(self) -> Int {
  (value, place) = (@given_in_room(), @place())
  is_at_edge = value.abs().truncated(place) == number.unit(value.magnitude - 1)
  if is_at_edge { @place_at(value.shifted(-1)) } else { place }
}
