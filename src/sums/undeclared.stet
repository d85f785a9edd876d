// The search for an undeclared total, when the members can't all have their preferred values. It's
// only worth small moves, so the members' rooms are narrowed first.
part of sums

// Keeps just the room that an undeclared total may use. If the limits leave none of that, the
// member is held at the nearest value that they allow.
fn Member.narrowed(self) -> Member {
  from self
  claim every value: Number {
    if result.low.exact() <= value.exact() <= result.high.exact() {
      @low.exact() <= value.exact() <= @high.exact() and @can_afford(value)
    }
  }

  percent = @given.abs().hundredth()
  (less, more) = (@given.sub(percent), @given.add(percent))
  low = if @column.at_most(@given, @given) is some(down) and down.is_below(less) {
    down
  } else {
    less
  }

  high = if @column.at_least(@given, @given) is some(up) and more.is_below(up) { up } else { more }
  Member { ..self, low: low.clamp(@low, @high), high: high.clamp(@low, @high) }
}

// These ways are tried in turn, and the first that meets the goal is taken.
fn move_just_enough(members: [Member], goal: Goal) -> List<Number>? {
  claim if result is some(values) { goal.is_met_by(values) and are_in_room(values, members) }

  if goal.is_out_of_reach(members) { return none }
  round_each(members, goal)
    else least_relative_error(members, goal)
    else one_by_one(members, goal, rounds_up: false)
    else one_by_one(members, goal, rounds_up: true)
}

// This only saves the searches' time.
fn Goal.is_out_of_reach(self, members: [Member]) -> Bool {
  least = number.sum(members.map(member => member.low))
  most = number.sum(members.map(member => member.high))
  @tolerance.is_below(@total.clamp(least, most).distance(@total))
}

// Each member only goes up or down to its next step, in the combination that comes nearest. That's
// near enough unless limits, or values that can't be zero, are in the way.
fn round_each(members: [Member], goal: Goal) -> List<Number>? {
  claim if result is some(values) { goal.is_met_by(values) and are_in_room(values, members) }

  places = members.map(member => member.place_of_closest())
  ladders = (try ladders_from(members, places, try places.min(), :absolute)).map(
    ladder => ladder.next_steps()
  )
  total = apportion.nearest_total(ladders, goal.total)
  if goal.tolerance.is_below(total.distance(goal.total)) { return none }
  put_back(members, try apportion.apportion(ladders, total), goal)
}

fn least_relative_error(members: [Member], goal: Goal) -> List<Number>? {
  claim if result is some(values) { goal.is_met_by(values) and are_in_room(values, members) }

  answers = ladder_answers(members, goal).map(values => put_back(members, values, goal))
  goal.best_of(members, answers)
}

// A ladder has steps of one size, so it leaves out some of the room of a member near a power of
// ten. Here each member does what it can for the total with any spelling in its room, the largest
// first. Then each has a second turn, to make up for the others' rounding.
fn one_by_one(members: [Member], goal: Goal, rounds_up: Bool) -> List<Number>? {
  claim if result is some(values) { goal.is_met_by(values) and are_in_room(values, members) }

  order = smallest_first(members).reversed()
  var values = members.map(member => member.home()), total = number.sum(values)
  for at in order + order {
    invariant are_in_room(values, members) and total.exact() == values.sum(value => value.exact())

    others = total.sub(values[at])
    least = goal.total.sub(goal.tolerance).sub(others)
    most = goal.total.add(goal.tolerance).sub(others)
    choices = members[at].choices_around(values[at].clamp(least, most))
    enough = choices.first_where(value => least.is_at_most(value) and value.is_at_most(most))
    values[at] = enough else try (if rounds_up { choices.last() } else { choices.first() })
    total = others.add(values[at])
    if total.distance(goal.total).is_at_most(goal.tolerance) {
      return put_back(members, values, goal)
    }
  }

  none
}

// The choices in the member's room on either side of `wanted`, with the lower first.
fn Member.choices_around(self, wanted: Number) -> List<Number> {
  claim every value in result { @low.exact() <= value.exact() <= @high.exact() }

  start = wanted.clamp(@low, @high)
  [@column.at_most(@given, start), @column.at_least(@given, start)]
    .filter_map(value => value)
    .filter(value => @low.is_at_most(value) and value.is_at_most(@high))
}

// A search may move more members than it has to. This sends each back home if the goal can spare
// it.
fn put_back(members: [Member], take values: List<Number>, goal: Goal) -> List<Number> {
  proved require goal.is_met_by(values) and are_in_room(values, members)
  claim goal.is_met_by(result) and are_in_room(result, members)

  moves = moves_worst_first(members, values)
  var total = number.sum(values), has_changed = true
  while has_changed {
    has_changed = false
    for move in moves {
      invariant goal.is_met_by(values) and are_in_room(values, members)
      invariant total.exact() == values.sum(value => value.exact())

      if values[move.member] == move.home { continue }
      new_total = total.sub(values[move.member]).add(move.home)
      if goal.tolerance.is_below(new_total.distance(goal.total)) { continue }
      values[move.member] = move.home
      total = new_total
      has_changed = true
    }
  }

  values
}

// The member at this index has left `home`, which adds `cost` to its relative error.
data Move { member: Size, home: Number, cost: Number }

spec fn Move.has_home_in_room(self, members: [Member]) -> Bool {
  members.get(@member) is some(member)
    and member.low.exact() <= @home.exact() <= member.high.exact()
}

// Of moves that cost the same, the first member's comes last, so that it's the one to stay.
fn moves_worst_first(members: [Member], values: [Number]) -> List<Move> {
  claim every move in result { move.has_home_in_room(members) }

  var moves = List<Move>()
  for at, member in reverse members {
    invariant every move in moves { move.has_home_in_room(members) }

    home = member.home()
    if values[at] == home { continue }
    added = member.added_error(home, values[at])
    moves.push(Move { member: at, home, cost: Measure.relative.cost(added, member.given) })
  }

  moves.sort_with((a, b) => b.cost.is_below(a.cost))
  moves
}
