import ./choices { Rounding }
import ./limits
import ./notation { Notation }
import ./samples { FewPlaces, Narrow, Sample, every_value, exact, forms }

const no_leeway = Leeway.nobody

fn within(column: Column, given: Number, low: Number, high: Number) -> Member {
  from column

  Member { column, given, low, high, leeway: no_leeway }
}

// A member that has no limits.
fn member(column: Column, given: Number) -> Member? {
  from column

  (low, high) = try no_leeway.room([try limits.link(column, given)], 0)
  within(column, given, low, high)
}

fn settled(width: Int, patterns: Str, values: Str, total: Str) -> Text {
  column = Column(Notation { width, exponents: forms(patterns) })
  var members = List<Member>()
  for value in values.words() {
    given = exact(value)
    members.push(member(column, given) else panic("too large"))
  }

  "{settle(members, if total == "own" { none } else { exact(total) }) else return "none"}"
}

test settled {
  4, "", "0.333333 0.333333 0.333334", "1"              => "[0.333, 0.333, 0.334]"
  4, "", "95.123 4.877", "100"                          => "[95.1, 4.9]"
  4, "", "-1.26 0.634 0.626", "0"                       => "[-1.3, 0.674, 0.626]"
  5, "", "1 1e-17", "1"                                 => "[0.9999, 0.0001]"
  5, "+n", "0.60004 0.39996 1e-17", "1"                 => "[0.6, 0.3999, 0.0001]"
  4, "", "10.04 0.123 89.837", "100"                    => "[10.1, 0.1, 89.8]"
  2, "", "10.4 10.4 10.4", "own"                        => "[11, 10, 10]"
  4, "", "120.4 1.234", "own"                           => "[120, 1.23]"
  4, "", "120.4 0.0011", "own"                          => "[120, 0.001]"
  4, "", "120.49 1.234 1.234 1.234", "own"              => "[120, 1.24, 1.23, 1.23]"
  4, "", "120.4962 9.994 0.0014", "own"                 => "[120, 10, 0.001]"
  5, "", "912.34 0.01866", "own"                        => "[912.3, 0.0187]"
  2, "", "30 0.01 0.01 0.01 0.01 0.01 0.01 0.01", "own" => "none"
  3, "", "300 0.001 0.001 -0.01 -0.01 -0.01 -0.01 -0.01 -0.01", "own" => "[301, 0.01, 0.01, -0.1, -0.1, -0.1, -0.1, -0.1, -0.1]"
  1, "", "0.5 0.5", "1"                                 => "none"
  3, "", "50.25 50.25", "100.5"                         => "none"
}

test "a member stays within its room" {
  column = Column(Notation { width: 2 })
  capped = within(column, exact("10.4"), exact("1"), exact("10"))
  free = within(column, exact("20.3"), exact("1"), exact("99"))
  expect settle([capped, free], none) == [exact("10"), exact("21")]
}

test "a member can cross a power of ten for its total" {
  (four, five) = (Column(Notation { width: 4 }), Column(Notation { width: 5 }))
  held = within(five, exact("50.5669"), exact("50"), exact("50"))
  members = [try member(four, exact("9.901")), try member(five, exact("99.6221")), held]
  expect "{settle(members, none) else []}" == "[9.99, 100.1, 50]"
}

data Drawn { narrow: Narrow, allows_zero: Bool, sample: Sample }
type Group = List<Drawn> where 1 <= it.size <= 6

fn members_of(group: Group, columns: [Column]) -> List<Member> {
  from columns

  var members = List<Member>()
  for at, drawn in group {
    // A layout with this field is refused.
    if columns[at].spell(number.zero()) is none { continue }
    members.push(member(columns[at], drawn.sample.value()) else continue)
  }

  members
}

test "whatever is found can be spelled, keeps its signs and makes the total" (group: Group) {
  columns = group.map(drawn => Column(drawn.narrow.notation(), drawn.allows_zero))
  members = members_of(group, columns)
  if members.is_empty() { return }
  given_total = number.sum(members.map(each => each.given))
  coarsest = try members.filter_map(each => each.column.place_at(each.given)).max()
  declared: Number? = each(none, given_total.nearest(coarsest))
  values = settle(members, declared) else return

  for at, value in values {
    column = members[at].column
    expect column.spell(value) is not none
    expect value.sign() == members[at].given.sign() or (value.is_zero() and column.allows_zero)
  }

  total = number.sum(values)
  expect declared is none or declared == total
  expect total.distance(given_total).times(2).is_at_most(number.unit(coarsest))
}

test "the search skips no place that would have made the total" (group: Group, digits: FewPlaces) {
  columns = group.map(drawn => Column(drawn.narrow.notation(), drawn.allows_zero))
  members = members_of(group, columns)
  if members.is_empty() { return }

  own = Goal(members, none)
  goal = each(own, Goal(members, own.total.nearest(own.total.magnitude - digits)))
  (places, coarsest) = (members.map(each => each.place()), coarsest_place(members))
  var first: List<Number>? = none
  for finest in reverse min(try places.min(), coarsest)..=coarsest {
    ladders = ladders_from(members, places, finest, goal.measure) else continue
    first = apportion.apportion_within(ladders, goal.total, goal.tolerance) else continue
  }

  expect search(members, places, goal) == first
}

type Weights = List<u16> where 1 <= it.size <= 12
type Roomy = Int where 3 <= it <= 8

test "shares of a whole are always settled" (weights: Weights, width: Roomy, has_exponent: Bool) {
  column = Column(Notation { width, exponents: forms(if has_exponent { "En +n" } else { "" }) })
  cubes = weights.map(weight => (Int(weight) + 1).pow(3))
  whole = exact("{cubes.sum()}")
  (total, scale) = each((exact("1"), 0), (exact("100"), 2))
  var members = List<Member>()
  for cube in cubes {
    given = exact("{cube}").divided(whole, 17).shifted(scale)
    members.push(try member(column, given))
  }

  expect number.sum(settle(members, total) else []) == total
}

// A member of a field with few values. A limit may push it by some percent.
data Pushed { narrow: Narrow, allows_zero: Bool, count: Count, place: Place, percent: Percent? }
  where narrow.width <= 3

type Count = Int where -300 <= it <= 999
type Place = Int where -6 <= it <= 0
type Percent = Int where -30 <= it <= 30
type Crowd = List<Pushed> where 1 <= it.size <= 6

fn Pushed.member(self, column: Column) -> Member? {
  from column

  if @count == 0 or column.spell(number.zero()) is none { return none }
  free = try member(column, exact("{@count}e{@place}"))
  percent = @percent else return free
  limit = free.given.add(free.given.abs().times(percent).shifted(-2))
  if percent < 0 {
    Member { ..free, high: try column.at_most(free.given, limit) }
  } else {
    Member { ..free, low: try column.at_least(free.given, limit) }
  }
}

fn relative_error(members: [Member], values: [Number]) -> Number {
  number.sum(List.filled_by(members.size, at => {
    values[at].distance(members[at].given).divided(members[at].given.abs(), 20)
  }))
}

// Where the member is before it's rounded. In a gap between spellings, that's the nearer side.
fn origin(member: Member) -> Number {
  start = member.given.clamp(member.low, member.high)
  sizes = [start, member.column.closest(start) else start].filter(size => not size.is_zero())
  sizes.min_by(size => size.magnitude) else member.given
}

fn own_place(member: Member) -> Int { member.column.place_at(origin(member)) else panic("it fits") }

// The values that the member's field has at about its size, in the steps that it has there.
fn in_own_steps(member: Member) -> List<Number> {
  (place, top) = (own_place(member), number.unit(origin(member).magnitude))
  every_value(member.column.notation).filter(value => {
    value.clamp(member.low, member.high) == value
      and value.truncated(place) == value
      and value.abs().is_at_most(top)
  })
}

// Rounding up or down always counts as affordable, and so does what the limits force.
fn is_affordable(member: Member, value: Number) -> Bool {
  start = member.given.clamp(member.low, member.high)
  value.distance(member.given).times(100).is_at_most(member.given.abs())
    or member.column.at_most(member.given, start) == value
    or member.column.at_least(member.given, start) == value
}

fn is_just_rounded(member: Member, value: Number) -> Bool {
  value == member.given.clamp(member.low, member.high)
    or value.distance(origin(member)).is_below(number.unit(own_place(member)))
}

test "if one member can keep the model's own total, the group loses no more than that" (
  crowd: Crowd,
) {
  columns = crowd.map(drawn => Column(drawn.narrow.notation(), drawn.allows_zero))
  var members = List<Member>()
  for at, drawn in crowd { members.push(drawn.member(columns[at]) else continue) }
  if members.is_empty() { return }

  wanted = number.sum(members.map(each => each.given))
  step = number.unit(try members.filter_map(each => each.column.place_at(each.given)).max())
  closest = members.filter_map(each => each.column.closest(each.given)?.clamp(each.low, each.high))
  found = settle(members, none)
  for at, member in members {
    others = number.sum(closest).sub(closest[at])
    for value in in_own_steps(member).filter(own => is_affordable(member, own)) + [closest[at]] {
      if step.is_below(others.add(value).distance(wanted).times(2)) { continue }
      expect found is not none
      values = try found
      if every i in 0..members.size { is_just_rounded(members[i], values[i]) } { return }

      var rival = copy closest
      rival[at] = value
      rival_error = relative_error(members, rival)
      margin = rival_error.shifted(-10)
      expect relative_error(members, values).is_at_most(rival_error.add(margin))
    }
  }
}

// A member close to a power of ten, where its steps change size, and a move that it might make.
data Edgy {
  width: Wide,
  has_exponent: Bool,
  is_minus: Bool,
  count: NearEdge,
  shift: Shift,
  move: Nudge,
}

type Wide = Int where 4 <= it <= 6
type NearEdge = Int where 985_000 <= it <= 1_015_000
type Shift = Int where 4 <= it <= 7
type Nudge = Int where -120 <= it <= 120
type Edges = List<Edgy> where 1 <= it.size <= 4

test "a total is kept if there are moves that its members can afford" (edges: Edges) {
  columns = edges.map(drawn => {
    Column(Notation {
      width: drawn.width,
      exponents: forms(if drawn.has_exponent { "+n" } else { "" }),
    })
  })

  var members = List<Member>(), drift = number.zero()
  for at, drawn in edges {
    given = number.from_digits(drawn.is_minus, "{drawn.count}", -drawn.shift)
    free = try member(columns[at], given)
    moved = try columns[at].closest(given.times(10_000 + drawn.move).shifted(-4))
    drift =
      drift.add((if is_affordable(free, moved) { moved } else { free.preferred() }).sub(given))
    members.push(free)
  }

  // A limit holds one more member just where those moves would make up for it.
  (fine, limit) = (Column(Notation { width: 12 }), exact("50"))
  members.push(within(fine, limit.add(drift), limit, limit))
  expect settle(members, none) is not none
}

// A member with a few digits, often at a power of ten, and maybe a limit that's close to it.
data Share { narrow: Narrow, allows_zero: Bool, rounding: Rounding, size: ShareSize, limit: Steps? }
data ShareSize { is_minus: Bool, base: Base, offset: Steps, place: SharePlace }

table Base | count: Int {
  small    | 31
  middling | 500
  edge     | 1000
}

type Steps = Int where -30 <= it <= 30
type SharePlace = Int where -4 <= it <= -1
type Shares = List<Share> where 2 <= it.size <= 5

fn Share.column(self) -> Column {
  notation = Notation {
    ..@narrow.notation(),
    width: @narrow.width + 2,
    implied: @narrow.implied % 4,
  }

  Column(notation, @allows_zero, rounding: @rounding)
}

fn Share.member(self, column: Column) -> Member? {
  from column

  given = number.from_digits(@size.is_minus, "{@size.base.count + @size.offset}", @size.place)
  free = try member(column, given)
  steps = @limit else return free
  wanted = try column.closest(given.add(number.unit(@size.place).times(steps)))
  limit = wanted.clamp(free.low, free.high)
  if steps < 0 { Member { ..free, low: limit } } else { Member { ..free, high: limit } }
}

test "a declared total moves no member whose difference a larger one could take for no more" (
  shares: Shares,
  miss: Steps,
) {
  columns = shares.map(share => share.column())
  var members = List<Member>()
  for at, share in shares { members.push(share.member(columns[at]) else continue) }
  if members.is_empty() { return }

  homes = members.filter_map(each => each.column.rounded(each.given)?.clamp(each.low, each.high))
  values = settle(members, number.sum(homes).add(number.unit(each(-3..=0)).times(miss))) else return
  for small, moved in members {
    if values[small] == homes[small] { continue }
    saving = values[small].distance(moved.given).sub(homes[small].distance(moved.given))
    for large, other in members {
      is_larger = moved.given.abs().is_below(other.given.abs())
        or (moved.given.abs() == other.given.abs() and large < small)
      taken = values[large].add(values[small]).sub(homes[small])
      if not is_larger or other.column.spell(taken) is none { continue }
      if taken.clamp(other.low, other.high) != taken { continue }
      expect saving.is_below(taken.distance(other.given).sub(values[large].distance(other.given)))
    }
  }
}
