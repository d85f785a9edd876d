// Picks a value for each member of a group, so that they make a total with the least total error.
//
// If all members move in steps of one size, this is the largest remainder method. But 95.1 moves in
// tenths where 4.88 moves in hundredths, so it uses package-merge, which solves the coin
// collector's problem. Every member starts at its lowest value, and each step up is a coin whose
// cost is the change in that member's error. Only the smallest coins can pay the last digit of
// what's owed, so the cheapest of them do. The others are only of use in tens, so they're bundled,
// cheapest first, and compete with the coins of the next size. A member's steps never get cheaper
// as it goes up, so the cheapest coins are always ones that it can really take.
//
// Of the answers with the least error, it picks the one that ties.stet asks for.
part proofs/apportion

import big { Integer }
import ./number { Number }
import ./ties { Stake }

// How a member's error counts: as it is, as a fraction of its given value, or not at all.
pub type Measure = absolute | relative | ignored

// Relative errors that agree to this many digits cost the same.
const relative_digits = 15

pub fn Measure.cost(self, error: Number, given: Number) -> Number {
  match self {
    :absolute => error
    :relative => error.divided(given.abs(), relative_digits)
    :ignored => number.zero()
  }
}

// A member can have any multiple of 10^place from `low` to `high`, which are such multiples too.
pub data Ladder {
  given: Number,
  place: Int,
  low: Number,
  high: Number,
  measure: Measure = :absolute,
} where low.is_at_most(high)

// There's a value on each ladder, between its ends.
pub spec fn are_on(values: [Number], ladders: [Ladder]) -> Bool {
  values.size == ladders.size and every at, ladder in ladders {
    ladder.low.exact() <= values[at].exact() <= ladder.high.exact()
  }
}

// Keeps just the values on either side of the given one, or the end that's nearest to it.
pub fn Ladder.next_steps(self) -> Ladder {
  claim @low.exact() <= result.low.exact() <= result.high.exact() <= @high.exact()

  Ladder {
    ..self,
    low: @given.floor(@place).clamp(@low, @high),
    high: @given.ceiling(@place).clamp(@low, @high),
  }
}

// Some coins of one size and cost. They're the steps of the ladder at this index, or else bundles
// of ten smaller coins.
type Coins { cost: Number, count: Integer, ladder: Size?, stake: Stake }
  claim @count.value() >= 0

// The coins of one size, cheapest first, and how many are owed apart from those in bundles.
type Level { place: Int, coins: List<Coins>, owed: Integer }
  claim @owed.value() >= 0

// Returns none if no values make the total.
pub fn apportion(ladders: [Ladder], total: Number) -> List<Number>? {
  require ladders.size > 0
  claim if result is some(values) { values.sum(value => value.exact()) == total.exact() }
  claim if result is some(values) { are_on(values, ladders) }

  owed = total.sub(number.sum(ladders.map(ladder => ladder.low)))
  if owed.sign() < 0 { return none }
  pay(try levels(ladders, owed), ladders)
}

// Like `apportion`, but the values may add up to anything within `tolerance` of the total.
pub fn apportion_within(ladders: [Ladder], total: Number, tolerance: Number) -> List<Number>? {
  require ladders.size > 0
  claim if result is some(values) {
    (values.sum(value => value.exact()) - total.exact()).abs() <= tolerance.exact()
  }

  claim if result is some(values) { are_on(values, ladders) }

  place = try ladders.map(ladder => ladder.place).min()
  least = total.sub(tolerance).ceiling(place)
  most = total.add(tolerance).floor(place)
  if most.is_below(least) { return none }

  // One more member takes up whatever the others leave, at no cost.
  spare = most.sub(least)
  slack = Ladder { given: number.zero(), place, low: number.zero(), high: spare, measure: :ignored }
  values = try apportion(ladders + [slack], most)
  copy values[..ladders.size]
}

// Returns the highest total that the ladders can make without going above `wanted`.
pub fn total_at_most(ladders: [Ladder], wanted: Number) -> Number? {
  distance = wanted.sub(number.sum(ladders.map(ladder => ladder.low)))
  if distance.sign() < 0 { none } else { wanted.sub(shortfall(ladders, distance)) }
}

// Returns the lowest total that the ladders can make without going below `wanted`.
pub fn total_at_least(ladders: [Ladder], wanted: Number) -> Number? {
  distance = number.sum(ladders.map(ladder => ladder.high)).sub(wanted)
  if distance.sign() < 0 { none } else { wanted.add(shortfall(ladders, distance)) }
}

// Returns the total nearest to `wanted` that the ladders can make. A tie goes away from zero.
pub fn nearest_total(ladders: [Ladder], wanted: Number) -> Number {
  at_least = total_at_least(ladders, wanted)
  below = total_at_most(ladders, wanted) else return at_least else panic("there's some total")
  above = at_least else return below
  (short, over) = (wanted.sub(below), above.sub(wanted))
  if short.is_below(over) or (short == over and wanted.sign() < 0) { below } else { above }
}

// How much of a distance is left after as many steps as fit in it. Each size of step divides the
// larger ones, so it's best to take the largest first.
fn shortfall(ladders: [Ladder], distance: Number) -> Number {
  var left = copy distance
  for ladder in ladders.sorted_by(each => -each.place) {
    left = left.sub(left.truncated(ladder.place).clamp(number.zero(), ladder.high.sub(ladder.low)))
  }

  left
}

fn steps_by_place(ladders: [Ladder]) -> Map<Int, List<Coins>> {
  claim every place, coins in result { has_no_bundle(coins) and stay_on(coins, place, ladders) }

  var ranks = List.filled(ladders.size, Size(0))
  for rank, at in ties.smallest_first(ladders.map(ladder => ladder.given)) { ranks[at] = rank }

  var steps = Map<Int, List<Coins>>()
  for at, ladder in ladders {
    invariant every _, coins in steps { has_no_bundle(coins) }
    invariant every place, coins in steps {
      every i in 0..ladders.size {
        rise(coins, place, i) <= if i < at { headroom(ladders[i], place) } else { 0 }
      }
    }

    steps.get_or_insert(ladder.place, []).append(steps_up(ladder, at, ranks[at]))
  }

  steps
}

// A step toward the given value lowers the error by its whole size, and one away from it raises it
// by as much. The step that crosses the value is in between.
fn steps_up(ladder: Ladder, at: Size, rank: Size) -> List<Coins> {
  claim every run in result { run.ladder == at }
  claim rise(result, ladder.place, at) == headroom(ladder, ladder.place)
  claim every other: Size { other == at or rise(result, ladder.place, other) == 0 }

  Ladder { given, place, low, high, .. } = ladder
  Ladder { low: below, high: above, .. } = ladder.next_steps()
  stretches = [
    (number.unit(place).neg(), below.sub(low)),
    (above.distance(given).sub(below.distance(given)), above.sub(below)),
    (number.unit(place), high.sub(above)),
  ]

  var coins = List<Coins>()
  for done, (change, length) in stretches {
    invariant rise(coins, place, at) == stretches[..done].sum(stretch => stretch.1.exact())

    if length.is_zero() { continue }
    cost = ladder.measure.cost(change, given)
    stake = Stake { rank, is_minus: given.sign() < 0, change }
    coins.push(Coins { cost, count: length.units(place), ladder: at, stake })
  }

  coins
}

fn is_cheaper(a: Coins, b: Coins) -> Bool {
  if a.cost == b.cost { a.stake.goes_before(b.stake) } else { a.cost.is_below(b.cost) }
}

// Lists the levels from the smallest coins up.
fn levels(ladders: [Ladder], owed: Number) -> List<Level>? {
  proved require owed.exact() >= 0
  claim if result is some(all) { are_levels_of(all, ladders) and owing(all) == owed.exact() }

  steps = steps_by_place(ladders)
  finest = try steps.keys().min()
  coarsest = try steps.keys().max()
  if owed.truncated(finest) != owed { return none }

  var all = List<Level>(), bundles = List<Coins>(), left = owed.units(finest)
  for place in finest..coarsest {
    invariant all.size == place - finest and every at, level in all { level.place == finest + at }
    invariant are_levels_of(all, ladders)
    invariant left.value() >= 0 and owing(all) + left.value() * number.ten_to(place) == owed.exact()
    invariant every run in bundles { run.ladder is none and place > finest }

    coins = cheapest_first(replace(edit bundles, []), steps.get(place) else [])
    (tens, digit) = split_last_digit(left)
    bundles = try bundled(coins, digit)
    all.push(Level { place, coins, owed: Integer.from_int(digit) })
    proof number.next_place(place)
    left = tens
  }

  coins = cheapest_first(bundles, steps.get(coarsest) else [])
  all.push(Level { place: coarsest, coins, owed: left })
  all
}

fn cheapest_first(take bundles: List<Coins>, steps: [Coins]) -> List<Coins> {
  claim if bundles.is_empty() and has_no_bundle(steps) { has_no_bundle(result) }
  claim if every run in bundles { run.ladder is none } {
    every place: Int {
      every at: Size { rise(result, place, at) == rise(steps, place, at) }
    }
  }

  bundles.extend(steps)
  bundles.sort_with(is_cheaper)
  bundles
}

fn split_last_digit(count: Integer) -> (Integer, Int) {
  claim count.value() == 10 * result.0.value() + result.1 and 0 <= result.1 < 10

  division = count.div_rem_floor(Integer.from_int(10)) else panic("ten isn't zero")
  (division.quotient, division.remainder.to_int() else panic("a digit is small"))
}

fn fewer(a: Integer, b: Integer) -> Integer {
  if a.compare(b) <= 0 { a } else { b }
}

// Sets the cheapest `spent` coins aside, and bundles the rest. It's none if there aren't that many.
fn bundled(coins: [Coins], spent: Int) -> List<Coins>? {
  proved require spent >= 0
  claim if result is some(bundles) {
    every run in bundles { run.ladder is none }
  }

  var bundles = List<Coins>(), to_skip = spent, open_count = 0, open_cost = number.zero()
  var open_stake: Stake? = none
  for run in coins {
    var left = copy run.count
    to_skip -= take_up_to(edit left, to_skip)

    // A bundle that earlier coins began is filled first.
    if open_stake is some(begun) {
      added = take_up_to(edit left, 10 - open_count)
      open_count += added
      open_cost = open_cost.add(run.cost.times(added))
      stake = run.stake.bundled(added, begun)
      if open_count < 10 {
        open_stake = stake
        continue
      }

      bundles.push(bundle(open_cost, Integer.from_int(1), stake))
    }

    (tens, digit) = split_last_digit(left)
    if not tens.is_zero() {
      bundles.push(bundle(run.cost.shifted(1), tens, run.stake.bundled(10)))
    }

    open_count = digit
    open_cost = run.cost.times(digit)
    open_stake = if digit > 0 { run.stake.bundled(digit) } else { none }
  }

  if to_skip > 0 { none } else { bundles }
}

fn bundle(cost: Number, count: Integer, stake: Stake) -> Coins {
  proved require count.value() >= 0

  Coins { cost, count, ladder: none, stake }
}

fn take_up_to(edit count: Integer, most: Int) -> Int {
  claim result == min(old count.value(), most) and count.value() == old count.value() - result

  taken = fewer(count, Integer.from_int(most)).to_int() else panic("it's at most an Int")
  count = count.sub_int(taken)
  taken
}

// Spends the cheapest coins of each level, from the largest down. Each bundle that's spent adds ten
// to what's owed on the level below.
fn pay(all: [Level], ladders: [Ladder]) -> List<Number>? {
  spec start = ladders.sum(ladder => ladder.low.exact())
  proved require are_levels_of(all, ladders)
  claim if result is some(paid) { are_on(paid, ladders) }
  claim if result is some(paid) { paid.sum(value => value.exact()) == start + owing(all) }

  var values = ladders.map(ladder => ladder.low), bundles = Integer.from_int(0)
  for at, level in reverse all {
    invariant bundles.value() >= 0 and (0 < at < all.size or bundles.value() == 0)
    invariant values.sum(value => value.exact())
        + (if at < all.size { bundles.value() * number.ten_to(all[at].place) } else { 0 })
      == start + owing(all[at..])
    invariant are_on(values, ladders)
    invariant every i, ladder in ladders {
      values[i].exact() == ladder.low.exact() or (at < all.size and all[at].place <= ladder.place)
    }

    proof number.next_place(level.place)
    bundles = try spend(level, level.owed.add(bundles.mul_int(10)), edit values)
  }

  values
}

// Spends this many of a level's cheapest coins, and returns how many of those were bundles.
fn spend(level: Level, count: Integer, edit values: [Number]) -> Integer? {
  spec step = number.ten_to(level.place)
  proved require count.value() >= 0
  claim if result is some(bundles) {
    bundles.value() >= 0
      and (bundles.value() == 0 or not has_no_bundle(level.coins))
      and values.sum(value => value.exact()) + bundles.value() * step
        == (old values).sum(value => value.exact()) + count.value() * step
  }

  claim every at, value in values {
    0 <= value.exact() - (old values)[at].exact() <= rise(level.coins, level.place, at)
  }

  var owed = copy count, bundles = Integer.from_int(0)
  for done, run in level.coins {
    invariant values.sum(value => value.exact()) + bundles.value() * step + owed.value() * step
      == (old values).sum(value => value.exact()) + count.value() * step
    invariant every at, value in values {
      0 <= value.exact() - (old values)[at].exact() <= rise(level.coins[..done], level.place, at)
    }

    if owed.is_zero() { break }
    spent = fewer(owed, run.count)
    prove 0 <= spent.value() * step <= run.count.value() * step
    owed = owed.sub(spent)
    match run.ladder {
      some(at) => values[at] = values[at].add(number.from_units(spent, level.place))
      none => bundles = bundles.add(spent)
    }
  }

  if owed.is_zero() { bundles } else { none }
}
