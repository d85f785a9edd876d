// Picks a value for each member of a group, so that they make a total with the least total error.
//
// If all members move in steps of one size, this is the largest remainder method. But 95.1 moves in
// tenths where 4.88 moves in hundredths, so it uses package-merge, which solves the coin
// collector's problem. Every member starts at its lowest value, and each step up is a coin whose
// cost is the change in that member's error. Only the smallest coins can pay the last digit of
// what's owed, so the cheapest of them do. The others are only of use in tens, so they're bundled,
// cheapest first, and compete with the coins of the next size. A member's steps never get cheaper
// as it goes up, so the cheapest coins are always ones that it can really take.
import big { Integer }
import ./number { Number }

// A member can have any multiple of 10^place from `low` to `high`, which are such multiples too.
pub data Ladder { given: Number, place: Int, low: Number, high: Number }

// Keeps just the values on either side of the given one, or the end that's nearest to it.
pub fn Ladder.next_steps(self) -> Ladder {
  Ladder {
    ..self,
    low: @given.floor(@place).clamp(@low, @high),
    high: @given.ceiling(@place).clamp(@low, @high),
  }
}

// Some coins of one size and cost. They're the steps of the ladder at this index, or else bundles
// of ten smaller coins. `weight` is the size of that ladder's member.
data Coins { cost: Number, count: Integer, ladder: Size?, weight: Number }

// The coins of one size, cheapest first, and how many are owed apart from those in bundles.
data Level { place: Int, coins: List<Coins>, owed: Integer }

// Returns none if no values make the total.
pub fn apportion(ladders: [Ladder], total: Number) -> List<Number>? {
  require ladders.size > 0

  var steps = Map<Int, List<Coins>>()
  for at, ladder in ladders {
    steps.get_or_insert(ladder.place, []).append(steps_up(ladder, at))
  }

  lows = ladders.map(ladder => ladder.low)
  owed = total.sub(number.sum(lows))
  if owed.sign() < 0 { return none }
  pay(try levels(steps, owed), lows)
}

// Returns the total nearest to `wanted` that the ladders can make. A tie goes away from zero.
pub fn nearest_total(ladders: [Ladder], wanted: Number) -> Number {
  lowest = number.sum(ladders.map(ladder => ladder.low))
  highest = number.sum(ladders.map(ladder => ladder.high))
  target = wanted.clamp(lowest, highest)
  short = shortfall(ladders, target.sub(lowest))
  over = shortfall(ladders, highest.sub(target))
  if short.is_below(over) or (short == over and target.sign() < 0) {
    target.sub(short)
  } else {
    target.add(over)
  }
}

// How much of a distance is left after as many steps as fit in it. Each size of step divides the
// larger ones, so it's best to take the largest first.
fn shortfall(ladders: [Ladder], distance: Number) -> Number {
  var left = copy distance
  for ladder in ladders.sorted_by(each => -each.place) {
    left = left.sub(left.truncated(ladder.place).clamp(number.zero(), ladder.high.sub(ladder.low)))
  }

  left
}

// A step toward the given value lowers the error by its whole size, and one away from it raises it
// by as much. The step that crosses the value is in between.
fn steps_up(ladder: Ladder, at: Size) -> List<Coins> {
  Ladder { given, place, low, high } = ladder
  Ladder { low: below, high: above, .. } = ladder.next_steps()
  stretches = [
    (number.unit(place).neg(), below.sub(low)),
    (above.distance(given).sub(below.distance(given)), above.sub(below)),
    (number.unit(place), high.sub(above)),
  ]

  stretches.filter(((_, length)) => not length.is_zero()).map(((cost, length)) => Coins {
    cost,
    count: length.units(place),
    ladder: at,
    weight: given.abs(),
  })
}

// Where it costs the same, the largest member is the one that's left farthest from its value, since
// that's the smallest relative loss.
fn is_cheaper(a: Coins, b: Coins) -> Bool {
  if a.cost != b.cost { return a.cost.is_below(b.cost) }
  if a.cost.sign() < 0 { a.weight.is_below(b.weight) } else { b.weight.is_below(a.weight) }
}

// Lists the levels from the smallest coins up.
fn levels(steps: Map<Int, List<Coins>>, owed: Number) -> List<Level>? {
  finest = try steps.keys().min()
  coarsest = try steps.keys().max()
  if owed.truncated(finest) != owed { return none }

  var all = List<Level>(), bundles = List<Coins>(), left = owed.units(finest)
  for place in finest..=coarsest {
    var coins = replace(edit bundles, [])
    if steps.get(place) is some(own) { coins.extend(own) }
    coins.sort_with(is_cheaper)
    if place == coarsest {
      all.push(Level { place, coins, owed: left })
    } else {
      (tens, digit) = split_last_digit(left)
      bundles = try bundled(coins, digit)
      all.push(Level { place, coins, owed: Integer.from_int(digit) })
      left = tens
    }
  }

  all
}

fn split_last_digit(count: Integer) -> (Integer, Int) {
  division = count.div_rem_floor(Integer.from_int(10)) else panic("ten isn't zero")
  (division.quotient, division.remainder.to_int() else panic("a digit is small"))
}

fn fewer(a: Integer, b: Integer) -> Integer {
  if a.compare(b) <= 0 { a } else { b }
}

// Sets the cheapest `spent` coins aside, and bundles the rest. It's none if there aren't that many.
fn bundled(coins: [Coins], spent: Int) -> List<Coins>? {
  var bundles = List<Coins>(), to_skip = spent, open_count = 0, open_cost = number.zero()
  for run in coins {
    var left = copy run.count
    to_skip -= take_up_to(edit left, to_skip)

    // A bundle that earlier coins began is filled first.
    if open_count > 0 {
      added = take_up_to(edit left, 10 - open_count)
      open_count += added
      open_cost = open_cost.add(run.cost.times(added))
      if open_count < 10 { continue }
      bundles.push(bundle(open_cost, Integer.from_int(1)))
    }

    (tens, digit) = split_last_digit(left)
    if not tens.is_zero() { bundles.push(bundle(run.cost.shifted(1), tens)) }
    open_count = digit
    open_cost = run.cost.times(digit)
  }

  if to_skip > 0 { none } else { bundles }
}

fn bundle(cost: Number, count: Integer) -> Coins {
  Coins { cost, count, ladder: none, weight: number.zero() }
}

fn take_up_to(edit count: Integer, most: Int) -> Int {
  taken = fewer(count, Integer.from_int(most)).to_int() else panic("it's at most an Int")
  count = count.sub_int(taken)
  taken
}

// Spends the cheapest coins of each level, from the largest down. Each bundle that's spent adds ten
// to what's owed on the level below.
fn pay(all: [Level], take values: List<Number>) -> List<Number>? {
  var bundles = Integer.from_int(0)
  for level in reverse all {
    var owed = level.owed.add(bundles.mul_int(10))
    bundles = Integer.from_int(0)
    for run in level.coins {
      if owed.is_zero() { break }
      spent = fewer(owed, run.count)
      owed = owed.sub(spent)
      match run.ladder {
        some(at) => values[at] = values[at].add(number.from_units(spent, level.place))
        none => bundles = bundles.add(spent)
      }
    }

    if not owed.is_zero() { return none }
  }

  values
}
