import ./samples { exact }

// Each member is a value and its place, and can be from one step to 100.
fn shared_out(members: [(Str, Int)], total: Str) -> Text {
  ladders = members.map(((given, place)) => {
    Ladder { given: exact(given), place, low: number.unit(place), high: exact("100") }
  })

  "{apportion(ladders, exact(total)) else return "none"}"
}

test "with steps of one size, the largest remainders round up" {
  expect shared_out([("33.333", -1), ("33.333", -1), ("33.333", -1)], "100") == "[33.4, 33.3, 33.3]"
  expect shared_out([("10.3", 0), ("20.4", 0), ("69.3", 0)], "100") == "[10, 21, 69]"
}

test "a member with fine steps makes up what a coarse one can't" {
  expect shared_out([("95.123", -1), ("4.877", -2)], "100") == "[95.1, 4.9]"
  expect shared_out([("95.123", -1), ("4.877", -30)], "100") == "[95.1, 4.9]"
}

test "the largest member pays for those that can't go lower" {
  expect shared_out([("0.1", 0), ("29.7", 0), ("0.1", 0), ("70", 0), ("0.1", 0)], "100")
    == "[1, 29, 1, 68, 1]"
}

test "a total may be out of reach" {
  expect shared_out([("1", 0), ("1", 0)], each("1", "2.5", "201")) == "none"
}

// All of these are in thousandths, so that a test can try every sum.
type Place = Int where 1 <= it <= 3
type Steps = Int where -12 <= it <= 12
type Offset = Int where -400 <= it <= 1400
data Drawn { place: Place, low: Steps, length: Steps, offset: Offset }
type Group = List<Drawn> where 1 <= it.size <= 5

fn thousandths(count: Int) -> Number { exact("{count}e-3") }

fn total_error(ladders: [Ladder], values: [Number]) -> Number {
  number.sum(List.filled_by(values.size, at => values[at].distance(ladders[at].given)))
}

// Returns the ladder's lowest value, its highest and its step.
fn Drawn.span(self) -> (Int, Int, Int) {
  step = 10.pow(@place)
  (@low * step, (@low + @length + 12) * step, step)
}

fn Drawn.ladder(self, given: Int) -> Ladder {
  (low, high, _) = @span()
  Ladder {
    given: thousandths(given),
    place: @place - 3,
    low: thousandths(low),
    high: thousandths(high),
  }
}

test "no values with that total have less error" (group: Group, picks: [u16; 4]) {
  var ladders = List<Ladder>(), least = Map.of_pairs([(0, 0)])
  for drawn in group {
    (low, high, step) = drawn.span()
    given = low + (high - low) * drawn.offset / 1000 + drawn.offset % 7
    ladders.push(drawn.ladder(given))

    // For every sum that the members so far can make, this is their least error.
    var next = Map<Int, Int>()
    for sum, error in least {
      for value in low..=high by step {
        edit best = next.get_or_insert(sum + value, Int.max_value())
        best = min(best, error + (value - given).abs())
      }
    }

    least = next
  }

  sums = least.keys()
  for pick in picks {
    for miss in [0, 10, -100, 5] {
      total = sums[Int(pick) % sums.size] + miss
      nearest = nearest_total(ladders, thousandths(total))
      expect nearest
        == thousandths(try sums.min_by(sum => ((sum - total).abs(), -sum * (2 * total + 1).sign())))

      tolerance = Int(pick) % 7 * 5
      near = sums.filter(sum => (sum - total).abs() <= tolerance).filter_map(sum => least.get(sum))
      within = apportion_within(ladders, thousandths(total), thousandths(tolerance))
      expect within.map(found => total_error(ladders, found)) == near.min().map(thousandths)

      values = apportion(ladders, thousandths(total)) else {
        expect not least.has(total)
        continue
      }

      expect number.sum(values) == thousandths(total)
      expect total_error(ladders, values) == thousandths(least.get(total) else -1)
      for at, ladder in ladders {
        expect values[at].truncated(ladder.place).clamp(ladder.low, ladder.high) == values[at]
      }
    }
  }
}

test "of the values with the least error, the smallest member gets the best, and so on up" (
  group: Group,
  picks: [u16; 4],
) {
  // Each is on a step or halfway to the next, so there are many ties.
  givens = group.map(drawn => {
    (low, high, step) = drawn.span()
    (low + (high - low) * drawn.offset / 1000).round_up(step / 2)
  })

  // For every sum, this is its least error. Then come each member's error and value, from the
  // smallest member. A value that's further from zero is the better of two that are as close.
  order = List.filled_by(group.size, at => at).sorted_by(at => (givens[at].abs(), -at))
  var best = Map<Int, (Int, List<(Int, Int, Int)>)>()
  best[0] = (0, [])
  for at in order {
    (low, high, step) = group[at].span()
    var next = Map<Int, (Int, List<(Int, Int, Int)>)>()
    for sum, (total, choices) in best {
      for value in low..=high by step {
        error = (value - givens[at]).abs()
        rival =
          (total + error, choices + [(error, if givens[at] < 0 { value } else { -value }, value)])
        if next.get(sum + value) is some(known) and known < rival { continue }
        next[sum + value] = rival
      }
    }

    best = next
  }

  ladders = List.filled_by(group.size, at => group[at].ladder(givens[at]))
  for pick in picks {
    total = best.keys()[Int(pick) % best.size]
    values = apportion(ladders, thousandths(total)) else panic("it's one of the sums")
    expect order.map(at => values[at])
      == (try best.get(total)).1.map(choice => thousandths(choice.2))
  }
}
