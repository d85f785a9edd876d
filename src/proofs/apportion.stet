// The terms that the proof of `apportion` uses for its coins and levels.
part of apportion

spec fn has_no_bundle(coins: [Coins]) -> Bool {
  every run in coins { run.ladder is not none }
}

// How far these coins of one size could raise the ladder at this index.
spec fn rise(coins: [Coins], place: Int, at: Int) -> Int {
  coins.sum(run => if run.ladder is some(own) and own == at {
    run.count.value() * number.ten_to(place)
  } else {
    0
  })
}

// How far the ladder may be raised in steps of this size.
spec fn headroom(ladder: Ladder, place: Int) -> Int {
  if ladder.place == place { ladder.high.exact() - ladder.low.exact() } else { 0 }
}

// Spending all of these coins would take no ladder past its top.
spec fn stay_on(coins: [Coins], place: Int, ladders: [Ladder]) -> Bool {
  every at, ladder in ladders { rise(coins, place, at) <= headroom(ladder, place) }
}

// Each level's coins are ten times the size of the one's before, and the first has no bundles.
spec fn are_levels_of(all: [Level], ladders: [Ladder]) -> Bool {
  every at, level in all {
    level.place == all[0].place + at
      and (at > 0 or has_no_bundle(level.coins))
      and stay_on(level.coins, level.place, ladders)
  }
}

spec fn owing(all: [Level]) -> Int {
  all.sum(level => level.owed.value() * number.ten_to(level.place))
}
