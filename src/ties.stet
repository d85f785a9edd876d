// Who moves, when a group's total can be made in several ways that cost the same. The smallest
// member has its way, then the next smallest, and so on. That leaves the difference to the largest,
// and of two that are equal, to the first.
//
// No one search sees every way, so the rule is applied wherever a choice is made:
// - On one set of ladders, `apportion` orders the steps that cost the same by their Stake.
// - Between the answers from several sets of ladders, `Goal.best_of` asks `prefers`.
// - A declared total's `hand_up` then goes through `smallest_first`, for the ties that no ladder
//   has, which are across a power of ten.
// - An undeclared total's `one_by_one` has no ladders, and moves members in the opposite order.
// - An undeclared total's `put_back` undoes needless moves. `moves_worst_first` goes by relative
//   cost, which already spares the smaller member, so it only has to leave a tie to the first.
import ./number { Number }

// Lists the members' indexes by their given values. Of two of one size, the later is the smaller.
pub fn smallest_first(givens: [Number]) -> List<Size> {
  sizes = givens.map(given => given.abs())
  var order: List<Size> = List.filled_by(sizes.size, at => sizes.size - 1 - at)
  order.sort_with((a, b) => sizes[a].is_below(sizes[b]))
  order
}

// Whether the smallest member that two answers differ on is better off with `values`.
pub fn prefers(givens: [Number], values: [Number], others: [Number]) -> Bool {
  at = smallest_first(givens).first_where(each => values[each] != others[each]) else return false
  values[at].distance(givens[at]).is_below(others[at].distance(givens[at]))
}

// How a step up changes the error of the smallest member that it moves. `rank` is that member's
// place in `smallest_first`.
pub data Stake { rank: Size, is_minus: Bool, change: Number }

// Whether this step is taken before another that costs the same.
pub fn Stake.goes_before(self, other: Stake) -> Bool {
  if @rank < other.rank { return @is_gain() }
  other.rank < @rank and not other.is_gain()
}

// Of two values that are as close, a member prefers the one that's away from zero.
fn Stake.is_gain(self) -> Bool {
  if @change.is_zero() { not @is_minus } else { @change.sign() < 0 }
}

// The stake of this many such steps, together with any others.
pub fn Stake.bundled(self, count: Int, others: Stake? = none) -> Stake {
  if others is some(other) and other.rank < @rank { return other }
  change = @change.times(count)
  Stake {
    ..self,
    change: if others is some(other) and other.rank == @rank {
      change.add(other.change)
    } else {
      change
    },
  }
}
