// Compares the deck, as it was read back, with the model, and ranks what each record lost.
import ./audit { Line }
import ./chains
import ./choices { Column }
import ./layout { Kind, Layout }
import ./model { Record }
import ./number { Number }
import ./rules

// Why a value changed. A warning is a change in what the value means, and not just in its digits.
pub table Cause    | note: Str                           | is_warning: Bool {
  rounded          | ""                                  | false
  rounded_up       | "rounded up"                        | false
  rounded_down     | "rounded down"                      | false
  not_rounded_up   | "couldn't be rounded up"            | true
  not_rounded_down | "couldn't be rounded down"          | true
  moved_for_limits | "moved to keep its limits in order" | false
  moved_for_sum    | "moved to keep its group's total"   | false
  kept_nonzero     | "raised so as not to be zero"       | true
  became_zero      | "became zero"                       | true
  clamped          | "clamped"                           | true
}

// `field` is an index in the record's kind. `error` is `found` less `given`, and `relative` is its
// size as a fraction of `given`.
pub data Loss {
  field: Size,
  given: Number,
  found: Number,
  error: Number,
  relative: Number,
  cause: Cause,
}

// A value that's off by more than its own size has lost its meaning, whatever the cause.
pub fn Loss.is_warning(self) -> Bool { @cause.is_warning or @given.abs().is_below(@error.abs()) }

// The losses of the record at this index, with the worst first.
pub data Lossy { record: Size, losses: List<Loss> } where losses.size > 0

// Losses that agree to this many digits are ranked in the deck's order.
const ranking_digits = 12

// The loss has the value that the model gave, the one that was read back, and their difference. If
// it's on the wrong side, its cause is one that's warned of.
pub spec fn Loss.is_true_of(self, kind: Kind, record: Record, line: Line) -> Bool {
  @given.exact() == rules.amount(record.cells, @field)
    and @found.exact() == rules.amount(line.cells, @field)
    and @error.exact() == @found.exact() - @given.exact()
    and @error.exact() != 0
    and (@cause is :became_zero) == (@found.exact() == 0)
    and (@cause.is_warning
      or not rules.is_on_wrong_side(kind, @field, @given.exact(), @found.exact()))
}

// Each of the losses is true, and no `number` that changed is left out.
pub spec fn are_all_of(losses: [Loss], kind: Kind, record: Record, line: Line) -> Bool {
  (every loss in losses { loss.is_true_of(kind, record, line) })
    and every at, field in kind.fields {
      if field.content is :number(_)
          and rules.amount(record.cells, at) != rules.amount(line.cells, at) {
        any loss in losses { loss.field == at }
      }
    }
}

// Each record is listed with all of its losses, unless it has none.
pub spec fn is_ranking(ranked: [Lossy], plan: Layout, given: [Record], lines: [Line]) -> Bool {
  (every lossy in ranked {
    are_of_record(lossy.losses, lossy.record, plan, given, lines)
  })
    and every at in 0..given.size {
      are_of_record([], at, plan, given, lines) or any lossy in ranked { lossy.record == at }
    }
}

pub spec fn are_of_record(
  losses: [Loss],
  at: Int,
  plan: Layout,
  given: [Record],
  lines: [Line],
) -> Bool {
  opaque

  given.get(at) is some(record)
    and lines.get(at) is some(line)
    and plan.kinds.get(record.kind) is some(kind)
    and are_all_of(losses, kind, record, line)
}

// Lists each record that lost anything, in order of its worst relative error.
pub fn rank(plan: Layout, given: [Record], lines: [Line]) -> List<Lossy> {
  claim is_ranking(result, plan, given, lines)

  var ranked = List<Lossy>()
  for at, record in given {
    invariant every lossy in ranked {
      are_of_record(lossy.losses, lossy.record, plan, given, lines)
    }

    invariant every i in 0..at {
      are_of_record([], i, plan, given, lines) or any lossy in ranked { lossy.record == i }
    }

    losses = of_record(plan.kinds[record.kind], record, lines[at])
    if losses.size > 0 { ranked.push(Lossy { record: at, losses }) }
  }

  ranked.sort_with((a, b) => is_worse(a.losses[0], b.losses[0]))
  ranked
}

fn is_worse(a: Loss, b: Loss) -> Bool { b.relative.is_below(a.relative) }

fn of_record(kind: Kind, record: Record, line: Line) -> List<Loss> {
  claim are_all_of(result, kind, record, line)

  var losses = List<Loss>()
  for at, field in kind.fields {
    invariant every loss in losses { loss.is_true_of(kind, record, line) }

    // No number that has changed so far is left out.
    invariant every i in 0..at {
      if kind.fields[i].content is :number(_)
          and rules.amount(record.cells, i) != rules.amount(line.cells, i) {
        any loss in losses { loss.field == i }
      }
    }

    :number(column) = field.content else continue
    given = record.cells[at].number()
    found = line.cells[at].number()
    proof number.equal_by_value(found, given)
    if found == given { continue }
    error = found.sub(given)
    relative = error.divided(given, ranking_digits).abs()
    losses.push(Loss {
      field: at,
      given,
      found,
      error,
      relative,
      cause: cause(kind, at, column, record, found, line),
    })
  }

  losses.sort_with(is_worse)
  losses
}

fn cause(
  kind: Kind,
  field: Size,
  column: Column,
  record: Record,
  found: Number,
  line: Line,
) -> Cause {
  claim (result is :became_zero) == found.is_zero()
  claim result.is_warning or not column.rounding.is_broken_by(record.cells[field].number(), found)

  if found.is_zero() { return :became_zero }
  given = record.cells[field].number()
  if column.is_too_large(given) or chains.clamp_followed(kind, field, record.cells) is not none {
    return :clamped
  }

  if column.rounding.is_broken_by(given, found) {
    return if column.rounding is :up { :not_rounded_up } else { :not_rounded_down }
  }

  is_in_sum = kind.sum_of(field) is not none
  if (is_in_sum or kind.chain_of(field) is not none)
      and column.rounded(given) is some(rounded)
      and rounded != found {
    is_for_sum = is_in_sum and found != needed_by_limits(kind, field, column, given, rounded, line)
    return if is_for_sum { :moved_for_sum } else { :moved_for_limits }
  }

  if column.rounding is not :closest and column.closest(given) != found {
    return if column.rounding is :up { :rounded_up } else { :rounded_down }
  }

  is_zero_closer = given.add(given).abs().is_below(found.abs())
  if is_zero_closer { :kept_nonzero } else { :rounded }
}

// Returns the field's rounded value, or if that would cross one of the line's limits, the nearest
// that wouldn't.
fn needed_by_limits(
  kind: Kind,
  field: Size,
  column: Column,
  given: Number,
  rounded: Number,
  line: Line,
) -> Number? {
  chain = kind.chain_of(field) else return rounded
  var cells = copy line.cells
  cells[field] = :value(rounded)
  (lower, upper) = chains.crossing(chain, cells) else return rounded
  if field == upper {
    column.at_least(given, cells[lower].number())
  } else {
    column.at_most(given, cells[upper].number())
  }
}
