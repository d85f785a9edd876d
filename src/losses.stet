// Compares the deck, as it was read back, with the model, and ranks what each record lost.
import ./audit { Line }
import ./choices { Column }
import ./layout { Kind, Layout }
import ./model { Record }
import ./number { Number }

// Why a value changed. A warning is a change in what the value means, and not just in its digits.
pub table Cause    | note: Str                           | is_warning: Bool {
  rounded          | ""                                  | false
  moved_for_limits | "moved to keep its limits in order" | false
  moved_for_sum    | "moved to keep its group's total"   | false
  kept_nonzero     | "raised so as not to be zero"       | true
  became_zero      | "became zero"                       | true
  clamped          | "clamped"                           | true
}

// `field` is an index in the record's kind. `error` is `found` less `given`, and `relative` is its
// size as a fraction of `given`.
pub data Loss {
  field: Size,
  given: Number,
  found: Number,
  error: Number,
  relative: Number,
  cause: Cause,
}

// A value that's off by more than its own size has lost its meaning, whatever the cause.
pub fn Loss.is_warning(self) -> Bool { @cause.is_warning or @given.abs().is_below(@error.abs()) }

// The losses of the record at this index, with the worst first.
pub data Lossy { record: Size, losses: List<Loss> } where losses.size > 0

// Losses that agree to this many digits are ranked in the deck's order.
const ranking_digits = 12

// Lists each record that lost anything, in order of its worst relative error.
pub fn rank(plan: Layout, given: [Record], lines: [Line]) -> List<Lossy> {
  var ranked = List<Lossy>()
  for at, record in given {
    losses = of_record(plan.kinds[record.kind], record, lines[at])
    if losses.size > 0 { ranked.push(Lossy { record: at, losses }) }
  }

  ranked.sort_with((a, b) => is_worse(a.losses[0], b.losses[0]))
  ranked
}

fn is_worse(a: Loss, b: Loss) -> Bool { b.relative.is_below(a.relative) }

fn of_record(kind: Kind, record: Record, line: Line) -> List<Loss> {
  var losses = List<Loss>()
  for at, field in kind.fields {
    :number(column) = field.content else continue
    given = record.cells[at].number()
    found = line.cells[at].number()
    if found == given { continue }
    error = found.sub(given)
    relative = error.divided(given, ranking_digits).abs()
    losses.push(Loss {
      field: at,
      given,
      found,
      error,
      relative,
      cause: cause(kind, at, column, given, found),
    })
  }

  losses.sort_with(is_worse)
  losses
}

fn cause(kind: Kind, field: Size, column: Column, given: Number, found: Number) -> Cause {
  if found.is_zero() { return :became_zero }
  if column.is_too_large(given) { return :clamped }
  is_in_sum = kind.sum_of(field) is not none
  if (is_in_sum or kind.chain_of(field) is not none) and column.closest(given) != found {
    return if is_in_sum { :moved_for_sum } else { :moved_for_limits }
  }

  is_zero_closer = given.add(given).abs().is_below(found.abs())
  if is_zero_closer { :kept_nonzero } else { :rounded }
}
