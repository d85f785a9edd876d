import ./choices { Rounding }
import ./notation { Notation }
import ./samples { Narrow, every_value, exact }

pub fn link(column: Column, given: Number, is_settled: Bool = false) -> Link? {
  from column

  Link { cell: (0, 0), column, given, written: try column.rounded(given), is_settled }
}

// Each limit is a width and a value.
fn arranged(chain: [(Int, Str)]) -> Text {
  columns = chain.map(((width, _)) => Column(Notation { width }))
  links =
    List.filled_by(chain.size, at => link(columns[at], exact(chain[at].1)) else panic("too large"))
  "{arrange(links) else return "none"}"
}

test "the limit that loses least gives way" {
  expect arranged([(5, "1.046"), (4, "1.0461")]) == "[1.046, 1.05]"
  expect arranged([(5, "1.044"), (4, "1.0441")]) == "[1.044, 1.05]"
  expect arranged([(5, "1.042"), (4, "1.0421")]) == "[1.04, 1.04]"
  expect arranged([(3, "1.06"), (5, "1.07")]) == "[1, 1.07]"
  expect arranged([(3, "1.09"), (5, "1.095")]) == "[1.1, 1.1]"
  expect arranged([(4, "-1.04"), (6, "-1.035")]) == "[-1.1, -1.035]"
}

test "a limit that can't be zero pushes the rest of its chain" {
  expect arranged([(1, "0.001"), (4, "0.002"), (4, "0.003")]) == "[1, 1, 1]"
  expect arranged([(4, "-0.03"), (2, "-0.02"), (4, "0")]) == "[-1, -1, 0]"
}

test "there may be no arrangement" {
  units = Column(Notation { width: 1 })
  fractions = Column(Notation { width: 2, implied: 2, point: :never_written })
  expect arrange([try link(units, exact("0.1")), try link(fractions, exact("0.2"))]) is none
}

// Values that are close together cross most often.
type Gap = Int where 0 <= it <= 60
type Start = Int where -1100 <= it <= 1100
data Drawn { narrow: Narrow, allows_zero: Bool, gap: Gap, is_settled: Bool }
type Chain = List<Drawn> where 2 <= it.size <= 4

test "no values in order have less error" (chain: Chain, start: Start, place: samples.FewPlaces) {
  set_time_limit(120s)
  expect_best(chain, [:closest; 4], start, place)
}

test "no values in order have fewer on the wrong side, or as few and less error" (
  chain: Chain,
  roundings: [Rounding; 4],
  start: Start,
  place: samples.FewPlaces,
) {
  set_time_limit(120s)
  expect_best(chain, roundings, start, place)
}

// The wrong side counts for more than any error in these fields can.
fn cost(each: Link, value: Number) -> Number {
  error = value.sub(each.given)
  if (each.column.rounding, error.sign()) is (:up, -1) | (:down, 1) {
    error.abs().add(exact("1e20"))
  } else {
    error.abs()
  }
}

fn expect_best(chain: Chain, roundings: [Rounding; 4], start: Start, place: samples.FewPlaces) {
  columns = List.filled_by(chain.size, at => {
    field = Notation { ..chain[at].narrow.notation(), width: min(chain[at].narrow.width, 3) }
    Column(field, chain[at].allows_zero, allows_clamp: true, rounding: roundings[at])
  })

  var links = List<Link>(), count = start
  for at, drawn in chain {
    count += drawn.gap
    given = exact("{count}e-{place}")
    if columns[at].spell(number.zero()) is none { return }  // A layout with this field is refused.
    links.push(link(columns[at], given, drawn.is_settled) else return)
  }

  // For every value that a link can have, this is the least cost of the chain up to there.
  var reached: List<(Number, Number)> = [(exact("-1e99"), number.zero())]
  for each in links {
    var next = List<(Number, Number)>(), passed = 0, least: Number? = none
    for value in every_value(each.column.notation) {
      while passed < reached.size and reached[passed].0.is_at_most(value) {
        if least is none or (least is some(error) and reached[passed].1.is_below(error)) {
          least = reached[passed].1
        }

        passed += 1
      }

      if is_allowed(each, value) and least is some(error) {
        next.push((value, error.add(cost(each, value))))
      }
    }

    reached = next
  }

  values = arrange(links) else {
    expect reached.is_empty()
    return
  }

  var total = number.zero()
  for at, value in values {
    expect is_allowed(links[at], value) and links[at].column.spell(value) is not none
    expect at == 0 or values[at - 1].is_at_most(value)
    total = total.add(cost(links[at], value))
  }

  expect reached.all(((_, error)) => total.is_at_most(error))
}

fn is_allowed(each: Link, value: Number) -> Bool {
  if each.is_settled { return value == each.written }
  if value.is_zero() and each.column.allows_zero { return true }
  value.sign() == each.given.sign()
}
