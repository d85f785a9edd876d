import ./limits { Link }
import ./notation { Notation }
import ./samples { Narrow, Sample, exact, forms }

// A member that has no limits.
fn member(column: Column, given: Number) -> Member? {
  from column

  link = Link { column, given, written: try column.closest(given), is_settled: false }
  (low, high) = try limits.room([link], 0)
  Member { column, given, low, high }
}

fn settled(width: Int, patterns: Str, values: Str, total: Str) -> Text {
  column = Column(Notation { width, exponents: forms(patterns) })
  var members = List<Member>()
  for value in values.words() {
    given = exact(value)
    members.push(member(column, given) else panic("too large"))
  }

  "{settle(members, if total == "own" { none } else { exact(total) }) else return "none"}"
}

test settled {
  4, "", "0.333333 0.333333 0.333334", "1"              => "[0.333, 0.333, 0.334]"
  4, "", "95.123 4.877", "100"                          => "[95.1, 4.9]"
  4, "", "-1.26 0.634 0.626", "0"                       => "[-1.3, 0.674, 0.626]"
  5, "", "1 1e-17", "1"                                 => "[0.9999, 0.0001]"
  5, "+n", "0.60004 0.39996 1e-17", "1"                 => "[0.6, 0.3999, 0.0001]"
  4, "", "10.04 0.123 89.837", "100"                    => "[10.1, 0.1, 89.8]"
  2, "", "10.4 10.4 10.4", "own"                        => "[11, 10, 10]"
  4, "", "120.4 1.234", "own"                           => "[120, 1.24]"
  5, "", "912.34 0.01866", "own"                        => "[912.3, 0.0187]"
  2, "", "30 0.01 0.01 0.01 0.01 0.01 0.01 0.01", "own" => "[29, 0.5, 0.1, 0.1, 0.1, 0.1, 0.1, 0.1]"
  1, "", "0.5 0.5", "1"                                 => "none"
  3, "", "50.25 50.25", "100.5"                         => "none"
}

test "a member stays within its room" {
  column = Column(Notation { width: 2 })
  capped = Member { column, given: exact("10.4"), low: exact("1"), high: exact("10") }
  free = Member { column, given: exact("20.3"), low: exact("1"), high: exact("99") }
  expect settle([capped, free], none) == [exact("10"), exact("21")]
}

data Drawn { narrow: Narrow, allows_zero: Bool, sample: Sample }
type Group = List<Drawn> where 1 <= it.size <= 6

test "whatever is found can be spelled, keeps its signs and makes the total" (group: Group) {
  columns = group.map(drawn => Column(drawn.narrow.notation(), drawn.allows_zero))
  var members = List<Member>()
  for at, drawn in group {
    given = drawn.sample.value()

    // A layout with this field is refused.
    if columns[at].spell(number.zero()) is none { continue }
    members.push(member(columns[at], given) else continue)
  }

  if members.is_empty() { return }
  given_total = number.sum(members.map(each => each.given))
  coarsest = try members.filter_map(each => each.column.place_at(each.given)).max()
  declared: Number? = each(none, given_total.nearest(coarsest))
  values = settle(members, declared) else return

  for at, value in values {
    column = members[at].column
    expect column.spell(value) is not none
    expect value.sign() == members[at].given.sign() or (value.is_zero() and column.allows_zero)
  }

  total = number.sum(values)
  expect declared is none or declared == total
  expect total.distance(given_total).times(2).is_at_most(number.unit(coarsest))
}

type Weights = List<u16> where 1 <= it.size <= 12
type Roomy = Int where 3 <= it <= 8

test "shares of a whole are always settled" (weights: Weights, width: Roomy, has_exponent: Bool) {
  column = Column(Notation { width, exponents: forms(if has_exponent { "En +n" } else { "" }) })
  cubes = weights.map(weight => (Int(weight) + 1).pow(3))
  whole = exact("{cubes.sum()}")
  (total, scale) = each((exact("1"), 0), (exact("100"), 2))
  var members = List<Member>()
  for cube in cubes {
    given = exact("{cube}").divided(whole, 17).shifted(scale)
    members.push(try member(column, given))
  }

  expect number.sum(settle(members, total) else []) == total
}
