import ./samples { Narrow, Sample, every_value, exact, forms }

fn fitted(column: Column, given: Str) -> Text {
  column.spell(column.closest(exact(given)) else return "refused") else panic("no spelling")
}

fn plain(width: Int, implied: Int, patterns: Str, given: Str) -> Text {
  fitted(Column(Notation { width, implied, exponents: forms(patterns) }), given)
}

test plain {
  5, 0, "", "3.14159"            => "3.142"
  5, 0, "", "-3.14159"           => "-3.14"
  5, 4, "", "3.14159"            => "31416"
  5, 2, "", "314.159"            => "31416"
  5, 2, "", "3141.59"            => "3142."
  5, 0, "", "99.9996"            => " 100."
  5, 0, "", "1.0005"             => "1.001"
  5, 0, "", "-1.005"             => "-1.01"
  5, 0, "", "-0"                 => "   0."
  5, 0, "", "0.00000012345"      => ".0001"
  5, 0, "", "-0.00000012345"     => "-.001"
  5, 0, "En", "0.00000012345"    => "12E-8"
  5, 0, "En +n", "0.00000012345" => "123-9"
  5, 0, "", "99999.7"            => "99999"
  5, 0, "", "100000"             => "refused"
  5, 0, "En", "123456"           => "123E3"
  1, 0, "", "-1"                 => "refused"
}

test "zero and clamping are only used where they're allowed" {
  column = Column(Notation { width: 4 }, allows_zero: true, allows_clamp: true)
  expect fitted(column, "-0.004") == "  0."
  expect fitted(column, "-0.006") == "-.01"
  expect fitted(column, "1e10") == "9999"
  expect fitted(column, "-1e10") == "-999"
}

test "a wide field keeps more digits than a double has" {
  expect plain(30, 0, "", "0.1000000000000000055511151231257827")
    == ".10000000000000000555111512313"
}

test "no legal spelling is closer" (narrow: Narrow, allows_zero: Bool, samples: List<Sample>) {
  set_time_limit(120s)
  column = Column(narrow.notation(), allows_zero, allows_clamp: true)
  values = every_value(column.notation)
  if values.is_empty() { return }  // A layout with such a field is refused.

  for at, sample in samples.first_items(8) {
    given = sample.value()
    allowed =
      values.filter(value => value.sign() == given.sign() or (allows_zero and value.is_zero()))
    bound = samples[(at + 1) % samples.size].value()
    expect column.at_most(given, bound) == allowed.last_where(value => value.is_at_most(bound))
    expect column.at_least(given, bound) == allowed.first_where(value => bound.is_at_most(value))

    written = column.closest(given) else {
      expect allowed.is_empty()
      continue
    }

    expect column.notation.read(column.spell(written) else "none") == written
    error = written.distance(given)
    expect allowed.has(written) and allowed.all(value => error.is_at_most(value.distance(given)))
  }
}

fn four_columns(rounding: Rounding, given: Str) -> Text {
  column = Column(Notation { width: 4 }, rounding: rounding)
  "{column.rounded(exact(given)) else return "refused"}"
}

test four_columns {
  :down, "133.92" => "133"
  :down, "-12.3"  => "-13"
  :up, "-12.7"    => "-12"
  :up, "999.2"    => "1000"
  :up, "1.25"     => "1.25"
  :down, "0"      => "0"
  :up, "9999.4"   => "9999"
  :down, "-999.4" => "-999"
  :down, "0.0004" => "0.001"
  :up, "-0.004"   => "-0.01"
  :down, "10000"  => "refused"
  :up, "-1000"    => "refused"
}

test "no legal spelling is closer on the side that's asked for" (
  narrow: Narrow,
  allows_zero: Bool,
  allows_clamp: Bool,
  samples: List<Sample>,
) {
  set_time_limit(120s)
  plain = Column(narrow.notation(), allows_zero, allows_clamp)
  up = Column(plain.notation, allows_zero, allows_clamp, :up)
  down = Column(plain.notation, allows_zero, allows_clamp, :down)
  values = every_value(plain.notation)
  if values.is_empty() { return }  // A layout with such a field is refused.

  for sample in samples.first_items(8) {
    given = sample.value()
    closest = plain.closest(given)
    expect plain.rounded(given) == closest
    if plain.is_too_large(given) {
      expect up.rounded(given) == closest and down.rounded(given) == closest
      continue
    }

    allowed =
      values.filter(value => value.sign() == given.sign() or (allows_zero and value.is_zero()))
    expect up.rounded(given) == (allowed.first_where(value => given.is_at_most(value)) else closest)
    expect down.rounded(given)
      == (allowed.last_where(value => value.is_at_most(given)) else closest)
  }
}
