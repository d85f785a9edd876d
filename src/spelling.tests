import ./samples { Narrow, Sample, every_value, exact, forms }

fn spelled(width: Int, implied: Int, patterns: Str, value: Str) -> Text {
  field = Notation { width, implied, exponents: forms(patterns) }
  Speller(field, width).spell(exact(value)) else "none"
}

test spelled {
  5, 0, "", "0"            => "0."
  1, 0, "", "0"            => "0"
  5, 0, "", "0.5"          => "0.5"
  5, 0, "", "0.1234"       => ".1234"
  5, 0, "", "0.12345"      => "none"
  5, 5, "", "0.12345"      => "12345"
  5, 5, "", "0.00005"      => "5"
  5, 2, "", "1234"         => "1234."
  5, 2, "", "12345"        => "none"
  6, 0, "En", "1.5e-7"     => "1.5E-7"
  5, 0, "En", "1.5e-7"     => "15E-8"
  5, 2, "En", "1.5e-7"     => "15E-6"
  6, 5, "En", "1e-12"      => "1E-7"
  6, 0, "En", "1e-12"      => "1.E-12"
  5, 0, "En +n", "1.25e-7" => "125-9"
  5, 0, "+n", "1.2e-10"    => ".12-9"
  8, 0, "D+nn", "1.25e9"   => "1.25D+09"
}

test "the leading zero and the point are written where they're required" {
  field = Notation { width: 6, point: :required, needs_leading_zero: true, exponents: forms("+n") }
  expect Speller(field, 6).spell(exact("0.12345")) is none
  expect Speller(field, 6).spell(exact("1.2e-10")) == "0.12-9"
  expect Speller(field, 6).spell(exact("123000")) == "1.23+5"
}

test "the search agrees with a list of every spelling" (narrow: Narrow, samples: List<Sample>) {
  set_time_limit(120s)
  field = narrow.notation()
  speller = Speller(field, field.width)
  values = every_value(field).filter(value => value.sign() > 0)
  expect speller.smallest() == values.first()

  // Gaps and carries are at the powers of ten, so those are always tried.
  var sizes = samples.map(sample => sample.value().abs())
  for place in -14..13 { sizes.extend([exact("1e{place}"), exact("9.9996e{place}")]) }

  for size in sizes {
    below = values.partition_point(value => value.is_at_most(size))
    expect speller.at_most(size) == if below == 0 { number.zero() } else { values[below - 1] }
    above = values.get(values.partition_point(value => value.is_below(size)))
    expect speller.at_least(size) == above
    expect (speller.spell(size) is not none) == (above == size)
  }

  for value in values { expect field.read(speller.spell(value) else "none") == value }
}
