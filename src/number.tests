fn shown(text: Str) -> Text { "{parse(text)}" }

test shown {
  "0"                              => "0"
  "-0.00e5"                        => "0"
  "+012.500"                       => "12.5"
  "-.05"                           => "-0.05"
  "1200."                          => "1200"
  "1.25E-07"                       => "1.25e-7"
  "12e+20"                         => "1.2e21"
  "9.9e999"                        => "9.9e999"
  "0.1000000000000000055511151231" => "0.1000000000000000055511151231"
}

test "text that isn't a finite number is refused" {
  text = each("", ".", "-", "e5", "1e", "1e+", "1.2.3", "+-1", "1,5", "1 2", "NaN", "Inf", "1e1.5")
  expect parse(text) fails :not_a_number
}

test "an exponent too large to work with is refused" {
  text = each("1e1000", "10e999", "0.1e-999", "1e99999999999999999999", "1e-9223372036854775808")
  expect parse(text) fails :out_of_range
}

fn thousandths(count: Int) -> Number { from_units(big.Integer.from_int(count), -3) }

test "arithmetic and order agree with whole numbers of thousandths" (a: i32, b: i32) {
  x = thousandths(a)
  y = thousandths(b)
  expect x.add(y) == thousandths(Int(a) + b)
  expect x.sub(y) == thousandths(Int(a) - b)
  expect x.times(b) == thousandths(Int(a) * b)
  expect x.is_below(y) == (a < b)
  expect x.is_at_most(y) == (a <= b)
  expect (x == y) == (a == b)
  expect x.sign() == Int(a).sign()
  expect parse("{x}") == x
}

test "rounding agrees with whole numbers of thousandths" (a: i32) {
  x = thousandths(a)
  expect x.truncated(-1) == thousandths(Int(a) / 100 * 100)
  expect x.raised(-1) == thousandths(Int(a).sign() * Int(a).abs().round_up(100))
  expect x.floor(-1) == thousandths(Int(a).floor_div(100) * 100)
  expect x.nearest(-1) == thousandths(Int(a).sign() * ((Int(a).abs() + 50) / 100 * 100))
  expect x.ceiling(1) == thousandths(Int(a).ceil_div(10_000) * 10_000)
}

test "numbers of very different sizes add up exactly" {
  expect sum([parse("1e300"), parse("1e-300"), parse("-1e300")]) == parse("1e-300")
}

test "a quotient keeps the digits that were asked for" {
  expect parse("2e-9").divided(parse("-3"), 4) == parse("-6.667e-10")
}
