import ./samples { exact, forms }

test "a written point overrides the implied one" {
  field = Notation { width: 6, implied: 2 }
  expect field.read(" 12345") == exact("123.45")
  expect field.read("    -5") == exact("-0.05")
  expect field.read("1.2345") == exact("1.2345")
  expect field.read("   12.") == exact("12")
  expect field.read("      ") == exact("0")
}

test "the implied point also applies before an exponent" {
  field = Notation { width: 6, implied: 2, exponents: forms("En") }
  expect field.read("  12E3") == exact("120")
  expect field.read(" 12.E3") == exact("12000")
}

fn reads(patterns: Str, text: Str) -> Text {
  value = Notation { width: 9, exponents: forms(patterns) }.read(text) else return "illegal"
  "{value}"
}

test reads {
  "", "1.5E3"       => "illegal"
  "En", "1.5E3"     => "1500"
  "En", "1.5E+3"    => "1500"
  "En", "1.5e3"     => "illegal"
  "En", "1.5-3"     => "illegal"
  "En", "1E1000"    => "illegal"
  "E+n", "1.5E3"    => "illegal"
  "D+nn", "1.5D-03" => "0.0015"
  "D+nn", "1.5D-3"  => "illegal"
  "En +n", "-1.5-3" => "-0.0015"
  "+n", "15+2"      => "1500"
}

test "what isn't a spelling is refused" {
  text = each(".", "-", "E3", ".E3", "1E", "1.2.3", "1 2", "12 ", "- 1", "--1", "1234567", "1é")
  expect Notation { width: 6, exponents: forms("En +n") }.read(text) is none
}

test "the rules about the point are kept" {
  expect Notation { width: 3, point: :required }.read("12") is none
  expect Notation { width: 3, point: :never_written }.read("1.2") is none
  expect Notation { width: 3, needs_leading_zero: true }.read("-.5") is none
  expect Notation { width: 3, needs_leading_zero: true }.read("0.5") == exact(".5")
}

test "a pattern that isn't an exponent form is refused" {
  expect exponent_form(each("", "n", "E", "E+", "E-n", "Q+n", "Ennn", "E++n")) is none
}
