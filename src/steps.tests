import ./choices { Column }
import ./notation { Point }
import ./samples { Forms, exact, forms }

fn place_in(width: Int, implied: Int, patterns: Str, given: Str) -> Int? {
  value = exact(given)
  field = Notation { width, implied, exponents: forms(patterns) }
  finest_place(field, value.sign() < 0, value.magnitude)
}

test place_in {
  5, 0, "", "3.14159"     => -3
  5, 0, "", "-3.14159"    => -2
  5, 4, "", "3.14159"     => -4
  5, 0, "", "1e-17"       => -4
  5, 0, "", "12345"       => 0
  5, 0, "", "123456"      => none
  5, 0, "En", "123456"    => 3
  5, 0, "En", "1.2e-7"    => -8
  5, 0, "En +n", "1.2e-7" => -9
  6, 0, "E+nn", "1e-150"  => -100
  1, 0, "", "-1"          => none
}

type Columns = Int where 1 <= it <= 12
type Decimals = Int where 0 <= it <= 14
type Offset = Int where -14 <= it <= 14
data Drawn { width: Columns, implied: Decimals, point: Point, zero: Bool, forms: Forms }

// An exponent gains a digit, or runs out, near each of these.
table Edge     | exponent: Int {
  one_digit    | 0
  two_digits   | 10
  three_digits | 100
  largest      | 999
}

test "the search for spellings finds the same steps" (
  drawn: Drawn,
  is_minus: Bool,
  is_tiny: Bool,
  edge: Edge,
  offset: Offset,
) {
  field = Notation {
    width: drawn.width,
    implied: drawn.implied,
    point: drawn.point,
    needs_leading_zero: drawn.zero,
    exponents: forms(drawn.forms.patterns),
  }

  place = (if is_tiny { -edge.exponent } else { edge.exponent }) + offset
  value = number.from_digits(is_minus, "1", place)
  expect finest_place(field, is_minus, value.magnitude) == Column(field).place_at(value)
}
