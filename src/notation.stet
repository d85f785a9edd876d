// The spellings that an old program accepts in one numeric field, and what it takes each to mean.
// The reading is Fortran's. It shares no code with the search for spellings, so that reading a file
// back is a real check on that search.
import ./number { Number }

// The longest record that a mainframe's file can have.
pub const max_width = 32_760

pub type Width = Int where 1 <= it <= max_width
pub type Implied = Int where 0 <= it <= number.max_exponent

// Whether a spelling may have a decimal point.
pub type Point = optional | required | never_written

// One way to write an exponent. With no letter, as in 1.5-3, it needs its sign.
pub data ExponentForm { letter: Text, needs_plus: Bool, has_two_digits: Bool }

pub data Notation {
  width: Width,
  implied: Implied = 0,  // If no point is written, this many digits come after the implied one.
  point: Point = :optional,
  needs_leading_zero: Bool = false,  // .5 has to be written 0.5.
  exponents: List<ExponentForm> = [],
}

// Reads a form as a layout gives it: En, E+n, D+nn, +n and so on.
pub fn exponent_form(pattern: Str) -> ExponentForm? {
  letter = if pattern.get(0) is some('E' | 'e' | 'D' | 'd') { pattern[..1] } else { "" }
  rest = pattern[letter.size..]
  needs_plus = rest.starts_with("+")
  digits = rest.trim_prefix("+")
  if digits != "n" and digits != "nn" { return none }
  if letter.is_empty() and not needs_plus { return none }
  ExponentForm { letter, needs_plus, has_two_digits: digits == "nn" }
}

// Returns the exponent that `text` gives in this form, if it's in this form.
fn ExponentForm.read(self, text: Str) -> Int? {
  signed = try text.strip_prefix(@letter)
  (_, digits) = number.split_sign(signed)
  if @needs_plus and digits.size == signed.size { return none }
  if not number.is_digits(digits) or digits.size > 3 { return none }
  if @has_two_digits and digits.size != 2 { return none }
  signed.to_int()
}

const mantissa_characters = ascii_set("0123456789.")

// Returns the value of a field's characters, or none if they aren't a legal spelling. A blank field
// is zero. Blanks are only legal in front, since some programs read the others as zeros.
pub fn Notation.read(self, field: Str) -> Number? {
  if field.size > @width { return none }
  spelling = field[field.skip(0, " ")..]
  if spelling.is_empty() { return number.zero() }

  (is_minus, unsigned) = number.split_sign(spelling)
  mantissa = unsigned[..unsigned.skip(0, mantissa_characters)]
  suffix = unsigned[mantissa.size..]
  exponent = if suffix.is_empty() {
    0
  } else {
    try @exponents.filter_map(form => form.read(suffix)).first()
  }

  (whole, after_point) = mantissa.cut('.')
  (digits, decimals) = if after_point is some(fraction) {
    if @point is :never_written or (@needs_leading_zero and whole.is_empty()) { return none }
    ("{whole}{fraction}", fraction.size)
  } else {
    if @point is :required { return none }
    ("{whole}", @implied)
  }

  if not number.is_digits(digits) { return none }
  number.from_digits(is_minus, digits, exponent - decimals)
}
