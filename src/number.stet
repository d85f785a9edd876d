// Exact decimal numbers. Nothing in this program goes through binary floating point, so 0.1 is one
// tenth, and a sum or a loss has no rounding error of its own.
//
// A "place" is a power of ten: the tenths are place -1, and the hundreds are place 2.
part proofs/number

import big
import system

// The largest exponent that's read or written. A double only reaches 308.
pub const max_exponent = 999

// The value is ±0.DIGITS × 10^magnitude, so a nonzero one has `magnitude` digits before its point.
// There are no zeros at either end of the digits, and zero has none, so `==` compares values.
pub type Number { is_minus: Bool, digits: Text, pub readonly magnitude: Int }
  claim every byte in @digits.bytes { '0' <= byte <= '9' }
  claim if @digits.is_empty() {
    not @is_minus and @magnitude == 0
  } else {
    @digits[0] != '0' and @digits[@digits.size - 1] != '0'
  }

// Claims only have whole numbers, so they count in a place that's below any Number's last digit.
// This is 10^place, counted in that way.
pub spec fn ten_to(place: Int) -> Int {
  opaque

  claim result > 0

  pow10(place + (1 << 65))
}

// What the number means, counted in the same way. Claims compare and add these, and so don't depend
// on the code below.
pub spec fn Number.exact(self) -> Int {
  opaque

  claim result.sign() == @sign() by { digit_bounds(@digits) }

  size = value_of_digits(@digits, 10) * ten_to(@magnitude - @digits.size)
  if @is_minus { -size } else { size }
}

pub proof fn next_place(place: Int) {
  require place >= -(1 << 65)
  claim ten_to(place + 1) == 10 * ten_to(place)
}

// Two numbers are equal just when they mean the same.
pub proof fn equal_by_value(a: Number, b: Number) {
  claim (a == b) == (a.exact() == b.exact())

  if not a.is_zero() and not b.is_zero() {
    sizes_in_order(a, b)
    sizes_in_order(b, a)
  }
}

pub table Unreadable | message: Str {
  not_a_number       | "isn't a number"
  out_of_range       | "has an exponent beyond 999"
}

pub fn zero() -> Number {
  claim result.sign() == 0

  Number { is_minus: false, digits: "", magnitude: 0 }
}

// Returns 10^place.
pub fn unit(place: Int) -> Number {
  claim result.exact() == ten_to(place)

  Number { is_minus: false, digits: "1", magnitude: place + 1 }
}

// Returns ±DIGITS × 10^place.
pub fn from_digits(is_minus: Bool, digits: Str, place: Int) -> Number {
  require digits.bytes.all(byte => byte.is_digit())
  claim result.exact()
    == (if is_minus { -1 } else { 1 }) * value_of_digits(digits, 10) * ten_to(place)

  proof if digits.bytes.all(byte => byte == '0') { only_zeros(digits) }
  first = digits.bytes.find_where(byte => byte != '0') else return zero()
  last = digits.bytes.find_last_where(byte => byte != '0') else panic("there's a first")
  proof zeros_dropped(digits, first, last + 1, place)
  Number { is_minus, digits: digits[first..last + 1], magnitude: digits.size - first + place }
}

// Returns count × 10^place.
pub fn from_units(count: big.Integer, place: Int) -> Number {
  claim result.exact() == count.value() * ten_to(place)

  from_digits(count.negative, count.magnitude.decimal(), place)
}

// Reads a number as a modern program writes it, such as -12.5 or 1.25e-07.
pub fn parse(text: Str) -> Number {
  lowered = text.lower_ascii()
  (mantissa, suffix) = lowered.cut('e')
  (is_minus, unsigned) = split_sign(mantissa)
  (whole, after_point) = unsigned.cut('.')
  fraction = after_point else ""
  digits = "{whole}{fraction}"
  if not is_digits(digits) { fail Unreadable.not_a_number }

  var exponent = 0
  if suffix is some(written) {
    if not is_digits(split_sign(written).1) { fail Unreadable.not_a_number }
    exponent = Int(
      i32.of(written.to_int() else fail Unreadable.out_of_range) else fail Unreadable.out_of_range
    )
  }

  value = from_digits(is_minus, digits, exponent - fraction.size)
  if (value.magnitude - 1).abs() > max_exponent { fail Unreadable.out_of_range }
  value
}

// Returns whether the text begins with a minus sign, and what follows either sign.
pub fn split_sign(text: Str) -> (Bool, Str) {
  if text.strip_prefix("-") is some(rest) { (true, rest) } else { (false, text.trim_prefix("+")) }
}

pub fn is_digits(text: Str) -> Bool {
  not text.is_empty() and text.bytes.all(byte => byte.is_digit())
}

pub fn Number.is_zero(self) -> Bool { @digits.is_empty() }

pub fn Number.sign(self) -> Int {
  if @is_zero() { 0 } else if @is_minus { -1 } else { 1 }
}

// The place of the last digit that isn't zero.
pub fn Number.last_place(self) -> Int { @magnitude - @digits.size }

pub fn Number.is_whole(self) -> Bool { @last_place() >= 0 }

pub fn Number.neg(self) -> Number {
  claim result.exact() == -@exact()
  claim result.sign() == -@sign()

  Number { ..self, is_minus: @sign() > 0 }
}

pub fn Number.abs(self) -> Number {
  claim result.exact() == @exact().abs()

  Number { ..self, is_minus: false }
}

// Returns this number × 10^places.
pub fn Number.shifted(self, places: Int) -> Number {
  if @is_zero() { self } else { Number { ..self, magnitude: @magnitude + places } }
}

pub fn Number.hundredth(self) -> Number {
  claim 100 * result.exact() == @exact() by {
    // A hundredth is a tenth of a tenth.
    next_place(@last_place() - 2)
    next_place(@last_place() - 1)
  }

  @shifted(-2)
}

pub fn Number.is_below(self, other: Number) -> Bool {
  claim result == (@exact() < other.exact())

  if @sign() != other.sign() { return @sign() < other.sign() }
  if @sign() < 0 { other.is_smaller(self) } else { @sign() > 0 and @is_smaller(other) }
}

pub fn Number.is_at_most(self, other: Number) -> Bool {
  claim result == (@exact() <= other.exact())

  not other.is_below(self)
}

pub fn Number.clamp(self, low: Number, high: Number) -> Number {
  if @is_below(low) { low } else if high.is_below(self) { high } else { self }
}

// Compares the sizes of two nonzero numbers.
fn Number.is_smaller(self, other: Number) -> Bool {
  claim if not @is_zero() and not other.is_zero() {
    result == (@exact().abs() < other.exact().abs())
  } by {
    sizes_in_order(self, other)
    sizes_in_order(other, self)
  }

  if @magnitude != other.magnitude { @magnitude < other.magnitude } else { @digits < other.digits }
}

// Drops the digits below `place`, which rounds toward zero.
pub fn Number.truncated(self, place: Int) -> Number {
  claim 0 <= result.exact() <= @exact() or @exact() <= result.exact() <= 0

  if place <= @last_place() { return self }
  if place >= @magnitude { return zero() }
  proof front_is_smaller(self, @magnitude - place)
  from_digits(@is_minus, @digits[..@magnitude - place], place)
}

// Rounds away from zero, to a multiple of 10^place.
pub fn Number.raised(self, place: Int) -> Number {
  claim result.exact().abs() >= @exact().abs() by {
    if not @is_zero() { sizes_in_order(self, result) }
  }

  claim result.sign() == @sign()

  if @is_zero() or place <= @last_place() { return self }
  kept = @digits[..max(@magnitude - place, 0)]
  at = kept.bytes.find_last_where(byte => byte != '9')
    else return Number { ..self, digits: "1", magnitude: max(@magnitude, place) + 1 }
  var digits = copy kept[..at]
  digits.push(kept[at] + 1)

  // The digits before this one are the same, so it's what makes the result larger.
  proof less_past(@digits, digits, at)
  Number { ..self, digits }
}

pub fn Number.floor(self, place: Int) -> Number {
  claim result.exact() <= @exact()

  if @is_minus { @raised(place) } else { @truncated(place) }
}

pub fn Number.ceiling(self, place: Int) -> Number {
  claim result.exact() >= @exact()

  if @is_minus { @truncated(place) } else { @raised(place) }
}

// Rounds to the nearest multiple of 10^place. A tie goes away from zero.
pub fn Number.nearest(self, place: Int) -> Number {
  if @digits.get(@magnitude - place) is some('5'..='9') {
    @raised(place)
  } else {
    @truncated(place)
  }
}

// Returns how many times 10^place goes into this number, which has to be a multiple of it.
pub fn Number.units(self, place: Int) -> big.Integer {
  require @is_zero() or place <= @last_place()
  claim result.value() * ten_to(place) == @exact()

  if @is_zero() { return big.Integer.from_int(0) }
  proof zeros_added(self, "0".repeat(@last_place() - place), place)
  count = big.Nat.parse_decimal(@digits + "0".repeat(@last_place() - place), system.no_limit)
    else panic("a Number holds only digits")
  big.Integer.from_sign_and_magnitude(@is_minus, count)
}

// Divides, and keeps at least `digits` significant digits.
pub fn Number.divided(self, divisor: Number, digits: Size) -> Number {
  require not divisor.is_zero()

  place = @magnitude - divisor.magnitude - digits
  step = divisor.shifted(place)
  common = min(@last_place(), step.last_place())
  count = @units(common).div_rounded(step.units(common), :half_up) else panic("it isn't zero")
  from_units(count, place)
}

pub fn Number.times(self, factor: Int) -> Number {
  claim result.exact() == @exact() * factor

  from_units(@units(@last_place()).mul_int(factor), @last_place())
}

pub fn Number.add(self, other: Number) -> Number {
  claim result.exact() == @exact() + other.exact()

  place = min(@last_place(), other.last_place())
  from_units(@units(place).add(other.units(place)), place)
}

pub fn Number.sub(self, other: Number) -> Number {
  claim result.exact() == @exact() - other.exact()

  @add(other.neg())
}

pub fn Number.distance(self, other: Number) -> Number {
  claim result.exact() == (@exact() - other.exact()).abs()

  @sub(other).abs()
}

pub fn sum(numbers: [Number]) -> Number {
  claim result.exact() == numbers.sum(each => each.exact())

  var total = zero()
  for number in numbers { total = total.add(number) }
  total
}

// Returns the digits before and after the point. Neither has a spare zero, so either may be empty.
pub fn Number.parts(self) -> (Text, Text) {
  if @magnitude <= 0 { return ("", "0".repeat(-@magnitude) + @digits) }
  if @last_place() >= 0 { return (@digits + "0".repeat(@last_place()), "") }
  (copy @digits[..@magnitude], copy @digits[@magnitude..])
}

// Every digit is shown, with an exponent only where there would be a long run of zeros.
pub Number is Shown {
  fn text(self) -> Text {
    exponent = if -6 < @magnitude <= 15 { 0 } else { @magnitude - 1 }
    (whole, fraction) = @shifted(-exponent).parts()
    var text = if @is_minus { "-" } else { "" }
    text.add(whole.pad_start(1, '0'))
    if not fraction.is_empty() { text.add(".{fraction}") }
    if exponent != 0 { text.add("e{exponent}") }
    text
  }
}
