// Lemmas that relate a Number's digits to what it means.
part of number

spec fn all_digits(digits: [u8]) -> Bool {
  every byte in digits { '0' <= byte <= '9' }
}

proof fn ten_to_shifted(place: Int, by_places: Int) {
  require place >= -(1 << 65), by_places >= 0
  claim ten_to(place + by_places) == ten_to(place) * pow10(by_places)
}

proof fn digits_joined(front: [u8], back: [u8]) {
  decreases back.size
  claim value_of_digits(front + back, 10)
    == value_of_digits(front, 10) * pow10(back.size) + value_of_digits(back, 10)

  if back.size > 0 { digits_joined(front, back[..back.size - 1]) }
}

proof fn digit_bounds(digits: [u8]) {
  require all_digits(digits)
  decreases digits.size
  claim value_of_digits(digits, 10) < pow10(digits.size)
  claim if digits.size > 0 and digits[0] != '0' {
    pow10(digits.size - 1) <= value_of_digits(digits, 10)
  }

  claim if digits.size > 0 and digits[digits.size - 1] != '0' { value_of_digits(digits, 10) > 0 }

  if digits.size > 0 { digit_bounds(digits[..digits.size - 1]) }
}

// What 0.DIGITS × 10^magnitude means.
spec fn fraction(digits: [u8], magnitude: Int) -> Int {
  opaque
  value_of_digits(digits, 10) * ten_to(magnitude - digits.size)
}

proof fn fraction_split(digits: [u8], magnitude: Int, at: Int) {
  require 0 <= at <= digits.size, magnitude - digits.size >= -(1 << 65)
  claim fraction(digits, magnitude)
    == fraction(digits[..at], magnitude) + fraction(digits[at..], magnitude - at)

  digits_joined(digits[..at], digits[at..])
  ten_to_shifted(magnitude - digits.size, digits.size - at)
}

proof fn fraction_bounds(digits: [u8], magnitude: Int) {
  require all_digits(digits), magnitude - digits.size >= -(1 << 65)
  claim 0 <= fraction(digits, magnitude) < ten_to(magnitude)
  claim if digits.size > 0 and digits[0] != '0' {
    ten_to(magnitude - 1) <= fraction(digits, magnitude)
  }

  claim if digits.size > 0 and digits[digits.size - 1] != '0' { fraction(digits, magnitude) > 0 }

  digit_bounds(digits)
  ten_to_shifted(magnitude - digits.size, digits.size)
}

proof fn first_digit(digits: [u8], magnitude: Int) {
  require all_digits(digits), digits.size > 0, magnitude - digits.size >= -(1 << 65)
  claim fraction(digits, magnitude)
    == (digits[0] - '0') * ten_to(magnitude - 1) + fraction(digits[1..], magnitude - 1)

  fraction_split(digits, magnitude, 1)
}

// Digits that come first in a dictionary are the smaller fraction, unless the others only add
// zeros.
proof fn fractions_in_order(a: [u8], b: [u8], magnitude: Int) {
  require all_digits(a), all_digits(b), a.less(b), b.size > 0, b[b.size - 1] != '0'
  require magnitude - max(a.size, b.size) >= -(1 << 65)
  decreases a.size
  claim fraction(a, magnitude) < fraction(b, magnitude)

  if a.size > 0 {
    first_digit(a, magnitude)
    if a[0] == b[0] {
      fractions_in_order(a[1..], b[1..], magnitude - 1)
    } else {
      less_past(a, b, 0)
      fraction_bounds(a[1..], magnitude - 1)
    }
  }
}

proof fn sizes_in_order(a: Number, b: Number) {
  require not a.is_zero(), not b.is_zero()
  claim if a.magnitude < b.magnitude or (a.magnitude == b.magnitude and a.digits < b.digits) {
    a.exact().abs() < b.exact().abs()
  }

  claim if a.magnitude == b.magnitude and a.digits == b.digits {
    a.exact().abs() == b.exact().abs()
  }

  if a.magnitude < b.magnitude {
    fraction_bounds(a.digits, a.magnitude)
    fraction_bounds(b.digits, b.magnitude)
    ten_to_shifted(a.magnitude, b.magnitude - 1 - a.magnitude)
  }

  if a.magnitude == b.magnitude and a.digits < b.digits {
    fractions_in_order(a.digits, b.digits, a.magnitude)
  }
}

proof fn only_zeros(digits: [u8]) {
  require every byte in digits { byte == '0' }
  decreases digits.size
  claim value_of_digits(digits, 10) == 0

  if digits.size > 0 { only_zeros(digits[..digits.size - 1]) }
}

proof fn zeros_dropped(digits: [u8], start: Int, end: Int, place: Int) {
  require 0 <= start <= end <= digits.size, place >= -(1 << 65)
  require every i in 0..digits.size { start <= i < end or digits[i] == '0' }
  claim value_of_digits(digits, 10) * ten_to(place)
    == value_of_digits(digits[start..end], 10) * ten_to(place + digits.size - end)

  only_zeros(digits[..start])
  only_zeros(digits[end..])
  digits_joined(digits[..start], digits[start..end])
  digits_joined(digits[..end], digits[end..])
  ten_to_shifted(place, digits.size - end)
}

proof fn zeros_added(a: Number, zeros: [u8], place: Int) {
  require every byte in zeros { byte == '0' }
  require zeros.size == a.magnitude - a.digits.size - place, place >= -(1 << 65)
  claim value_of_digits(a.digits + zeros, 10) * ten_to(place) == a.exact().abs()

  only_zeros(zeros)
  digits_joined(a.digits, zeros)
  ten_to_shifted(place, zeros.size)
}

proof fn front_is_smaller(a: Number, kept: Int) {
  require 0 <= kept <= a.digits.size
  claim 0 <= value_of_digits(a.digits[..kept], 10) * ten_to(a.magnitude - kept) <= a.exact().abs()

  fraction_split(a.digits, a.magnitude, kept)
}
