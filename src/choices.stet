// The values that one number may be written as: those that its field can spell and that have its
// sign. Rounding, limits and sums all choose from here, so none of them can turn a value into zero
// or flip it.
import ./notation { Notation }
import ./number { Number }
import ./spelling { Speller }

// Which way a field errs when it can't spell a value.
pub type Rounding = closest | up | down

pub fn Rounding.is_broken_by(self, given: Number, written: Number) -> Bool {
  match self {
    :closest => false
    :up => written.is_below(given)
    :down => given.is_below(written)
  }
}

// A numeric field, with what the layout allows in it.
pub type Column {
  pub readonly notation: Notation,
  pub readonly allows_zero: Bool,   // A tiny value may be written as zero.
  pub readonly allows_clamp: Bool,  // A value that's too large may be written as the largest.
  pub readonly rounding: Rounding,
  positive: Speller,
  negative: Speller,
}

pub fn Column.new(
  notation: Notation,
  allows_zero: Bool = false,
  allows_clamp: Bool = false,
  rounding: Rounding = :closest,
) -> Column {
  positive = Speller(notation, notation.width)
  negative = Speller(notation, notation.width - 1)
  Column { notation, allows_zero, allows_clamp, rounding, positive, negative }
}

fn Column.speller(self, value: Number) -> read Speller {
  from self

  if value.sign() < 0 { @negative } else { @positive }
}

// Returns the field's characters for exactly this value, if it has a spelling.
pub fn Column.spell(self, value: Number) -> Text? {
  unsigned = try @speller(value).spell(value.abs())
  (if value.sign() < 0 { "-{unsigned}" } else { unsigned }).pad_start(@notation.width)
}

// The finest place that the field shows in a number of this size and sign, unless it's too large.
pub fn Column.place_at(self, value: Number) -> Int? { @speller(value).place_at(value.abs()) }

// How large a value with this sign can get in steps of 10^place.
pub fn Column.top_of_steps(self, value: Number, place: Int) -> Number {
  @speller(value).top_of_steps(place)
}

// This is at least `top_of_steps`, and is no lower for a coarser place.
pub fn Column.reach_of_steps(self, value: Number, place: Int) -> Number {
  @speller(value).reach_of_steps(place)
}

pub fn Column.is_too_large(self, value: Number) -> Bool {
  not value.is_zero() and @place_at(value) is none
}

// Zero stays zero. Any other value keeps its sign, unless the layout lets it become zero.
pub spec fn Column.keeps_sign(self, given: Number, written: Number) -> Bool {
  written.sign() == given.sign() or (written.sign() == 0 and @allows_zero)
}

// Returns the largest choice for `given` that's at most `bound`.
pub fn Column.at_most(self, given: Number, bound: Number) -> Number? {
  claim if result is some(written) { @keeps_sign(given, written) }

  if given.sign() < 0 {
    (try @size_at_least(given, bound.neg())).neg()
  } else {
    @size_at_most(given, bound)
  }
}

// Returns the smallest choice for `given` that's at least `bound`.
pub fn Column.at_least(self, given: Number, bound: Number) -> Number? {
  claim if result is some(written) { @keeps_sign(given, written) }

  if given.sign() < 0 {
    (try @size_at_most(given, bound.neg())).neg()
  } else {
    @size_at_least(given, bound)
  }
}

fn Column.size_at_most(self, given: Number, bound: Number) -> Number? {
  if bound.sign() < 0 { return none }
  if given.is_zero() { return number.zero() }
  size = if bound.is_zero() { number.zero() } else { @speller(given).at_most(bound) }
  if size.is_zero() and not @allows_zero { none } else { size }
}

fn Column.size_at_least(self, given: Number, bound: Number) -> Number? {
  if bound.sign() > 0 {
    return if given.is_zero() { none } else { @speller(given).at_least(bound) }
  }

  if given.is_zero() or @allows_zero { number.zero() } else { @speller(given).smallest() }
}

// Returns the choice that's closest to `given`. A tie goes away from zero. It's none if the value
// is too large, and may not be clamped, or if the field has no room for its sign.
pub fn Column.closest(self, given: Number) -> Number? {
  claim if result is some(written) { @keeps_sign(given, written) }
  claim if result is not none and @is_too_large(given) { @allows_clamp }

  if @is_too_large(given) and not @allows_clamp { return none }
  below = @at_most(given, given) else return @at_least(given, given)
  if below == given { return below }
  above = @at_least(given, given) else return below
  down = given.sub(below)
  up = above.sub(given)
  if down.is_below(up) or (down == up and given.sign() < 0) { below } else { above }
}

// Returns the closest choice on the side of `given` that the field rounds to. If there's none on
// that side, or the field has no side, it's `closest`.
pub fn Column.rounded(self, given: Number) -> Number? {
  claim if result is some(written) { @keeps_sign(given, written) }
  claim (result is none) == (@closest(given) is none)
  claim if @rounding is :closest { result == @closest(given) }

  nearest = try @closest(given)
  if not @rounding.is_broken_by(given, nearest) { return nearest }
  (if @rounding is :up { @at_least(given, given) } else { @at_most(given, given) }) else nearest
}
