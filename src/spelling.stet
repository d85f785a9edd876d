// Finds the spelling of a value in a field, and the nearest values that have one.
//
// A field has too many spellings to try, but they come in a few shapes, such as "a point and three
// digits, and then a one-digit negative exponent". The values of one shape form a grid, so the
// nearest ones are found by cutting digits off.
import ./notation { ExponentForm, Notation }
import ./number { Number }

// An exponent of one form and length, and the values that it can have.
data Suffix { form: ExponentForm?, size: Int, lowest: Int, highest: Int }

// Spells every whole number of up to `digits` digits, times 10^place, for each place from `finest`
// to `coarsest`.
data Shape { has_point: Bool, suffix: Suffix, digits: Int, finest: Int, coarsest: Int }

// Spells sizes, which are never negative, in the columns that a sign leaves.
pub type Speller { notation: Notation, room: Int, shapes: List<Shape> }

fn suffixes(form: ExponentForm) -> List<Suffix> {
  lengths: List<(Int, Int)> = if form.has_two_digits {
    [(2, 99)]
  } else {
    [(1, 9), (2, 99), (3, number.max_exponent)]
  }

  var all = List<Suffix>()
  for (digits, highest) in lengths {
    size = form.letter.size + digits
    all.push(Suffix {
      form,
      size: size + (if form.needs_plus { 1 } else { 0 }),
      lowest: 0,
      highest,
    })

    all.push(Suffix { form, size: size + 1, lowest: -highest, highest: -1 })
  }

  all
}

// The shapes are in order of preference: no exponent before any, the layout's forms in its order,
// and a written point before an implied one.
pub fn Speller.new(notation: Notation, room: Int) -> Speller {
  plain = Suffix { form: none, size: 0, lowest: 0, highest: 0 }
  var shapes = List<Shape>()
  for suffix in [plain] + notation.exponents.flat_map(form => suffixes(form)) {
    columns = room - suffix.size
    if notation.point is not :never_written and columns >= 2 {
      digits = columns - 1
      decimals = if notation.needs_leading_zero { digits - 1 } else { digits }
      finest = suffix.lowest - decimals
      shapes.push(Shape { has_point: true, suffix, digits, finest, coarsest: suffix.highest })
    }

    if notation.point is not :required and columns >= 1 {
      finest = suffix.lowest - notation.implied
      coarsest = suffix.highest - notation.implied
      shapes.push(Shape { has_point: false, suffix, digits: columns, finest, coarsest })
    }
  }

  Speller { notation, room, shapes }
}

// The finest place that the shape can show in a number of this magnitude, if it can show one.
fn Shape.place_at(self, magnitude: Int) -> Int? {
  if magnitude - @digits > @coarsest { none } else { max(magnitude - @digits, @finest) }
}

// The shape's values stop just short of 10^reach.
fn Shape.reach(self) -> Int { @digits + @coarsest }

fn Shape.largest(self) -> Number { number.from_digits(false, "9".repeat(@digits), @coarsest) }

// The finest place that the field can show in a number of this size. It's none if the size is too
// large, which means that it needs more digits before the point than any spelling has.
pub fn Speller.place_at(self, size: Number) -> Int? {
  @shapes.filter_map(shape => shape.place_at(size.magnitude)).min()
}

// Returns the largest value with a spelling that's at most `size`, or zero if there's none.
pub fn Speller.at_most(self, size: Number) -> Number {
  var best = if @place_at(size) is some(place) { size.truncated(place) } else { number.zero() }

  // Where there's a gap between shapes, the nearest value is the last of one that stops short.
  if best.is_zero() {
    for shape in @shapes {
      if shape.reach() < size.magnitude and best.is_below(shape.largest()) {
        best = shape.largest()
      }
    }
  }

  best
}

// Returns the smallest value with a spelling that's at least `size`, which is above zero.
pub fn Speller.at_least(self, size: Number) -> Number? {
  above = size.raised(try @place_at(size))

  // A carry adds a digit, as from 99.96 to 100.0, which that shape may have no room for.
  if above.magnitude == size.magnitude { above } else { above.raised(try @place_at(above)) }
}

// The smallest value above zero that has a spelling.
pub fn Speller.smallest(self) -> Number? {
  number.unit(try @shapes.map(shape => shape.finest).min())
}

// Every multiple of 10^place that's below this has a spelling. It's no lower for a coarser place.
pub fn Speller.reach_of_steps(self, place: Int) -> Number {
  usable = @shapes.filter(shape => shape.finest <= place)
  reach =
    usable.map(shape => shape.digits + min(place, shape.coarsest)).max() else return number.zero()
  number.unit(reach)
}

// Returns the largest multiple of 10^place up to which every such multiple has a spelling.
pub fn Speller.top_of_steps(self, place: Int) -> Number {
  @at_most(@reach_of_steps(place)).truncated(place)
}

// Returns the preferred spelling of exactly this size, if it has one.
pub fn Speller.spell(self, size: Number) -> Text? {
  claim if result is some(text) { text.size <= @room }

  for shape in @shapes {
    if not shape.has(size) { continue }
    text = @spell_in(shape, size)
    if text.size > @room { panic("a shape's values fit its columns") }
    return text
  }

  none
}

fn Shape.has(self, size: Number) -> Bool {
  size.is_zero() or (@place_at(size.magnitude) is some(place) and place <= size.last_place())
}

fn Speller.spell_in(self, shape: Shape, size: Number) -> Text {
  // These are the exponents that leave the shortest mantissa.
  wanted = if shape.has_point { size.magnitude - 1 } else { size.last_place() + @notation.implied }
  exponent = wanted.clamp(shape.suffix.lowest, shape.suffix.highest)
  suffix = if shape.suffix.form is some(form) { spell_exponent(form, exponent) } else { "" }
  if not shape.has_point {
    (digits, _) = size.shifted(@notation.implied - exponent).parts()
    return digits.pad_start(1, '0') + suffix
  }

  (whole, fraction) = size.shifted(-exponent).parts()
  has_spare_column = fraction.size < shape.digits
  if whole.is_empty() and has_spare_column {
    "0.{fraction}{suffix}"
  } else {
    "{whole}.{fraction}{suffix}"
  }
}

fn spell_exponent(form: ExponentForm, exponent: Int) -> Text {
  sign = if exponent < 0 { "-" } else if form.needs_plus { "+" } else { "" }
  "{form.letter}{sign}{exponent.abs().zero_pad(if form.has_two_digits { 2 } else { 1 })}"
}
