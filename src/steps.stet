// Works out how fine a field's steps are, for the audit. It tries every exponent in turn, and
// shares no code with the search for spellings, so that a slip there can't loosen the check on
// totals.
import ./notation { ExponentForm, Notation }
import ./number

// Returns the finest place that a spelling can show in a number with this sign and this many digits
// before its point. It's none if no spelling has room for those digits.
pub fn finest_place(field: Notation, is_minus: Bool, magnitude: Int) -> Int? {
  room = if is_minus { field.width - 1 } else { field.width }
  var finest = last_place(field, room, magnitude)
  for form in field.exponents {
    for exponent in -number.max_exponent..=number.max_exponent {
      columns = room - (exponent_size(form, exponent) else continue)
      place = last_place(field, columns, magnitude - exponent) else continue
      finest = finer(finest, place + exponent)
    }
  }

  finest
}

fn finer(place: Int?, other: Int) -> Int { min(place else other, other) }

// The place of the last digit of a mantissa that fills these columns, with a point or without.
fn last_place(field: Notation, columns: Int, magnitude: Int) -> Int? {
  whole = max(magnitude, if field.needs_leading_zero { 1 } else { 0 })
  fits_with_point = field.point is not :never_written and columns > max(whole, 1)
  fits_without = field.point is not :required and columns >= max(magnitude + field.implied, 1)
  place: Int? = if fits_with_point { whole + 1 - columns } else { none }
  if fits_without { finer(place, -field.implied) } else { place }
}

// How many columns the exponent takes in this form, if the form can show it.
fn exponent_size(form: ExponentForm, exponent: Int) -> Int? {
  digits = if exponent.abs() > 99 { 3 } else if exponent.abs() > 9 { 2 } else { 1 }
  if form.has_two_digits and digits > 2 { return none }
  sign = if exponent < 0 or form.needs_plus { 1 } else { 0 }
  form.letter.size + sign + (if form.has_two_digits { 2 } else { digits })
}

// Remembers each answer, since a model has many values but few sizes of value.
pub type Steps { known: Map<(Notation, Bool, Int), Int> }
  claim every key, place in @known { finest_place(key.0, key.1, key.2) == place }

pub fn Steps.new() -> Steps { Steps { known: Map() } }

pub fn Steps.place(edit self, field: Notation, is_minus: Bool, magnitude: Int) -> Int? {
  claim result == finest_place(field, is_minus, magnitude)

  key = (field, is_minus, magnitude)
  if @known.get(key) is some(place) { return place }
  place = try finest_place(field, is_minus, magnitude)
  @known[key] = place
  place
}
