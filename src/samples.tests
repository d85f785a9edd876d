// Helpers that the tests of several modules share.
import ./notation { ExponentForm, Notation, Point }
import ./number { Number }

pub fn exact(text: Str) -> Number {
  number.parse(text) catch _ { panic("not a number: {text}") }
}

pub fn forms(patterns: Str) -> List<ExponentForm> {
  patterns.words().map(pattern => notation.exponent_form(pattern) else panic("not a form"))
}

pub table Forms | patterns: Str {
  no_exponent   | ""
  short         | "En"
  bare          | "+n"
  signed        | "D+n"
  padded        | "Enn"
  mixed         | "E+nn +n"
}

// A notation that's narrow enough for a test to list all of its values.
pub data Narrow { width: NarrowWidth, implied: FewPlaces, point: Point, zero: Bool, forms: Forms }
type NarrowWidth = Int where 1 <= it <= 4
pub type FewPlaces = Int where 0 <= it <= 7

pub fn Narrow.notation(self) -> Notation {
  Notation {
    width: @width,
    implied: @implied,
    point: @point,
    needs_leading_zero: @zero,
    exponents: forms(@forms.patterns),
  }
}

// Lists the values of a field in order, by reading every string that could be a spelling.
pub fn every_value(field: Notation) -> List<Number> {
  var values = List<Number>(), texts: List<Text> = [""]
  for _ in 0..field.width {
    var longer = List<Text>()
    for text in texts {
      for next in "0123456789.-+ED".chars {
        candidate = "{text}{next}"
        if field.read(candidate) is some(value) { values.push(value) }

        // This only saves time: each start of a spelling becomes one with one of these endings.
        if candidate.size < field.width
            and ["", "0", "00", "+0", "+00", ".", "0."].any(
              end => field.read(candidate + end) is not none
            ) {
          longer.push(candidate)
        }
      }
    }

    texts = longer
  }

  values.sort_with((a, b) => a.is_below(b))
  values.dedup()
  values
}

// A value with up to five digits, from far below a narrow field's range to far above it.
pub data Sample { is_minus: Bool, digits: SampleDigits, place: SamplePlace }
type SampleDigits = Int where 1 <= it <= 99_999
type SamplePlace = Int where -16 <= it <= 12

pub fn Sample.value(self) -> Number { number.from_digits(@is_minus, "{@digits}", @place) }
