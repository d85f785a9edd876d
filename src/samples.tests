// Helpers that the tests of several modules share.
import ./notation { ExponentForm }
import ./number { Number }

pub fn exact(text: Str) -> Number {
  number.parse(text) catch _ { panic("not a number: {text}") }
}

pub fn forms(patterns: Str) -> List<ExponentForm> {
  patterns.words().map(pattern => notation.exponent_form(pattern) else panic("not a form"))
}
