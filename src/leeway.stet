// Whether a value may go to the wrong side of its field's `round`, for the sake of a group's total.
// Each group has a Leeway, and only this module turns that into values.
import ./choices { Column }
import ./limits { Link }
import ./notation
import ./number { Number }

// The values that are on their wrong side, by record and field.
pub type WrongSides = Map<(Size, Size), Number>

// Whose `round` a group may set aside to make its total.
pub type Leeway =
  | nobody
  | members
  | members_and_limits
  // Whatever the group was granted, only these values may be on the wrong side, and none further.
  | held(granted: Leeway, to: Frozen<WrongSides>)

// Returns the value that a member would have if its total and its limits asked nothing of it.
pub fn Leeway.preferred(self, column: Column, given: Number) -> Number? {
  claim result == column.rounded(given) or result == column.closest(given)

  match self {
    :nobody => column.rounded(given)
    :members | :members_and_limits => column.closest(given)
    :held(granted, _) => granted.preferred(column, given)
  }
}

// Returns the lowest and highest values that the member at this index of a chain can have, while
// the other links can still be put in order around it.
pub fn Leeway.room(self, links: [Link], index: Size) -> (Number, Number)? {
  claim if result is some((low, high)) {
    links.get(index) is some(link) and link.allows(low) and link.allows(high)
  }

  stops = @stops(links, index)
  beyond_any_field = number.unit(notation.max_width + number.max_exponent)
  var low = beyond_any_field.neg(), high = beyond_any_field
  for at, link in links[..index + 1] {
    if link.column.rounding is :up and stops[at] is some(stop) and low.is_below(stop) { low = stop }
    low = try link.at_least(low)
  }

  for at, link in reverse links[index..] {
    if link.column.rounding is :down and stops[index + at] is some(stop) and stop.is_below(high) {
      high = stop
    }

    high = try link.at_most(high)
  }

  if high.is_below(low) { none } else { (low, high) }
}

// A link's stop is the furthest that it may go against its `round`. It has none if that's set
// aside.
fn Leeway.stops(self, links: [Link], member: Size) -> List<Number?> {
  match self {
    :nobody => own_stops(links)
    :members => {
      var stops = own_stops(links)
      stops[member] = none
      stops
    }
    :members_and_limits => no_stops(links)
    :held(_, wrong_sides) => links.map(link => wrong_sides.get(link.cell) else link.given)
  }
}

// Each link stops at the model's value. One that's on the wrong side even in the best arrangement
// stops where it is in that, so the chain can still be put in order.
fn own_stops(links: [Link]) -> List<Number?> {
  if links.all(link => link.column.rounding is :closest) { return no_stops(links) }
  best = limits.arrange(links.map(link => link.unmoved())) else return no_stops(links)
  List.filled_by(links.size, at => {
    if links[at].is_on_wrong_side(best[at]) { best[at] } else { links[at].given }
  })
}

fn no_stops(links: [Link]) -> List<Number?> { links.map(_ => none) }
