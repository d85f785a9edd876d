// Looks at the values of one record's `limits` lines, each of which is a chain of fields.
import ./layout { Chain, Kind }
import ./model { Cell }

// Returns the first two neighbors in the chain that are out of order.
pub fn crossing(chain: Chain, cells: [Cell]) -> (Size, Size)? {
  for at in 1..chain.fields.size {
    (lower, upper) = (chain.fields[at - 1], chain.fields[at])
    if cells[upper].number().is_below(cells[lower].number()) { return (lower, upper) }
  }

  none
}

// Returns a clamped limit that this field's value would have to follow, and is too large for.
pub fn clamp_followed(kind: Kind, field: Size, given: [Cell]) -> Size? {
  chain = try kind.chain_of(field)
  index = chain.fields.find(field) else panic("a field is in its own chain")
  value = given[field].number()

  // A clamp goes toward zero, so it only pushes the limits on that side of it.
  farther_out = if value.sign() > 0 { chain.fields[index + 1..] } else { chain.fields[..index] }
  for other in farther_out {
    :number(column) = kind.fields[other].content else continue
    if not column.allows_clamp or not column.is_too_large(value) { continue }
    clamped = column.closest(given[other].number()) else continue
    rounded = try kind.fields[field].column()?.rounded(value)
    if clamped.abs().is_below(rounded.abs()) { return other }
  }

  none
}
