// Keeps a chain of limits in order, such as a lower limit, a set point and an upper limit. Fields
// with different spellings round differently, so the closest values of an ordered pair can cross.
import ./choices { Column }
import ./number { Number }

// One value of a chain. `written` is its rounded value, unless it's settled, and can't move.
// `cell` is its record and its field.
pub data Link {
  cell: (Size, Size),
  column: read Column,
  given: Number,
  written: Number,
  is_settled: Bool,
}

// A link may stay where it is. If it isn't settled, it may also move, as long as it keeps its sign.
pub spec fn Link.allows(self, value: Number) -> Bool {
  value == @written or (not @is_settled and @column.keeps_sign(@given, value))
}

pub fn Link.at_least(self, bound: Number) -> Number? {
  claim if result is some(value) { @allows(value) }

  if not @is_settled { return @column.at_least(@given, bound) }
  if bound.is_at_most(@written) { @written } else { none }
}

pub fn Link.at_most(self, bound: Number) -> Number? {
  claim if result is some(value) { @allows(value) }

  if not @is_settled { return @column.at_most(@given, bound) }
  if @written.is_at_most(bound) { @written } else { none }
}

pub fn Link.is_on_wrong_side(self, value: Number) -> Bool {
  @column.rounding.is_broken_by(@given, value)
}

// An earlier try at a sum may have left a link that isn't settled away from its rounded value.
pub fn Link.unmoved(self) -> Link {
  from self

  if @is_settled { return self }
  Link { ..self, written: @column.rounded(@given) else panic("a limit fits its field") }
}

spec fn in_order(values: [Number]) -> Bool {
  every i in 1..values.size { values[i - 1].exact() <= values[i].exact() }
}

// Values for the first few links, how many are on the wrong side for their field's `round`, and
// their total error.
type Attempt { values: List<Number>, wrong_sides: Int, error: Number }
  claim in_order(@values)

// Returns the values in order with the fewest on the wrong side, and then the least total error.
// It's none if there are none in order.
pub fn arrange(links: [Link]) -> List<Number>? {
  claim if result is some(values) { values.size == links.size and in_order(values) }
  claim if result is some(values) {
    every at, link in links { link.allows(values[at]) }
  }

  choices = candidates(links)
  var attempts: List<Attempt> = [Attempt { values: [], wrong_sides: 0, error: number.zero() }]
  for at, link in links {
    invariant every attempt in attempts { attempt.values.size == at }
    invariant every attempt in attempts {
      every i in 0..at { links[i].allows(attempt.values[i]) }
    }

    attempts = choices[at].filter_map(value => extended(attempts, link, value))
  }

  cheapest(attempts, none)?.values
}

// Returns the values that a chain ends up with, once the links that aren't settled are back at
// their rounded values and have made room. If they can't be put in order, they stay there.
pub fn in_the_end(links: [Link]) -> List<Number> {
  unmoved = links.map(link => link.unmoved())
  values = unmoved.map(link => link.written)
  is_in_order = every at in 1..values.size { values[at - 1].is_at_most(values[at]) }
  if is_in_order { values } else { arrange(unmoved) else values }
}

// Adds a value to the best of the attempts that it can follow.
fn extended(attempts: [Attempt], link: Link, value: Number) -> Attempt? {
  claim if result is some(longer) {
    any attempt in attempts { longer.values == attempt.values + [value] }
  }

  best = try cheapest(attempts, value)
  Attempt {
    values: best.values + [value],
    wrong_sides: best.wrong_sides + (if link.is_on_wrong_side(value) { 1 } else { 0 }),
    error: best.error.add(value.distance(link.given)),
  }
}

// Returns the first of the best attempts, among those that don't end above `ceiling`.
fn cheapest(attempts: [Attempt], ceiling: Number?) -> Attempt? {
  claim if result is some(best) { attempts.has(best) and best.stays_under(ceiling) }

  var best: Attempt? = none
  for attempt in attempts {
    if not attempt.stays_under(ceiling) { continue }
    if best is some(earlier) and earlier.is_as_good_as(attempt) { continue }
    best = attempt
  }

  best
}

fn Attempt.is_as_good_as(self, other: Attempt) -> Bool {
  if @wrong_sides != other.wrong_sides { return @wrong_sides < other.wrong_sides }
  @error.is_at_most(other.error)
}

fn Attempt.stays_under(self, ceiling: Number?) -> Bool {
  if ceiling is some(top) and @values.last() is some(last) { last.is_at_most(top) } else { true }
}

// In a best arrangement, each value is next to the one that was given, or has been pushed just far
// enough by its neighbor in the chain. So there are only a few to try.
fn candidates(links: [Link]) -> List<List<Number>> {
  claim are_allowed(result, links)

  var rising = links.map(link => nearby(link))
  var falling = copy rising
  for at in 1..links.size {
    invariant are_allowed(rising, links)

    link = links[at]
    pushed = rising[at - 1].filter(value => link.given.is_below(value))
    rising[at].append(pushed.filter_map(value => link.at_least(value)))
  }

  for at in reverse 1..links.size {
    invariant are_allowed(falling, links)

    link = links[at - 1]
    pushed = falling[at].filter(value => value.is_below(link.given))
    falling[at - 1].append(pushed.filter_map(value => link.at_most(value)))
  }

  List.filled_by(links.size, at => Set.of(rising[at] + falling[at]).keys())
}

spec fn are_allowed(choices: [[Number]], links: [Link]) -> Bool {
  choices.size == links.size and every at, link in links {
    every value in choices[at] { link.allows(value) }
  }
}

fn nearby(link: Link) -> List<Number> {
  claim every value in result { link.allows(value) }

  var values: List<Number> = [link.written]
  if link.at_most(link.given) is some(below) { values.push_unique(below) }
  if link.at_least(link.given) is some(above) { values.push_unique(above) }
  values
}
