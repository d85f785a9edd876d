// The search for a declared total, which is met exactly, with the least error in all. Any member
// may go anywhere in its room.
part of sums

fn meet_exactly(members: [Member], goal: Goal) -> List<Number>? {
  claim if result is some(values) { goal.is_met_by(values) and are_in_room(values, members) }

  hand_up(members, try goal.best_of(members, ladder_answers(members, goal)))
}

// A ladder has steps of one size, so the search doesn't see that 99.99 can go up to 100.1. Here a
// member goes back home if a larger one can take its difference for no more, with any spelling.
fn hand_up(members: [Member], take values: List<Number>) -> List<Number> {
  proved require are_in_room(values, members)
  claim are_in_room(result, members)
  claim result.sum(value => value.exact()) == (old values).sum(value => value.exact())

  homes = members.map(member => member.home())
  var handover = Handover { members, order: smallest_first(members), homes, values }
  while handover.offer_each() {}
  take handover.values
}

// A group's values while differences are handed up. `order` has the smallest member first.
type Handover { members: [Member], order: List<Size>, homes: List<Number>, values: List<Number> }
  claim are_in_room(@homes, @members) and are_in_room(@values, @members)

spec fn Handover.total(self) -> Int { @values.sum(value => value.exact()) }

// The member at this place in the order would lose `saving` less at home.
data Offer { rank: Size, saving: Number }

fn is_better_offer(a: Offer, b: Offer) -> Bool {
  if a.saving == b.saving { a.rank < b.rank } else { b.saving.is_below(a.saving) }
}

// Most members that move do so by one step, so even a large group seldom has this many differences.
// Trying thousands of them on every member would take minutes.
const most_differences = 32

// Each member takes what it can of the smaller ones' differences, and then offers its own to the
// larger ones. Returns whether any was taken.
fn Handover.offer_each(edit self) -> Bool {
  claim @total() == (old self).total()

  var offers = Map<Number, Heap<Offer>>(), has_changed = false
  for rank in 0..@order.size {
    at = @order[rank]
    for difference, edit waiting in offers {
      if @members[at].is_hopeless(@values[at], difference) { continue }
      if @take_offers(at, edit waiting) { has_changed = true }
    }

    if @values[at] == @homes[at] { continue }
    own = @values[at].sub(@homes[at])
    if offers.size >= most_differences and not offers.has(own) { continue }
    saving = @members[at].added_error(@homes[at], @values[at])
    offers.get_or_insert(own, Heap()).push(Offer { rank, saving }, is_better_offer)
  }

  has_changed
}

// The large member takes offers of one difference, best first, until it can't. Returns whether it
// took any.
fn Handover.take_offers(edit self, large: Size, edit waiting: Heap<Offer>) -> Bool {
  claim @total() == (old self).total()

  var has_taken = false
  while waiting.peek() is some(offer) {
    small = @order[offer.rank]
    difference = @values[small].sub(@homes[small])
    if not @members[large].can_take(@values[large], difference, offer.saving) { break }
    @values[small] = @homes[small]
    @values[large] = @values[large].add(difference)
    waiting.pop(is_better_offer)
    has_taken = true
  }

  has_taken
}

// Whether `can_take` is sure to say no, because the member is at the end of its room, or the
// difference has digits that it can't show. This only saves time.
fn Member.is_hopeless(self, value: Number, difference: Number) -> Bool {
  if value == (if difference.sign() < 0 { @low } else { @high }) { return true }

  // A difference that's two or more digits shorter than the value can cancel one of its digits at
  // most, as in 100 - 9.9. Any longer one could leave a small number, with room for finer digits.
  least_magnitude = value.magnitude - 1
  if value.is_zero() or difference.magnitude >= least_magnitude { return false }

  // No spelling has more digits than its field has columns, so neither the value nor a sum that
  // fits has a digit below this place. One of the difference's would be left in the sum.
  finest_place = least_magnitude - @column.notation.width
  difference.last_place() < finest_place
}

// Whether the member can add the difference to its value, and add at most `cost` to its error.
fn Member.can_take(self, value: Number, difference: Number, cost: Number) -> Bool {
  claim if result {
    @low.exact() <= value.exact() + difference.exact() <= @high.exact()
  }

  taken = value.add(difference)
  taken.clamp(@low, @high) == taken
    and @column.at_most(@given, taken) == taken
    and @added_error(value, taken).is_at_most(cost)
}
