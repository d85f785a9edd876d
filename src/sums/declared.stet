// The search for a declared total, which is met exactly, with the least error in all. Any member
// may go anywhere in its room.
part of sums

fn meet_exactly(members: [Member], goal: Goal) -> List<Number>? {
  claim if result is some(values) { goal.is_met_by(values) and are_in_room(values, members) }

  hand_up(members, try goal.best_of(members, ladder_answers(members, goal)))
}

// The member at this place in `smallest_first` would lose `saving` less at home.
data Offer { rank: Size, saving: Number }

fn is_better_offer(a: Offer, b: Offer) -> Bool {
  if a.saving == b.saving { a.rank < b.rank } else { b.saving.is_below(a.saving) }
}

// Most members that move do so by one step, so even a large group seldom has this many differences.
// Trying thousands of them on every member would take minutes.
const most_differences = 32

// A ladder has steps of one size, so the search doesn't see that 99.99 can go up to 100.1. Here a
// member goes back home if a larger one can take its difference for no more, with
// any spelling.
fn hand_up(members: [Member], take values: List<Number>) -> List<Number> {
  proved require are_in_room(values, members)
  claim are_in_room(result, members)
  claim result.sum(value => value.exact()) == (old values).sum(value => value.exact())

  (order, homes) = (smallest_first(members), members.map(member => member.home()))
  var has_changed = true
  while has_changed {
    has_changed = false
    var offers = Map<Number, Heap<Offer>>()
    for rank, large in order {
      member = members[large]
      for amount, edit waiting in offers {
        if member.is_hopeless(values[large], amount) { continue }
        while waiting.peek() is some(offer) {
          small = order[offer.rank]
          difference = values[small].sub(homes[small])
          if not member.can_take(values[large], difference, offer.saving) { break }
          values[small] = homes[small]
          values[large] = values[large].add(difference)
          waiting.pop(is_better_offer)
          has_changed = true
        }
      }

      if values[large] == homes[large] { continue }
      own = values[large].sub(homes[large])
      if offers.size >= most_differences and not offers.has(own) { continue }
      saving = member.added_error(homes[large], values[large])
      offers.get_or_insert(own, Heap()).push(Offer { rank, saving }, is_better_offer)
    }
  }

  values
}

// The member is at the end of its room, or the difference has digits that it can't show. This only
// saves time.
fn Member.is_hopeless(self, value: Number, difference: Number) -> Bool {
  if value == (if difference.sign() < 0 { @low } else { @high }) { return true }
  not value.is_zero()
    and difference.magnitude < value.magnitude - 1
    and difference.last_place() < value.magnitude - 1 - @column.notation.width
}

// Whether the member can add the difference to its value, and add at most `cost` to its error.
fn Member.can_take(self, value: Number, difference: Number, cost: Number) -> Bool {
  claim if result {
    @low.exact() <= value.exact() + difference.exact() <= @high.exact()
  }

  taken = value.add(difference)
  taken.clamp(@low, @high) == taken
    and @column.at_most(@given, taken) == taken
    and @added_error(value, taken).is_at_most(cost)
}
