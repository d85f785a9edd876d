// Finds an order to settle some groups in. One group's values may leave no room for another's,
// through the limits between them, and then the later one is stuck. So the groups that are stuck
// jump to the front for another round, until a round gets no new one stuck.
import ./draft { Draft, Settled }
import ./groups { Group }
import ./leeway { Leeway }

// What came of settling some groups: those that jumped their turn, and those of them that had no
// room even so. `effort` counts the records of each group, in each round.
pub data Outcome { jumped: List<Size>, stuck: Set<Size>, effort: Int }

// Groups that only get in each other's way a few at a time are settled well within these.
const ordinary_rounds = 8

// A few seconds' work. A declared total that needs more is refused, rather than take minutes.
const most_effort = 1_000_000

// Settles just the chosen groups, afresh. Where the next round's order is in doubt, this takes the
// quick way, and only starts again with the slow one if a declared total ends up stuck.
pub fn settle(edit draft: Draft, chosen: [Size], leeways: [Leeway]) -> Outcome {
  var quick = Schedule(draft, chosen, if_in_doubt: :large_last)
  outcome = quick.run(edit draft, leeways)
  if not quick.was_in_doubt or not outcome.stuck.any(at => draft.is_declared(at)) { return outcome }

  var slow = Schedule(draft, chosen, if_in_doubt: :stuck_first)
  slow.run(edit draft, leeways)
}

// `group` is an index in the draft.
data Turn { group: Size, size_class: Int, has_jumped: Bool = false }

// The stuck groups jump to the very front, or with `large_last` to the front of their size class.
type Order = stuck_first | large_last

// `turns` is the order of the next round, and `round_effort` counts their records.
type Schedule {
  turns: List<Turn>,
  round_effort: Int,
  if_in_doubt: Order,
  rounds_done: Int = 0,
  was_in_doubt: Bool = false,
}

fn Schedule.new(draft: Draft, chosen: [Size], if_in_doubt: Order) -> Schedule {
  Schedule {
    turns: chosen.map(group => Turn { group, size_class: size_class(draft.groups[group]) }),
    round_effort: chosen.sum(group => draft.groups[group].records.size),
    if_in_doubt,
  }
}

fn Schedule.run(edit self, edit draft: Draft, leeways: [Leeway]) -> Outcome {
  loop {
    (stuck, done) = play_round(edit draft, @turns, leeways)
    @rounds_done += 1
    if stuck.all(turn => turn.has_jumped) { return @outcome(stuck) }

    order = @clear_order(draft, stuck)
    if order is none { @was_in_doubt = true }
    @turns = stuck.map(turn => Turn { ..turn, has_jumped: true }) + done
    if (order else @if_in_doubt) is :large_last { @turns.sort_by(turn => turn.size_class) }
  }
}

// Returns the turns that were stuck, and the others.
fn play_round(edit draft: Draft, turns: [Turn], leeways: [Leeway]) -> (List<Turn>, List<Turn>) {
  var stuck = List<Turn>(), done = List<Turn>(), settled = Settled()
  for turn in turns {
    group = draft.groups[turn.group]
    if draft.settle(group, leeways[turn.group], settled, turn.has_jumped) {
      settled.add(group)
      done.push(turn)
    } else {
      stuck.push(turn)
    }
  }

  (stuck, done)
}

// Returns the order for the next round, or none if that's in doubt.
//
// A large group takes what it needs from a few members, so it may only get a few small groups stuck
// in each round, for thousands of rounds. It has more room than they do, so it's quicker to put it
// last. But its total may need some of them to follow it, and that's worth more rounds if the model
// could otherwise be refused.
fn Schedule.clear_order(self, draft: Draft, stuck: [Turn]) -> Order? {
  if @rounds_done < ordinary_rounds { return :stuck_first }
  if not stuck.all(turn => draft.is_declared(turn.group)) { return :large_last }

  // Putting the largest groups last would undo their jump.
  largest = @turns.map(turn => turn.size_class).max()
  if stuck.all(turn => turn.size_class == largest) { return :stuck_first }

  can_afford_another = (@rounds_done + 1) * @round_effort <= most_effort
  if can_afford_another { none } else { :large_last }
}

fn Schedule.outcome(self, stuck: [Turn]) -> Outcome {
  Outcome {
    jumped: @turns.filter(turn => turn.has_jumped).map(turn => turn.group),
    stuck: Set.of(stuck.map(turn => turn.group)),
    effort: @rounds_done * @round_effort,
  }
}

const class_ratio = 32

// A group is in class 0 with up to 32 records, in class 1 with up to 32 times that, and so on.
fn size_class(group: Group) -> Int {
  var class = 0, most = class_ratio
  while group.records.size > most {
    class += 1
    most *= class_ratio
  }

  class
}
