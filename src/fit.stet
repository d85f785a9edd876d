// Decides the value that each number of the model is written as.
import ./collisions { Outcome }
import ./draft { Draft, Settled }
import ./fairness
import ./groups { Group }
import ./layout { Layout }
import ./leeway { Leeway }
import ./mistakes
import ./model { Record }
import ./number { Number }
import ./problem { Problem }
import ./rounding

// Returns the records with a value in each numeric cell that its field can spell. Each starts
// as its field rounds it. Then the groups are settled, and last the limits make room for them.
pub fn fit(plan: Layout, given: [Record]) -> List<Record> {
  claim if succeeds { fairness.are_fair(plan, given, result) }

  var problems = List<Problem>()
  rounded = rounding.all_rounded(plan, given, edit problems)
  all_groups = groups.gather(given)
  problems.append(mistakes.find(plan, all_groups, given))
  problem.refuse_if_any(problems)

  var draft = Draft(plan, given, all_groups, rounded)
  left_out = settle_all(edit draft)
  for at, group in all_groups {
    declared = group.rule(plan).total else continue
    if left_out.has(at) { problems.push(unsettled(plan, group, declared.value, given)) }
  }

  problem.refuse_if_any(problems)
  problem.refuse_if_any(draft.finish(left_out))
  draft.into_records()
}

// Settles as many groups as can be, and returns the indexes of the others.
fn settle_all(edit draft: Draft) -> Set<Size> {
  (plan, all) = (draft.plan, draft.groups)
  leeways =
    collisions.leeways(plan, all, (chosen, tried) => { take_turns(edit draft, chosen, tried) })

  left_out = Set.of(collisions.resolve(plan, all, List.filled_by(all.size, at => at), chosen => {
    take_turns(edit draft, chosen, leeways)
  }))

  keep_sides(edit draft, leeways, left_out)
}

// A declared total that sets `round` aside can't tell what that costs beside an undeclared one. So
// where they share limits, this counts the values on the wrong side with the undeclared totals and
// without. If they add any, that tangle is settled again, held to the sides that it has without
// them. Returns the groups that are then left out.
fn keep_sides(edit draft: Draft, leeways: [Leeway], left_out: Set<Size>) -> Set<Size> {
  (plan, all) = (draft.plan, draft.groups)
  tangles = collisions.mixed_tangles(plan, all, leeways)
  if tangles.is_empty() { return left_out }

  every_group: List<Size> = List.filled_by(all.size, at => at)
  undeclared = Set.of(every_group.filter(at => all[at].rule(plan).total is none))
  var alone = copy draft
  refused = collisions.resolve(
    plan,
    all,
    every_group.filter(at => not undeclared.has(at)),
    chosen => { take_turns(edit alone, chosen, leeways) },
  )

  if not refused.is_empty() { return left_out }
  var held = copy leeways, again = List<Size>()
  for tangle in tangles {
    needed = Frozen.of(alone.wrong_sides(tangle, undeclared))
    if draft.wrong_sides(tangle, left_out).size <= needed.size { continue }
    for at in tangle { held[at] = :held(leeways[at], needed) }
    again.extend(tangle)
  }

  again.sort()
  still_out = collisions.resolve(plan, all, again, chosen => {
    if undeclared.has_any(Set.of(chosen)) { return take_turns(edit draft, chosen, held) }

    // A search that's held could miss the values that these are known to have.
    for at in chosen { draft.copy_group(all[at], alone) }
    Outcome { jumped: [], stuck: Set(), effort: 0 }
  })

  left_out.difference(Set.of(again)).union(Set.of(still_out))
}

// Groups that only get in each other's way a few at a time are settled well within these.
const many_rounds = 8
const many_records = 32

// A group is in class 0 with up to 32 records, in class 1 with up to 32 times that, and so on.
fn size_class(group: Group) -> Int {
  var class = 0, most = many_records
  while group.records.size > most {
    class += 1
    most *= many_records
  }

  class
}

// A group's place in the order of settling. `group` is its index.
data Turn { group: Size, was_stuck: Bool }

// Settles the chosen groups in turn. A declared total that's stuck after the large groups were put
// last may have needed small ones to follow it, so it gets as many more rounds as can be afforded.
fn take_turns(edit draft: Draft, chosen: [Size], leeways: [Leeway]) -> Outcome {
  (plan, all) = (draft.plan, draft.groups)
  (outcome, ran_out) = take_rounds(edit draft, chosen, leeways, many_rounds)
  if not ran_out or outcome.stuck.all(at => all[at].rule(plan).total is none) { return outcome }
  patience = collisions.search_effort / chosen.sum(at => all[at].records.size)
  if patience <= many_rounds { return outcome }
  take_rounds(edit draft, chosen, leeways, patience).0
}

// One group's values may leave no room for another's, through the limits between them. So those
// that are stuck go first in another round, until no more get stuck. This also returns whether its
// `patience` ran out, which is how many rounds it has while only declared totals get stuck.
fn take_rounds(
  edit draft: Draft,
  chosen: [Size],
  leeways: [Leeway],
  patience: Int,
) -> (Outcome, Bool) {
  (plan, all) = (draft.plan, draft.groups)
  var turns = chosen.map(group => Turn { group, was_stuck: false }), rounds = 0, ran_out = false
  loop {
    rounds += 1
    var stuck = List<Turn>(), done = List<Turn>(), settled = Settled()
    for turn in turns {
      group = all[turn.group]
      if draft.settle(group, leeways[turn.group], settled, turn.was_stuck) {
        settled.add(group)
        done.push(turn)
      } else {
        stuck.push(turn)
      }
    }

    if stuck.all(turn => turn.was_stuck) {
      jumped = turns.filter(turn => turn.was_stuck).map(turn => turn.group)
      effort = rounds * chosen.sum(at => all[at].records.size)
      return (Outcome { jumped, stuck: Set.of(stuck.map(turn => turn.group)), effort }, ran_out)
    }

    turns = stuck.map(turn => Turn { ..turn, was_stuck: true }) + done

    // A large group takes what it needs from a few members, so it may only get a few small groups
    // stuck in each round, for thousands of rounds. It has more room than they do, so it goes last.
    if rounds < many_rounds { continue }
    if stuck.all(turn => all[turn.group].rule(plan).total is not none) {
      largest = chosen.map(at => size_class(all[at])).max()
      if rounds < patience or stuck.all(turn => size_class(all[turn.group]) == largest) { continue }
      ran_out = true
    }

    turns.sort_by(turn => size_class(all[turn.group]))
  }
}

fn unsettled(plan: Layout, group: Group, total: Number, given: [Record]) -> Problem {
  goal = "{group.label(plan, given)} add up to {total}"
  message = "found no spellings that make {goal}, with no value turned to zero or past a limit"
  Problem { line: given[group.records[0]].line, message }
}
