// Decides the value that each number of the model is written as.
import ./collisions
import ./draft { Draft }
import ./fairness
import ./groups { Group }
import ./layout { Layout }
import ./leeway { Leeway }
import ./mistakes
import ./model { Record }
import ./number { Number }
import ./problem { Problem }
import ./rounding
import ./turns { Outcome }

// Returns the records with a value in each numeric cell that its field can spell. Each starts
// as its field rounds it. Then the groups are settled, and last the limits make room for them.
pub fn fit(plan: Layout, given: [Record]) -> List<Record> {
  claim if succeeds { fairness.are_fair(plan, given, result) }

  var problems = List<Problem>()
  rounded = rounding.all_rounded(plan, given, edit problems)
  all_groups = groups.gather(given)
  problems.append(mistakes.find(plan, all_groups, given))
  problem.refuse_if_any(problems)

  var draft = Draft(plan, given, all_groups, rounded)
  left_out = settle_all(edit draft)
  for at, group in all_groups {
    declared = group.rule(plan).total else continue
    if left_out.has(at) { problems.push(unsettled(plan, group, declared.value, given)) }
  }

  problem.refuse_if_any(problems)
  problem.refuse_if_any(draft.finish(left_out))
  draft.into_records()
}

// Settles as many groups as can be, and returns the indexes of the others.
fn settle_all(edit draft: Draft) -> Set<Size> {
  (plan, all) = (draft.plan, draft.groups)
  leeways =
    collisions.leeways(plan, all, (chosen, tried) => { turns.settle(edit draft, chosen, tried) })

  left_out = Set.of(collisions.resolve(plan, all, List.filled_by(all.size, at => at), chosen => {
    turns.settle(edit draft, chosen, leeways)
  }))

  keep_sides(edit draft, leeways, left_out)
}

// A declared total that sets `round` aside can't tell what that costs beside an undeclared one. So
// where they share limits, this counts the values on the wrong side with the undeclared totals and
// without. If they add any, that tangle is settled again, held to the sides that it has without
// them. Returns the groups that are then left out.
fn keep_sides(edit draft: Draft, leeways: [Leeway], left_out: Set<Size>) -> Set<Size> {
  (plan, all) = (draft.plan, draft.groups)
  tangles = collisions.mixed_tangles(plan, all, leeways)
  if tangles.is_empty() { return left_out }

  every_group: List<Size> = List.filled_by(all.size, at => at)
  undeclared = Set.of(every_group.filter(at => all[at].rule(plan).total is none))
  var alone = copy draft
  refused = collisions.resolve(
    plan,
    all,
    every_group.filter(at => not undeclared.has(at)),
    chosen => { turns.settle(edit alone, chosen, leeways) },
  )

  if not refused.is_empty() { return left_out }
  var held = copy leeways, again = List<Size>()
  for tangle in tangles {
    needed = Frozen.of(alone.wrong_sides(tangle, undeclared))
    if draft.wrong_sides(tangle, left_out).size <= needed.size { continue }
    for at in tangle { held[at] = :held(leeways[at], needed) }
    again.extend(tangle)
  }

  again.sort()
  still_out = collisions.resolve(plan, all, again, chosen => {
    if undeclared.has_any(Set.of(chosen)) { return turns.settle(edit draft, chosen, held) }

    // A search that's held could miss the values that these are known to have.
    for at in chosen { draft.copy_group(all[at], alone) }
    Outcome { jumped: [], stuck: Set(), effort: 0 }
  })

  left_out.difference(Set.of(again)).union(Set.of(still_out))
}

fn unsettled(plan: Layout, group: Group, total: Number, given: [Record]) -> Problem {
  goal = "{group.label(plan, given)} add up to {total}"
  message = "found no spellings that make {goal}, with no value turned to zero or past a limit"
  Problem { line: given[group.records[0]].line, message }
}
