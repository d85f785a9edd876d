// Decides the value that each number of the model is written as.
//
// The groups are settled by these modules, each of which only calls the ones below it:
//   sides       where `round` gives way to a total
//   collisions  which groups give way to others
//   turns       the order that groups are settled in
//   draft       the values so far, and the room that they leave for one more group
//   sums        one group's values, within that room
import ./collisions
import ./draft { Draft }
import ./fairness
import ./groups { Group }
import ./layout { Layout }
import ./mistakes
import ./model { Record }
import ./number { Number }
import ./problem { Problem }
import ./rounding
import ./sides

// Returns the records with a value in each numeric cell that its field can spell. Each starts
// as its field rounds it. Then the groups are settled, and last the limits make room for them.
pub fn fit(plan: Layout, given: [Record]) -> List<Record> {
  claim if succeeds { fairness.are_fair(plan, given, result) }

  var problems = List<Problem>()
  rounded = rounding.all_rounded(plan, given, edit problems)
  all_groups = groups.gather(given)
  problems.append(mistakes.find(plan, all_groups, given))
  problem.refuse_if_any(problems)

  var draft = Draft(plan, given, all_groups, rounded)
  left_out = settle_all(edit draft)
  for at, group in all_groups {
    declared = group.rule(plan).total else continue
    if left_out.has(at) { problems.push(unsettled(plan, group, declared.value, given)) }
  }

  problem.refuse_if_any(problems)
  problem.refuse_if_any(draft.finish(left_out))
  draft.into_records()
}

// Settles as many groups as can be, and returns the indexes of the others.
fn settle_all(edit draft: Draft) -> Set<Size> {
  leeways = sides.grant_leeways(edit draft)
  left_out = collisions.resolve(edit draft, draft.every_group(), leeways)
  sides.repair(edit draft, leeways, left_out)
}

fn unsettled(plan: Layout, group: Group, total: Number, given: [Record]) -> Problem {
  goal = "{group.label(plan, given)} add up to {total}"
  message = "found no spellings that make {goal}, with no value turned to zero or past a limit"
  Problem { line: given[group.records[0]].line, message }
}
