// Finds the mistakes in a model that rounding could hide, before anything is fitted.
import ./chains
import ./groups { Group }
import ./layout { Kind, Layout }
import ./model { Record }
import ./problem { Problem }

pub fn find(plan: Layout, all_groups: [Group], given: [Record]) -> List<Problem> {
  var problems = List<Problem>()
  for record in given {
    check_limits(plan.kinds[record.kind], record, edit problems)
    check_clamps(plan.kinds[record.kind], record, edit problems)
  }

  for group in all_groups { check_total(plan, group, given, edit problems) }

  problems
}

// Limits that the model itself has the wrong way round are a mistake that rounding mustn't hide.
fn check_limits(kind: Kind, given: Record, edit problems: List<Problem>) {
  for chain in kind.chains {
    (lower, upper) = chains.crossing(chain, given.cells) else continue
    message = "{given.describe(kind, lower)} is above {given.describe(kind, upper)}"
    problems.push(Problem { line: given.line, message })
  }
}

// A clamp changes the network, so it takes no other value with it unless the layout allows that.
fn check_clamps(kind: Kind, given: Record, edit problems: List<Problem>) {
  for chain in kind.chains {
    if chains.crossing(chain, given.cells) is not none { continue }
    for field in chain.fields {
      if kind.fields[field].column()?.allows_clamp == true { continue }
      clamped = chains.clamp_followed(kind, field, given.cells) else continue
      message = "{given.describe(kind, field)} would have to follow {given.describe(kind, clamped)}, which is clamped"
      problems.push(Problem { line: given.line, message })
    }
  }
}

// A model that's far from its declared total has a mistake, which rounding mustn't hide.
fn check_total(plan: Layout, group: Group, given: [Record], edit problems: List<Problem>) {
  declared = group.rule(plan).total else return
  total = group.total(plan, given)
  if total.distance(declared.value).is_at_most(declared.tolerance) { return }
  wanted = "within {declared.tolerance} of {declared.value}"
  message = "{group.label(plan, given)} adds up to {total}, which isn't {wanted}"
  problems.push(Problem { line: given[group.records[0]].line, message })
}
