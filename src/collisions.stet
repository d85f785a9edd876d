// Decides which groups give way when their totals can't all be kept, and where `round` has to. A
// group is known here by its index in `all`, which is in the order of the layout's sums.
import graph { UnionFind }
import ./groups { Group }
import ./layout { Layout }
import ./leeway { Leeway }
import ./turns { Outcome }

// Returns each group's leeway. Only a declared total gets any, and only if it's stuck without it
// when no undeclared total is in its way.
pub fn leeways(
  plan: Layout,
  all: [Group],
  settle: fn([Size], [Leeway]) -> Outcome,
) -> List<Leeway> {
  every_group: List<Size> = List.filled_by(all.size, at => at)
  declared = every_group.filter(at => {
    all[at].rule(plan).total is not none and plan.kinds[all[at].kind].has_rounding()
  })

  var granted = List.filled(all.size, Leeway.nobody)
  for wider in [Leeway.members, Leeway.members_and_limits] {
    stuck = settle(declared, granted).stuck
    if stuck.is_empty() { return granted }
    for at in stuck { granted[at] = wider }
  }

  // A group that's still stuck may be blocked by others that keep to their sides.
  for tangle in stuck_tangles(plan, all, declared, settle(declared, granted).stuck) {
    for at in tangle { granted[at] = :members_and_limits }
  }

  granted
}

// Lists the tangles that have both a group with leeway and an undeclared total.
pub fn mixed_tangles(plan: Layout, all: [Group], leeways: [Leeway]) -> List<List<Size>> {
  every_group: List<Size> = List.filled_by(all.size, at => at)
  stuck = Set.of(every_group.filter(at => leeways[at] is not :nobody))
  stuck_tangles(plan, all, every_group, stuck)
    .filter(tangle => tangle.any(at => all[at].rule(plan).total is none))
}

// Many groups can all collide with one large one, which has to be settled again for each that's
// tried. Once that has taken this much effort, the groups in doubt give way together.
const search_effort = 1_000_000

// Returns the groups of `among` that are left out. One with a declared total refuses the model, and
// any other gives way. `settle` settles just the groups that it's given, afresh. Its last call with
// each group that's kept has all the kept groups that could be in its way.
pub fn resolve(
  plan: Layout,
  all: [Group],
  among: [Size],
  settle: fn([Size]) -> Outcome,
) -> List<Size> {
  var left_out = List<Size>(), effort = search_effort
  for tangle in stuck_tangles(plan, all, among, settle(among).stuck) {
    var kept = tangle.filter(at => all[at].rule(plan).total is not none)
    refused = settle(kept).stuck
    if not refused.is_empty() {
      left_out.append(refused.keys())
      continue
    }

    // A group is kept if it can be settled along with those that were kept before it. The groups
    // of one sum are tried together, and only taken apart if that fails.
    undeclared = tangle.filter(at => all[at].rule(plan).total is none)
    var waiting = undeclared.chunks_by(at => all[at].sum).map(batch => copy batch).reversed()
    var is_settled = true
    while waiting.pop() is some(batch) {
      if batch.is_empty() { continue }
      together = (kept + batch).sorted()
      outcome = settle(together)
      is_settled = outcome.stuck.is_empty()
      if is_settled {
        kept = together
        continue
      }

      // Where several are in one collision, half of them are tried at a time.
      var suspects = Set<Size>(), earlier = List<Size>(), later = List<Size>()
      for colliding in blame(plan, all, batch, outcome) {
        suspects.extend(colliding)
        if colliding.size == 1 or effort <= 0 {
          left_out.extend(colliding)
        } else {
          earlier.extend(colliding[..colliding.size / 2])
          later.extend(colliding[colliding.size / 2..])
        }
      }

      if not earlier.is_empty() { effort -= outcome.effort }
      waiting.append([later, earlier, batch.filter(at => not suspects.has(at))])
    }

    if not is_settled { _ = settle(kept) }
  }

  left_out
}

// Lists the groups of the batch that have a part in each collision. A group that never jumped was
// settled after those that did, so it isn't blamed unless no other can be.
fn blame(plan: Layout, all: [Group], batch: [Size], outcome: Outcome) -> List<List<Size>> {
  tried = Set.of(batch)
  blamed = stuck_tangles(plan, all, outcome.jumped.sorted(), outcome.stuck)
    .map(tangle => tangle.filter(at => tried.has(at)))
    .filter(colliding => not colliding.is_empty())
  if blamed.is_empty() { [copy batch] } else { blamed }
}

// Groups can only get in each other's way through a chain of limits in a record that they share. A
// tangle is the groups that are joined like that. This lists those with a group that's stuck.
fn stuck_tangles(plan: Layout, all: [Group], among: [Size], stuck: Set<Size>) -> List<List<Size>> {
  if stuck.is_empty() { return [] }

  var joined = UnionFind(), first_in_chain = Map<(Size, Size), Size>()
  for index, at in among {
    for (record, field) in all[at].cells(plan) {
      chain = plan.kinds[all[at].kind].chain_of(field) else continue
      _ = joined.union(index, first_in_chain.get_or_insert((record, chain.fields[0]), index))
    }
  }

  var tangles = Map<Size, List<Size>>()
  for index, root in joined.labels(among.size) {
    tangles.get_or_insert(root, []).push(among[index])
  }

  tangles.values().filter(tangle => tangle.any(at => stuck.has(at)))
}
