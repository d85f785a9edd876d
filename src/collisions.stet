// Decides which groups give way when their totals can't all be kept.
import graph { UnionFind }
import ./groups { Group }
import ./layout { Layout }

// Returns the groups that are left out. One with a declared total refuses the model, and any other
// gives way. Groups are known by their indexes in `all`, and `stuck` are those that had no room
// when all of them were settled. `settle` settles just the ones that it's given, afresh, and
// returns those that are stuck. Its last call for each tangle has the groups that are kept.
pub fn resolve(
  plan: Layout,
  all: [Group],
  stuck: Set<Size>,
  settle: fn([Size]) -> List<Size>,
) -> List<Size> {
  var left_out = List<Size>()
  if stuck.is_empty() { return left_out }
  for tangle in tangles(plan, all) {
    if not tangle.any(at => stuck.has(at)) { continue }
    var kept = tangle.filter(at => all[at].rule(plan).total is not none)
    refused = settle(kept)
    if not refused.is_empty() {
      left_out.append(refused)
      continue
    }

    // A group is kept if it can be settled along with all that outrank it and were kept.
    for at in tangle.filter(at => all[at].rule(plan).total is none) {
      together = (kept + [at]).sorted()
      if settle(together).is_empty() { kept = together } else { left_out.push(at) }
    }

    _ = settle(kept)
  }

  left_out
}

// Groups can only get in each other's way through a chain of limits in a record that they share.
// This lists the sets of groups that are joined like that, each in the order of `all`.
fn tangles(plan: Layout, all: [Group]) -> List<List<Size>> {
  var joined = UnionFind(), first_in_chain = Map<(Size, Size), Size>()
  for at, group in all {
    for (record, field) in group.cells(plan) {
      chain = plan.kinds[group.kind].chain_of(field) else continue
      _ = joined.union(at, first_in_chain.get_or_insert((record, chain.fields[0]), at))
    }
  }

  var found = Map<Size, List<Size>>()
  for at, root in joined.labels(all.size) { found.get_or_insert(root, []).push(at) }
  found.values()
}
