// Groups can only get in each other's way through a chain of limits in a record that they share. A
// tangle is the groups that are joined like that, so each tangle can be settled on its own.
import graph { UnionFind }
import ./draft { Draft }

// Splits these groups into tangles, and returns the ones that have any of the wanted groups.
pub fn around(draft: Draft, among: [Size], wanted: Set<Size>) -> List<List<Size>> {
  if wanted.is_empty() { return [] }

  var joined = UnionFind(), first_in_chain = Map<(Size, Size), Size>()
  for index, at in among {
    group = draft.groups[at]
    for (record, field) in group.cells(draft.plan) {
      chain = draft.plan.kinds[group.kind].chain_of(field) else continue
      _ = joined.union(index, first_in_chain.get_or_insert((record, chain.fields[0]), index))
    }
  }

  var tangles = Map<Size, List<Size>>()
  for index, root in joined.labels(among.size) {
    tangles.get_or_insert(root, []).push(among[index])
  }

  tangles.values().filter(tangle => tangle.any(at => wanted.has(at)))
}
