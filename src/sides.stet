// Decides where `round` gives way. A declared total gets the leeway that it needs, and an
// undeclared one never leaves more values on the wrong side than there would be without it.
import ./collisions { Budget }
import ./draft { Draft }
import ./fairness { are_fair }
import ./leeway { Leeway }
import ./tangles
import ./turns

// Returns each group's leeway. Only a declared total gets any, and only if it's stuck without it
// when no undeclared total is in its way.
pub fn grant_leeways(edit draft: Draft) -> List<Leeway> {
  declared = draft.every_group().filter(at => {
    draft.is_declared(at) and draft.plan.kinds[draft.groups[at].kind].has_rounding()
  })

  var granted = List.filled(draft.groups.size, Leeway.nobody)
  for wider in [Leeway.members, Leeway.members_and_limits] {
    stuck = turns.settle(edit draft, declared, granted).stuck
    if stuck.is_empty() { return granted }
    for at in stuck { granted[at] = wider }
  }

  // A group that's still stuck may be blocked by others that keep to their sides.
  stuck = turns.settle(edit draft, declared, granted).stuck
  for tangle in tangles.around(draft, declared, stuck) {
    for at in tangle { granted[at] = :members_and_limits }
  }

  granted
}

// A declared total that sets `round` aside can't tell what that costs beside an undeclared one. So
// where they share limits, this counts the values on the wrong side with the undeclared totals and
// without. If they add any, that tangle is settled again, held to the sides that it has without
// them. Returns the groups that are then left out.
pub fn repair(edit draft: Draft, leeways: [Leeway], left_out: Set<Size>) -> Set<Size> {
  mixed = mixed_tangles(draft, leeways)
  if mixed.is_empty() { return left_out }

  declared = draft.every_group().filter(at => draft.is_declared(at))
  undeclared = Set.of(draft.every_group().filter(at => not draft.is_declared(at)))
  var declared_alone = copy draft
  if not collisions.resolve(edit declared_alone, declared, leeways).is_empty() { return left_out }

  var held = copy leeways, worse = List<Size>()
  for tangle in mixed {
    needed = Frozen.of(declared_alone.wrong_sides(tangle, undeclared))
    if draft.wrong_sides(tangle, left_out).size <= needed.size { continue }
    for at in tangle { held[at] = :held(leeways[at], needed) }
    worse.extend(tangle)
  }

  gave_way = settle_held(edit draft, worse.sorted(), held, declared_alone)
  left_out.difference(Set.of(worse)).union(gave_way)
}

// Lists the tangles that have both a group with leeway and an undeclared total.
fn mixed_tangles(draft: Draft, leeways: [Leeway]) -> List<List<Size>> {
  with_leeway = Set.of(draft.every_group().filter(at => leeways[at] is not :nobody))
  tangles.around(draft, draft.every_group(), with_leeway)
    .filter(tangle => tangle.any(at => not draft.is_declared(at)))
}

// Returns the groups that give way. No declared total is refused here: a search that's held could
// miss the values that it's known to have, so it takes those if no undeclared total can be kept.
fn settle_held(
  edit draft: Draft,
  among: [Size],
  held: [Leeway],
  declared_alone: Draft,
) -> Set<Size> {
  proved require are_fair(draft.plan, draft.given, declared_alone.written)

  var left_out = Set<Size>(), budget = Budget()
  stuck = turns.settle(edit draft, among, held).stuck
  for tangle in tangles.around(draft, among, stuck) {
    declared = tangle.filter(at => draft.is_declared(at))
    gave_way = collisions.add_undeclared(edit draft, tangle, held, edit budget)
    if declared.size + gave_way.size == tangle.size {
      for at in declared { draft.copy_group(draft.groups[at], declared_alone) }
    }

    left_out.add_all(gave_way)
  }

  left_out
}
