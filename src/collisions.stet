// Decides which groups are left out when their totals can't all be kept. One with a declared total
// then refuses the model, and any other gives way.
import ./draft { Draft }
import ./leeway { Leeway }
import ./tangles
import ./turns { Outcome }

// Many groups can all collide with one large one, which has to be settled again for each that's
// tried. Once that has taken this much effort, the groups in doubt give way together.
pub type Budget { effort: Int }

pub fn Budget.new() -> Budget { Budget { effort: 1_000_000 } }

// Settles as many of these groups as can be, and returns the others.
pub fn resolve(edit draft: Draft, among: [Size], leeways: [Leeway]) -> Set<Size> {
  var left_out = Set<Size>(), budget = Budget()
  stuck = turns.settle(edit draft, among, leeways).stuck
  for tangle in tangles.around(draft, among, stuck) {
    declared = tangle.filter(at => draft.is_declared(at))
    refused = turns.settle(edit draft, declared, leeways).stuck
    left_out.add_all(refused)
    if not refused.is_empty() or declared.size == tangle.size { continue }

    gave_way = add_undeclared(edit draft, tangle, leeways, edit budget)
    if declared.size + gave_way.size == tangle.size {
      _ = turns.settle(edit draft, declared, leeways)
    }

    left_out.add_all(gave_way)
  }

  left_out
}

// Adds as many of a tangle's undeclared totals as can be settled beside its declared ones, and
// returns those that give way. If any is kept, the draft is left with values for all the kept
// groups. If none is, the caller has to give the declared ones their values again.
pub fn add_undeclared(
  edit draft: Draft,
  tangle: [Size],
  leeways: [Leeway],
  edit budget: Budget,
) -> Set<Size> {
  undeclared = tangle.filter(at => not draft.is_declared(at))
  var kept = tangle.filter(at => draft.is_declared(at)), gave_way = Set<Size>(), is_settled = false

  // A group is kept if it can be settled along with those that were kept before it. The groups of
  // one sum are tried together, and only taken apart if that fails.
  var waiting = undeclared.chunks_by(at => draft.groups[at].sum).map(batch => copy batch).reversed()
  while waiting.pop() is some(batch) {
    if batch.is_empty() { continue }
    together = (kept + batch).sorted()
    outcome = turns.settle(edit draft, together, leeways)
    is_settled = outcome.stuck.is_empty()
    if is_settled {
      kept = together
      continue
    }

    // Where several are in one collision, half of them are tried at a time.
    var suspects = Set<Size>(), earlier = List<Size>(), later = List<Size>()
    for colliding in blame(draft, batch, outcome) {
      suspects.extend(colliding)
      if colliding.size == 1 or budget.effort <= 0 {
        gave_way.extend(colliding)
      } else {
        earlier.extend(colliding[..colliding.size / 2])
        later.extend(colliding[colliding.size / 2..])
      }
    }

    if not earlier.is_empty() { budget.effort -= outcome.effort }
    waiting.append([later, earlier, batch.filter(at => not suspects.has(at))])
  }

  if not is_settled and gave_way.size < undeclared.size {
    _ = turns.settle(edit draft, kept, leeways)
  }

  gave_way
}

// Lists the groups of the batch that have a part in each collision. A group that never jumped was
// settled after those that did, so it isn't blamed unless no other can be.
fn blame(draft: Draft, batch: [Size], outcome: Outcome) -> List<List<Size>> {
  tried = Set.of(batch)
  blamed = tangles.around(draft, outcome.jumped.sorted(), outcome.stuck)
    .map(tangle => tangle.filter(at => tried.has(at)))
    .filter(colliding => not colliding.is_empty())
  if blamed.is_empty() { [copy batch] } else { blamed }
}
