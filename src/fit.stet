// Decides the value that each number of the model is written as.
part proofs/fit

import ./chains
import ./collisions { Outcome }
import ./fairness { are_fair, is_fair, is_tied }
import ./groups { Group }
import ./layout { Kind, Layout }
import ./leeway { Leeway, WrongSides }
import ./limits { Link }
import ./mistakes
import ./model { Cell, Record }
import ./number { Number }
import ./problem { Problem }
import ./rounding
import ./rules
import ./sums { Member }

// Returns the records with a value in each numeric cell that its field can spell. Each starts
// as its field rounds it. Then the groups are settled, and last the limits make room for them.
pub fn fit(plan: Layout, given: [Record]) -> List<Record> {
  claim if succeeds { are_fair(plan, given, result) }

  var problems = List<Problem>()
  var written = rounding.all_rounded(plan, given, edit problems)
  all_groups = groups.gather(given)
  problems.append(mistakes.find(plan, all_groups, given))
  problem.refuse_if_any(problems)

  left_out = settle_all(plan, all_groups, given, edit written)
  for at, group in all_groups {
    declared = group.rule(plan).total else continue
    if left_out.has(at) { problems.push(unsettled(plan, group, declared.value, given)) }
  }

  problem.refuse_if_any(problems)
  problem.refuse_if_any(finish(plan, all_groups, left_out, given, edit written))
  written
}

// The groups that were left out give way, and the limits make room for the others. Returns the
// limits that can't be put in order.
fn finish(
  plan: Layout,
  all: [Group],
  left_out: Set<Size>,
  given: [Record],
  edit written: [Record],
) -> List<Problem> {
  proved require are_fair(plan, given, written)
    and every group in all { groups.are_of_kind(group.records, group.kind, given) }
  claim are_fair(plan, given, written)

  var settled_sums = List.filled(given.size, List<Size>()), problems = List<Problem>()
  for at, group in all {
    if left_out.has(at) {
      give_way(plan, group, given, edit written)
    } else {
      for record in group.records { settled_sums[record].push(group.sum) }
    }
  }

  for at, record in given {
    order_limits(
      plan.kinds[record.kind],
      at,
      settled_sums[at],
      record,
      edit written[at],
      edit problems,
    )
  }

  problems
}

fn order_limits(
  kind: Kind,
  record: Size,
  settled_sums: [Size],
  given: Record,
  edit written: Record,
  edit problems: List<Problem>,
) {
  proved require is_fair(kind, given.cells, written.cells)
  claim is_fair(kind, given.cells, written.cells)

  for chain in kind.chains {
    invariant is_fair(kind, given.cells, written.cells)

    if chains.crossing(chain, written.cells) is none { continue }
    values = limits.arrange(links(kind, record, chain.fields, given, written, settled_sums)) else {
      names = chain.fields.map(at => given.describe(kind, at)).join(", ")
      problems.push(Problem { line: given.line, message: "no spellings keep {names} in order" })
      continue
    }

    for index, at in chain.fields {
      if written.cells[at] is :value(_) { written.cells[at] = :value(values[index]) }
    }
  }
}

// The values in the settled sums can no longer move, and an integer never could.
fn links(
  kind: Kind,
  record: Size,
  fields: [Size],
  given: Record,
  written: Record,
  settled_sums: [Size],
) -> List<Link> {
  from kind
  proved require is_fair(kind, given.cells, written.cells)
  claim result.size == fields.size
  claim every index, at in fields {
    every value: Number {
      if result[index].allows(value) { may_become(kind, at, given.cells, value) }
    }
  }

  fields.map(at => Link {
    cell: (record, at),
    column: kind.fields[at].column() else panic("a chain has only numeric fields"),
    given: given.cells[at].number(),
    written: written.cells[at].number(),
    is_settled: kind.fields[at].content is :integer(_)
      or (kind.sum_of(at) is some(sum) and settled_sums.has(sum)),
  })
}

// Settles as many groups as can be, and returns the indexes of the others.
fn settle_all(plan: Layout, all: [Group], given: [Record], edit written: [Record]) -> Set<Size> {
  proved require are_fair(plan, given, written)
    and every group in all { groups.are_of_kind(group.records, group.kind, given) }
  claim are_fair(plan, given, written)

  leeways = collisions.leeways(plan, all, (chosen, tried) => {
    take_turns(plan, all, chosen, tried, given, edit written)
  })

  left_out = Set.of(collisions.resolve(plan, all, List.filled_by(all.size, at => at), chosen => {
    take_turns(plan, all, chosen, leeways, given, edit written)
  }))

  keep_sides(plan, all, leeways, left_out, given, edit written)
}

// A declared total that sets `round` aside can't tell what that costs beside an undeclared one. So
// where they share limits, this counts the values on the wrong side with the undeclared totals and
// without. If they add any, that tangle is settled again, held to the sides that it has without
// them. Returns the groups that are then left out.
fn keep_sides(
  plan: Layout,
  all: [Group],
  leeways: [Leeway],
  left_out: Set<Size>,
  given: [Record],
  edit written: [Record],
) -> Set<Size> {
  proved require are_fair(plan, given, written)
    and every group in all { groups.are_of_kind(group.records, group.kind, given) }
  claim are_fair(plan, given, written)

  tangles = collisions.mixed_tangles(plan, all, leeways)
  if tangles.is_empty() { return left_out }

  every_group: List<Size> = List.filled_by(all.size, at => at)
  undeclared = Set.of(every_group.filter(at => all[at].rule(plan).total is none))
  var alone = copy written, together = copy written
  refused = collisions.resolve(
    plan,
    all,
    every_group.filter(at => not undeclared.has(at)),
    chosen => { take_turns(plan, all, chosen, leeways, given, edit alone) },
  )

  if not refused.is_empty() { return left_out }
  _ = finish(plan, all, undeclared, given, edit alone)
  _ = finish(plan, all, left_out, given, edit together)
  var held = copy leeways, again = List<Size>()
  for tangle in tangles {
    cells = tangle.flat_map(at => all[at].cells_and_limits(plan))
    needed = Frozen.of(find_wrong_sides(plan, cells, given, alone))
    if find_wrong_sides(plan, cells, given, together).size <= needed.size { continue }
    for at in tangle { held[at] = :held(leeways[at], needed) }
    again.extend(tangle)
  }

  again.sort()
  still_out = collisions.resolve(plan, all, again, chosen => {
    if undeclared.has_any(Set.of(chosen)) {
      return take_turns(plan, all, chosen, held, given, edit written)
    }

    // A search that's held could miss the values that these are known to have.
    for at in chosen { copy_group(plan, all[at], given, alone, edit written) }
    Outcome { jumped: [], stuck: Set(), effort: 0 }
  })

  left_out.difference(Set.of(again)).union(Set.of(still_out))
}

fn find_wrong_sides(
  plan: Layout,
  cells: [(Size, Size)],
  given: [Record],
  written: [Record],
) -> WrongSides {
  var found: WrongSides = Map()
  for (record, field) in cells {
    column = plan.kinds[given[record].kind].fields[field].column() else continue
    (before, after) = (given[record].cells[field].number(), written[record].cells[field].number())
    if column.rounding.is_broken_by(before, after) { found[(record, field)] = after }
  }

  found
}

fn copy_group(
  plan: Layout,
  group: Group,
  given: [Record],
  source: [Record],
  edit written: [Record],
) {
  proved require are_fair(plan, given, written) and are_fair(plan, given, source)
  claim are_fair(plan, given, written)

  for (record, field) in group.cells(plan) {
    written[record].cells[field] = source[record].cells[field]
  }
}

// Groups that only get in each other's way a few at a time are settled well within these.
const many_rounds = 8
const many_records = 32

// A group is in class 0 with up to 32 records, in class 1 with up to 32 times that, and so on.
fn size_class(group: Group) -> Int {
  var class = 0, most = many_records
  while group.records.size > most {
    class += 1
    most *= many_records
  }

  class
}

// A group's place in the order of settling. `group` is its index.
data Turn { group: Size, was_stuck: Bool }

// Settles the chosen groups in turn. A declared total that's stuck after the large groups were put
// last may have needed small ones to follow it, so it gets as many more rounds as can be afforded.
fn take_turns(
  plan: Layout,
  all: [Group],
  chosen: [Size],
  leeways: [Leeway],
  given: [Record],
  edit written: [Record],
) -> Outcome {
  proved require are_fair(plan, given, written)
    and every group in all { groups.are_of_kind(group.records, group.kind, given) }
  claim are_fair(plan, given, written)

  (outcome, ran_out) = take_rounds(plan, all, chosen, leeways, many_rounds, given, edit written)
  if not ran_out or outcome.stuck.all(at => all[at].rule(plan).total is none) { return outcome }
  patience = collisions.search_effort / chosen.sum(at => all[at].records.size)
  if patience <= many_rounds { return outcome }
  take_rounds(plan, all, chosen, leeways, patience, given, edit written).0
}

// One group's values may leave no room for another's, through the limits between them. So those
// that are stuck go first in another round, until no more get stuck. This also returns whether its
// `patience` ran out, which is how many rounds it has while only declared totals get stuck.
fn take_rounds(
  plan: Layout,
  all: [Group],
  chosen: [Size],
  leeways: [Leeway],
  patience: Int,
  given: [Record],
  edit written: [Record],
) -> (Outcome, Bool) {
  proved require are_fair(plan, given, written)
    and every group in all { groups.are_of_kind(group.records, group.kind, given) }
  claim are_fair(plan, given, written)

  var turns = chosen.map(group => Turn { group, was_stuck: false }), rounds = 0, ran_out = false
  loop {
    rounds += 1
    var stuck = List<Turn>(), done = List<Turn>(), settled_sums = Map<Size, List<Size>>()
    for turn in turns {
      group = all[turn.group]
      if settle(plan, group, turn, leeways[turn.group], settled_sums, given, edit written) {
        for record in group.records { settled_sums.get_or_insert(record, []).push(group.sum) }
        done.push(turn)
      } else {
        stuck.push(turn)
      }
    }

    if stuck.all(turn => turn.was_stuck) {
      jumped = turns.filter(turn => turn.was_stuck).map(turn => turn.group)
      effort = rounds * chosen.sum(at => all[at].records.size)
      return (Outcome { jumped, stuck: Set.of(stuck.map(turn => turn.group)), effort }, ran_out)
    }

    turns = stuck.map(turn => Turn { ..turn, was_stuck: true }) + done

    // A large group takes what it needs from a few members, so it may only get a few small groups
    // stuck in each round, for thousands of rounds. It has more room than they do, so it goes last.
    if rounds < many_rounds { continue }
    if stuck.all(turn => all[turn.group].rule(plan).total is not none) {
      largest = chosen.map(at => size_class(all[at])).max()
      if rounds < patience or stuck.all(turn => size_class(all[turn.group]) == largest) { continue }
      ran_out = true
    }

    turns.sort_by(turn => size_class(all[turn.group]))
  }
}

// Returns false if no values were found that make the group's total. `settled_sums` lists each
// record's sums that have had their turn.
fn settle(
  plan: Layout,
  group: Group,
  turn: Turn,
  granted: Leeway,
  settled_sums: Map<Size, List<Size>>,
  given: [Record],
  edit written: [Record],
) -> Bool {
  proved require are_fair(plan, given, written)
    and groups.are_of_kind(group.records, group.kind, given)
  claim are_fair(plan, given, written)

  declared = group.rule(plan).total?.value
  cells =
    group.cells(plan).filter(((record, field)) => not given[record].cells[field].number().is_zero())
  if cells.is_empty() { return declared is none or declared == number.zero() }

  kind = plan.kinds[group.kind]
  prove every (record, field) in cells {
    record < given.size
      and given[record].kind == group.kind
      and is_tied(kind, field)
      and given[record].cells.get(field) is some(:value(_))
  }

  var members = List<Member>()
  for at, (record, field) in cells {
    invariant members.size == at and every i in 0..at {
      has_fair_room(kind, cells[i].1, given[cells[i].0].cells, members[i])
    }

    settled = settled_sums.get(record) else []
    next = member(kind, settled, record, field, granted, given[record], written[record])
    members.push(next else return false)
  }

  // A group that has jumped its turn takes no room from the others unless it has to.
  unmoved = if turn.was_stuck { sums.closest(members, declared) } else { none }
  values = unmoved else sums.settle(members, declared) else return false
  for at, (record, field) in cells {
    invariant are_fair(plan, given, written)

    proof room_is_fair(kind, field, given[record].cells, members[at], values[at])
    written[record].cells[field] = :value(values[at])
  }

  true
}

// A member may only have values that its record's limits can still be put in order around.
fn member(
  kind: Kind,
  settled_sums: [Size],
  record: Size,
  field: Size,
  granted: Leeway,
  given: Record,
  written: Record,
) -> Member? {
  from kind, granted
  proved require is_fair(kind, given.cells, written.cells)
  claim if result is some(found) { has_fair_room(kind, field, given.cells, found) }

  fields: List<Size> = if kind.chain_of(field) is some(chain) { copy chain.fields } else { [field] }
  index = fields.find(field) else panic("a field is in its own chain")
  (low, high) = try granted.room(links(kind, record, fields, given, written, settled_sums), index)
  column = kind.fields[field].column() else panic("a sum has only numeric fields")
  Member { column, given: given.cells[field].number(), low, high, leeway: granted }
}

// Puts the group's members back at their rounded values, where those with no sum start from.
fn give_way(plan: Layout, group: Group, given: [Record], edit written: [Record]) {
  proved require are_fair(plan, given, written)
    and groups.are_of_kind(group.records, group.kind, given)
  claim are_fair(plan, given, written)

  for (record, field) in group.cells(plan) {
    invariant are_fair(plan, given, written)

    :number(column) =
      plan.kinds[group.kind].fields[field].content else panic("a sum has only number fields")
    :value(before) = given[record].cells[field] else continue
    written[record].cells[field] =
      :value(column.rounded(before) else panic("a member fits its field"))
  }
}

fn unsettled(plan: Layout, group: Group, total: Number, given: [Record]) -> Problem {
  goal = "{group.label(plan, given)} add up to {total}"
  message = "found no spellings that make {goal}, with no value turned to zero or past a limit"
  Problem { line: given[group.records[0]].line, message }
}
