// A model that's being fitted. Only this module changes its values, so the claim on Draft holds
// whichever groups the other modules try, in whatever order.
part proofs/draft

import ./chains
import ./fairness { are_fair, is_fair, is_tied }
import ./groups { Group }
import ./layout { Kind, Layout }
import ./leeway { Leeway, WrongSides }
import ./limits { Link }
import ./model { Cell, Record }
import ./number { Number }
import ./problem { Problem }
import ./rules
import ./sums { Member }

// A group is known by its index in `groups`, which is in the order of the layout's sums. In
// `written`, its members have the values that it was last settled at, and the rest are rounded.
pub type Draft {
  pub readonly plan: read Layout,
  pub readonly given: [Record],
  pub readonly groups: [Group],
  pub readonly written: List<Record>,
}
  claim are_fair(@plan, @given, @written)
  claim every group in @groups { groups.are_of_kind(group.records, group.kind, @given) }

pub fn Draft.new(plan: Layout, given: [Record], all: [Group], take rounded: List<Record>) -> Draft {
  proved require are_fair(plan, given, rounded)
    and every group in all { groups.are_of_kind(group.records, group.kind, given) }

  Draft { plan, given, groups: all, written: rounded }
}

pub fn Draft.every_group(self) -> List<Size> { List.filled_by(@groups.size, at => at) }

pub fn Draft.is_declared(self, group: Size) -> Bool { @groups[group].rule(@plan).total is not none }

// The groups whose values can no longer move, as a list of each record's sums.
pub type Settled { sums: Map<Size, List<Size>> }

pub fn Settled.new() -> Settled { Settled { sums: Map() } }

pub fn Settled.add(edit self, group: Group) {
  for record in group.records { @sums.get_or_insert(record, []).push(group.sum) }
}

fn Draft.settled_without(self, among: [Size], left_out: Set<Size>) -> Settled {
  var settled = Settled()
  for at in among {
    if not left_out.has(at) { settled.add(@groups[at]) }
  }

  settled
}

// Gives the group values that make its total, in the room that the settled groups leave. Returns
// false if none were found.
pub fn Draft.settle(
  edit self,
  group: Group,
  granted: Leeway,
  settled: Settled,
  has_jumped: Bool,
) -> Bool {
  proved require groups.are_of_kind(group.records, group.kind, @given)

  declared = group.rule(@plan).total?.value
  cells = group.cells(@plan)
    .filter(((record, field)) => { not @given[record].cells[field].number().is_zero() })

  if cells.is_empty() { return declared is none or declared == number.zero() }

  kind = @plan.kinds[group.kind]
  prove every (record, field) in cells {
    record < @given.size
      and @given[record].kind == group.kind
      and is_tied(kind, field)
      and @given[record].cells.get(field) is some(:value(_))
  }

  var members = List<Member>()
  for at, (record, field) in cells {
    invariant members.size == at and every i in 0..at {
      has_fair_room(kind, cells[i].1, @given[cells[i].0].cells, members[i])
    }

    next = member(kind, (record, field), granted, settled, @given[record], @written[record])
    members.push(next else return false)
  }

  // A group that has jumped its turn takes no room from the others unless it has to.
  unmoved = if has_jumped { sums.all_preferred(members, declared) } else { none }
  values = unmoved else sums.settle(members, declared) else return false
  for at, (record, field) in cells {
    invariant are_fair(@plan, @given, @written)

    proof room_is_fair(kind, field, @given[record].cells, members[at], values[at])
    @written[record].cells[field] = :value(values[at])
  }

  true
}

// A member may only have values that its record's limits can still be put in order around.
fn member(
  kind: Kind,
  cell: (Size, Size),
  granted: Leeway,
  settled: Settled,
  given: Record,
  written: Record,
) -> Member? {
  from kind, granted
  proved require is_fair(kind, given.cells, written.cells)
  claim if result is some(found) { has_fair_room(kind, cell.1, given.cells, found) }

  (record, field) = cell
  fields = kind.field_and_limits(field)
  index = fields.find(field) else panic("a field is in its own chain")
  (low, high) = try granted.room(links(kind, record, fields, settled, given, written), index)
  column = kind.fields[field].column() else panic("a sum has only numeric fields")
  Member { column, given: given.cells[field].number(), low, high, leeway: granted }
}

// The values in the settled groups can no longer move, and an integer never could.
fn links(
  kind: Kind,
  record: Size,
  fields: [Size],
  settled: Settled,
  given: Record,
  written: Record,
) -> List<Link> {
  from kind
  proved require is_fair(kind, given.cells, written.cells)
  claim result.size == fields.size
  claim every index, at in fields {
    every value: Number {
      if result[index].allows(value) { may_become(kind, at, given.cells, value) }
    }
  }

  settled_sums = settled.sums.get(record) else []
  fields.map(at => Link {
    cell: (record, at),
    column: kind.fields[at].column() else panic("a chain has only numeric fields"),
    given: given.cells[at].number(),
    written: written.cells[at].number(),
    is_settled: kind.fields[at].content is :integer(_)
      or (kind.sum_of(at) is some(sum) and settled_sums.has(sum)),
  })
}

// Gives the group the values that it has in another draft of the same model.
pub fn Draft.copy_group(edit self, group: Group, source: Draft) {
  proved require are_fair(@plan, @given, source.written)

  for (record, field) in group.cells(@plan) {
    @written[record].cells[field] = source.written[record].cells[field]
  }
}

// Returns the values that `finish` would leave on their wrong side, among the members of a tangle's
// groups and their limits.
pub fn Draft.wrong_sides(self, tangle: [Size], left_out: Set<Size>) -> WrongSides {
  settled = @settled_without(tangle, left_out)
  var found: WrongSides = Map(), seen = Set<(Size, Size)>()
  for (record, field) in tangle.flat_map(at => @groups[at].cells(@plan)) {
    kind = @plan.kinds[@given[record].kind]
    fields = kind.field_and_limits(field)
    if not seen.add((record, fields[0])) { continue }
    chain = links(kind, record, fields, settled, @given[record], @written[record])
    for at, value in limits.in_the_end(chain) {
      if chain[at].is_on_wrong_side(value) { found[chain[at].cell] = value }
    }
  }

  found
}

// The groups that were left out give way, and the limits make room for the others. Returns the
// limits that can't be put in order.
pub fn Draft.finish(edit self, left_out: Set<Size>) -> List<Problem> {
  for at in left_out { @give_way(@groups[at]) }

  settled = @settled_without(@every_group(), left_out)
  var problems = List<Problem>()
  for at, record in @given {
    order_limits(@plan.kinds[record.kind], at, settled, record, edit @written[at], edit problems)
  }

  problems
}

pub fn Draft.into_records(take self) -> List<Record> { take @written }

// Puts the group's members back at their rounded values, where those with no sum start from.
fn Draft.give_way(edit self, group: Group) {
  proved require groups.are_of_kind(group.records, group.kind, @given)

  for (record, field) in group.cells(@plan) {
    invariant are_fair(@plan, @given, @written)

    :number(column) =
      @plan.kinds[group.kind].fields[field].content else panic("a sum has only number fields")
    :value(before) = @given[record].cells[field] else continue
    @written[record].cells[field] =
      :value(column.rounded(before) else panic("a member fits its field"))
  }
}

fn order_limits(
  kind: Kind,
  record: Size,
  settled: Settled,
  given: Record,
  edit written: Record,
  edit problems: List<Problem>,
) {
  proved require is_fair(kind, given.cells, written.cells)
  claim is_fair(kind, given.cells, written.cells)

  for chain in kind.chains {
    invariant is_fair(kind, given.cells, written.cells)

    if chains.crossing(chain, written.cells) is none { continue }
    values = limits.arrange(links(kind, record, chain.fields, settled, given, written)) else {
      names = chain.fields.map(at => given.describe(kind, at)).join(", ")
      problems.push(Problem { line: given.line, message: "no spellings keep {names} in order" })
      continue
    }

    for index, at in chain.fields {
      if written.cells[at] is :value(_) { written.cells[at] = :value(values[index]) }
    }
  }
}
