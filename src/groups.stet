// Gathers the records whose values have to add up together.
import ./layout { Layout, Sum }
import ./model { Cell, Record }
import ./number { Number }

// `sum` is an index in the kind's sums, and `records` are indexes in the model.
pub data Group { kind: Size, sum: Size, records: List<Size> } where records.size > 0

pub spec fn are_of_kind(indexes: [Int], kind: Int, records: [Record]) -> Bool {
  every at in indexes { records.get(at) is some(record) and record.kind == kind }
}

// The groups of a kind's first sum come before those of its second, and so on.
pub fn gather(records: [Record]) -> List<Group> {
  claim every group in result { are_of_kind(group.records, group.kind, records) }

  var members = Map<(Size, Size, List<Text>), List<Size>>()
  for at, record in records {
    invariant every id, found in members { are_of_kind(found, id.0, records) }

    for sum, key in record.keys {
      invariant every id, found in members { are_of_kind(found, id.0, records) }

      members.get_or_insert((record.kind, sum, key), []).push(at)
    }
  }

  members
    .map(((kind, sum, _), found) => Group { kind, sum, records: found })
    .sorted_by(group => group.sum)
}

pub fn Group.rule(self, plan: Layout) -> read Sum {
  from plan

  plan.kinds[@kind].sums[@sum]
}

// The record and the field of each value in the group.
pub fn Group.cells(self, plan: Layout) -> List<(Size, Size)> {
  claim every (record, field) in result { @records.has(record) and @rule(plan).fields.has(field) }

  @records.flat_map(record => @rule(plan).fields.map(field => (record, field)))
}

pub fn Group.total(self, plan: Layout, records: [Record]) -> Number {
  number.sum(@cells(plan).map(((record, field)) => records[record].cells[field].number()))
}

// Names the group, as in "share for plant North".
pub fn Group.label(self, plan: Layout, records: [Record]) -> Text {
  kind = plan.kinds[@kind]
  names = @rule(plan).fields.map(field => kind.fields[field].name).join(" + ")
  columns = @rule(plan).by else return names
  if columns.is_empty() { return "{names} for every {kind.name}" }
  key = records[@records[0]].keys[@sum]
  "{names} for {List.filled_by(key.size, at => "{columns[at]} `{key[at]}`").join(", ")}"
}
