// What the proof of a Draft needs to follow a value that's moved for a limit or a sum.
part of draft

// The field could have this value, if it has one at all, and a limit or a sum needed that.
spec fn may_become(kind: Kind, at: Int, given: [Cell], value: Number) -> Bool {
  kind.fields.get(at) is some(field)
    and given.get(at) is some(cell)
    and (cell is :empty or rules.keeps_meaning(field, cell, :value(value)))
}

spec fn has_fair_room(kind: Kind, field: Int, given: [Cell], each: Member) -> Bool {
  may_become(kind, field, given, each.low) and may_become(kind, field, given, each.high)
}

proof fn room_is_fair(kind: Kind, field: Int, given: [Cell], each: Member, value: Number) {
  require has_fair_room(kind, field, given, each),
    each.low.exact() <= value.exact() <= each.high.exact()
  claim may_become(kind, field, given, value)

  number.equal_by_value(value, each.low)
}
