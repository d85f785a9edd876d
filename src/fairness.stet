// What fitting may do to a model's values. These are terms for claims, and never run.
import ./layout { Field, Kind, Layout }
import ./model { Cell, Record }
import ./rules

// Each record has a value that it may be written as in each of its cells.
pub spec fn are_fair(plan: Layout, given: [Record], written: [Record]) -> Bool {
  written.size == given.size and every at, record in given {
    plan.kinds.get(record.kind) is some(kind) and is_fair(kind, record.cells, written[at].cells)
  }
}

pub spec fn is_fair(kind: Kind, given: [Cell], written: [Cell]) -> Bool {
  written.size == given.size and every at, cell in given { is_choice(kind, at, cell, written[at]) }
}

// A cell keeps its meaning. If no limit or sum could have moved it, it's only rounded.
pub spec fn is_choice(kind: Kind, at: Size, given: Cell, written: Cell) -> Bool {
  field = kind.fields.get(at) else return written == given
  rules.keeps_meaning(field, given, written)
    and (is_tied(kind, at) or is_rounded(field, given, written))
}

pub spec fn is_tied(kind: Kind, field: Size) -> Bool {
  kind.chains.any(chain => chain.fields.has(field)) or kind.sums.any(sum => sum.fields.has(field))
}

pub spec fn is_rounded(field: Field, given: Cell, written: Cell) -> Bool {
  if field.content is :number(column) and given is :value(before) {
    written is :value(after) and column.rounded(before) == after
  } else {
    true
  }
}
