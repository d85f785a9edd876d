// The rules in NOTES.md, said of a deck's bytes. These are only for claims, and are kept apart from
// the audit that checks them, so that one slip can't change both.
import ./audit { Line, Miss, Reading }
import ./deck { LineEnding }
import ./ids { Pairs }
import ./layout { Chain, Field, Kind, Layout, Sum }
import ./model { Cell, Record }
import ./number
import ./steps

// The deck is these lines, one for each record of the model, and they keep every rule.
pub spec fn are_kept(
  plan: Layout,
  given: [Record],
  bytes: [u8],
  ending: LineEnding,
  reading: Reading,
) -> Bool {
  opaque

  lines = reading.lines
  bytes == lines.flat_map(line => line.text.bytes + ending.text.bytes)
    and lines.size == given.size
    and (every at, record in given {
      plan.kinds.get(record.kind) is some(kind) and is_sound(kind, record, lines[at])
    })
    and every kind_at, kind in plan.kinds {
      every sum_at in 0..kind.sums.size {
        totals_are_kept(kind, kind_at, sum_at, given, lines, reading.misses)
      }
    }
}

// The rules about one record.
pub spec fn is_sound(kind: Kind, given: Record, line: Line) -> Bool {
  has_its_width(kind, line.text)
    and reads_as(kind, line.text, line.cells)
    and keeps_meanings(kind, given.cells, line.cells)
    and every chain in kind.chains { is_in_order(chain, line.cells) }
}

// Each byte takes one column, and nothing is written outside the fields.
pub spec fn has_its_width(kind: Kind, text: [u8]) -> Bool {
  text.size == kind.card.width and every at, byte in text {
    ' ' <= byte <= '~'
      and (byte == ' ' or any span in kind.card.spans { span.start <= at < span.end })
  }
}

// Each cell is what the old program reads in its field's columns.
pub spec fn reads_as(kind: Kind, text: [u8], cells: [Cell]) -> Bool {
  cells.size == kind.fields.size and every at, span in kind.card.spans {
    span.end <= text.size and is_spelled(kind.fields[at], text[span.start..span.end], cells[at])
  }
}

pub spec fn is_spelled(field: Field, characters: [u8], cell: Cell) -> Bool {
  match (field.content, cell) {
    (:literal(_) | :text(_), :text(text)) => text.bytes == characters
    (:integer(_) | :number(_), :empty) => every byte in characters { byte == ' ' }
    (:integer(column) | :number(column), :value(value)) => {
      characters.utf8() is some(spelling) and column.notation.read(spelling) == value
    }
    else => false
  }
}

// Identifiers have their own rule.
pub spec fn keeps_meanings(kind: Kind, given: [Cell], found: [Cell]) -> Bool {
  every at, field in kind.fields {
    at < given.size
      and at < found.size
      and (field.set is not none or keeps_meaning(field, given[at], found[at]))
  }
}

// Only a `number` may change. It keeps its sign, unless it becomes zero where that's allowed.
pub spec fn keeps_meaning(field: Field, given: Cell, found: Cell) -> Bool {
  if field.content is :number(column) and given is :value(before) and found is :value(after) {
    after.exact().sign() == before.exact().sign() or (after.exact() == 0 and column.allows_zero)
  } else {
    found == given
  }
}

// The map's pairs lead from each identifier in the deck back to the model's.
pub spec fn are_traced(
  plan: Layout,
  given: [Record],
  lines: [Line],
  known: Map<Text, Pairs>,
) -> Bool {
  every at, record in given {
    plan.kinds.get(record.kind) is some(kind) and every index, field in kind.fields {
      if field.set is some(set) {
        known.get(set) is some(pairs)
          and record.cells.get(index) is some(before)
          and lines.get(at)?.cells.get(index) is some(after)
          and leads_back(pairs, before, after)
      }
    }
  }
}

// A sign is kept, and a zero or an empty cell stays as it is.
pub spec fn leads_back(pairs: Pairs, given: Cell, found: Cell) -> Bool {
  keeps_mark = match (given, found) {
    (:value(before), :value(after)) => before.exact().sign() == after.exact().sign()
    (:text(_), :text(_)) | (:empty, :empty) => true
    else => false
  }

  keeps_mark
    and if found.id() is some(deck) {
      given.id() is some(model) and pairs.model_of.get(deck) == model
    } else {
      given.id() is none
    }
}

// Any two cells of one set are alike in the deck just when they're alike in the model.
pub spec fn is_same_network(plan: Layout, given: [Record], lines: [Line]) -> Bool {
  every a, first in given {
    every b, second in given {
      every i, one in first.cells {
        every j, other in second.cells {
          if set_of(plan, first, i) is some(set) and set_of(plan, second, j) == set {
            lines.get(a)?.cells.get(i) is some(one_found)
              and lines.get(b)?.cells.get(j) is some(other_found)
              and (one.id() == other.id()) == (one_found.id() == other_found.id())
          }
        }
      }
    }
  }
}

pub spec fn set_of(plan: Layout, record: Record, field: Int) -> Text? {
  (try (try plan.kinds.get(record.kind)).fields.get(field)).set
}

// The records have the same cells, but for those of fields with `ids`.
pub spec fn differ_only_in_ids(plan: Layout, before: [Record], after: [Record]) -> Bool {
  after.size == before.size and every at, record in before {
    after[at].kind == record.kind
      and after[at].cells.size == record.cells.size
      and every index, cell in record.cells {
        set_of(plan, record, index) is not none or after[at].cells[index] == cell
      }
  }
}

// Each of the earlier bytes is kept, and whatever is added starts on a line of its own.
pub spec fn keeps_rows(earlier: [u8], map: [u8]) -> Bool {
  map.starts_with(earlier)
    and (map.size == earlier.size
      or earlier.ends_with("\n")
      or map[earlier.size..].starts_with("\n")
      or map[earlier.size..].starts_with("\r\n"))
}

// The value of a numeric field. The old program reads an empty one as zero.
pub spec fn amount(cells: [Cell], field: Int) -> Int {
  if cells.get(field) is some(:value(value)) { value.exact() } else { 0 }
}

// No limit is above any that's listed after it.
pub spec fn is_in_order(chain: Chain, cells: [Cell]) -> Bool {
  every upper in 0..chain.fields.size {
    every lower in 0..upper {
      amount(cells, chain.fields[lower]) <= amount(cells, chain.fields[upper])
    }
  }
}

// Each record of this kind is in a group that makes the total of this sum, or is among the misses.
pub spec fn totals_are_kept(
  kind: Kind,
  kind_at: Int,
  sum_at: Int,
  given: [Record],
  lines: [Line],
  misses: [Miss],
) -> Bool {
  opaque

  kind.sums.get(sum_at) is some(sum) and every at, record in given {
    if record.kind == kind_at {
      if sum.by is none {
        is_kept_or_listed(kind, sum_at, [at], given, lines, misses)
      } else {
        record.keys.get(sum_at) is some(key)
          and is_kept_or_listed(
            kind,
            sum_at,
            sharing_key(given, kind_at, sum_at, key),
            given,
            lines,
            misses,
          )
      }
    }
  }
}

// The indexes of the records of one kind that have this key for one of its sums.
pub spec fn sharing_key(given: [Record], kind: Int, sum: Int, key: [Text]) -> [Int] {
  range_list(0, given.size).filter(at => has_key(given, at, kind, sum, key))
}

pub spec fn has_key(given: [Record], at: Int, kind: Int, sum: Int, key: [Text]) -> Bool {
  given.get(at) is some(record)
    and record.kind == kind
    and record.keys.get(sum) is some(own)
    and own == key
}

// Only a total that isn't declared may be missed, and then it's listed with both of its values.
pub spec fn is_kept_or_listed(
  kind: Kind,
  sum_at: Int,
  group: [Int],
  given: [Record],
  lines: [Line],
  misses: [Miss],
) -> Bool {
  opaque

  sum = kind.sums.get(sum_at) else return false
  makes_total(kind, sum, group, given, lines)
    or (sum.total is none and any miss in misses {
      miss.group.sum == sum_at
        and miss.group.records == group
        and miss.given.exact() == total_in_model(sum, group, given)
        and miss.found.exact() == total_in_deck(sum, group, lines)
    })
}

// A declared total is met exactly. The model's own is met to within half a step of some member.
pub spec fn makes_total(
  kind: Kind,
  sum: Sum,
  group: [Int],
  given: [Record],
  lines: [Line],
) -> Bool {
  opaque

  if sum.total is some(declared) {
    return total_in_deck(sum, group, lines) == declared.value.exact()
  }

  miss = (total_in_deck(sum, group, lines) - total_in_model(sum, group, given)).abs()
  miss == 0 or any at in group {
    given.get(at) is some(record)
      and any field in sum.fields { 2 * miss <= step(kind, record.cells, field) }
  }
}

pub spec fn total_in_deck(sum: Sum, group: [Int], lines: [Line]) -> Int {
  group.sum(at => if lines.get(at) is some(line) { subtotal(sum, line.cells) } else { 0 })
}

pub spec fn total_in_model(sum: Sum, group: [Int], given: [Record]) -> Int {
  group.sum(at => if given.get(at) is some(record) { subtotal(sum, record.cells) } else { 0 })
}

pub spec fn subtotal(sum: Sum, cells: [Cell]) -> Int {
  sum.fields.sum(field => amount(cells, field))
}

// The size of a field's steps at the value that it has. Zero has none.
pub spec fn step(kind: Kind, cells: [Cell], field: Int) -> Int {
  opaque

  if kind.fields.get(field)?.content is some(:integer(column) | :number(column))
      and cells.get(field) is some(:value(value))
      and value.exact() != 0
      and steps.finest_place(column.notation, value.exact() < 0, value.magnitude) is some(place) {
    number.ten_to(place)
  } else {
    0
  }
}

// The analyst has to be warned if a value becomes zero, changes by more than its own size, or is on
// the wrong side for its field's `round`.
pub spec fn needs_warning(kind: Kind, given: [Cell], found: [Cell], field: Int) -> Bool {
  (before, after) = (amount(given, field), amount(found, field))
  (before != after and (after == 0 or (after - before).abs() > before.abs()))
    or is_on_wrong_side(kind, field, before, after)
}

pub spec fn is_on_wrong_side(kind: Kind, field: Int, before: Int, after: Int) -> Bool {
  kind.fields.get(field)?.content is some(:number(column))
    and ((column.rounding is :up and after < before)
      or (column.rounding is :down and after > before))
}
