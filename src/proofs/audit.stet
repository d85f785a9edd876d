// Lemmas that show that the lines which were checked are the whole deck, and that no missed total
// is dropped from the list.
part of audit

proof fn lines_rejoin(text: [u8], ending: [u8]) {
  decreases text.size
  claim text.text_parts(ending).flat_map(line => line + ending) == text + ending

  at = first_split_index(text, ending, 0)
  if ending.size > 0 and at >= 0 { lines_rejoin(text[at + ending.size..], ending) }
}

proof fn same_texts(found: [Line], texts: [[u8]], ending: [u8]) {
  require found.size == texts.size, every at, line in found { line.text.bytes == texts[at] }
  decreases found.size
  claim found.flat_map(line => line.text.bytes + ending) == texts.flat_map(text => text + ending)

  if found.size > 0 {
    same_texts(found[..found.size - 1], texts[..texts.size - 1], ending)
  }
}

// The totals are kept or listed for each sum that comes before this sum of this kind.
spec fn are_checked(
  plan: Layout,
  next_kind: Int,
  next_sum: Int,
  given: [Record],
  lines: [Line],
  misses: [Miss],
) -> Bool {
  every kind_at, kind in plan.kinds {
    every sum_at in 0..kind.sums.size {
      if kind_at < next_kind or (kind_at == next_kind and sum_at < next_sum) {
        rules.totals_are_kept(kind, kind_at, sum_at, given, lines, misses)
      }
    }
  }
}

proof fn still_kept(given: [Record], lines: [Line], misses: [Miss], more: [Miss]) {
  require every miss in misses { more.has(miss) }
  claim every kind: Kind {
    every kind_at: Int {
      every sum_at: Int {
        if rules.totals_are_kept(kind, kind_at, sum_at, given, lines, misses) {
          rules.totals_are_kept(kind, kind_at, sum_at, given, lines, more)
        }
      }
    }
  }
}
