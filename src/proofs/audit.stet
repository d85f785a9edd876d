// Lemmas that show that the lines which were checked are the whole deck.
part of audit

proof fn lines_rejoin(text: [u8], ending: [u8]) {
  decreases text.size
  claim text.text_parts(ending).flat_map(line => line + ending) == text + ending

  at = first_split_index(text, ending, 0)
  if ending.size > 0 and at >= 0 { lines_rejoin(text[at + ending.size..], ending) }
}

proof fn same_texts(found: [Line], texts: [[u8]], ending: [u8]) {
  require found.size == texts.size, every at, line in found { line.text.bytes == texts[at] }
  decreases found.size
  claim found.flat_map(line => line.text.bytes + ending) == texts.flat_map(text => text + ending)

  if found.size > 0 {
    same_texts(found[..found.size - 1], texts[..texts.size - 1], ending)
  }
}
