fn span(start: Size, end: Size) -> Span { Span { start, end } }

test "fields touch without spilling, and the other columns are blank" {
  card = Card(10, [span(1, 3), span(3, 6), span(7, 8)])
  expect card.fill(["12", "345", "x"]) == copy " 12345 x  ".bytes
  expect card.fill(["123", "45", "x"]) is none
  expect Card(3, []).fill([]) == copy "   ".bytes
}

test "a field can't overlap another or pass the end" {
  expect Card(10, [span(0, 4), span(3, 6)]) fails :overlaps_previous(1)
  expect Card(10, [span(0, 4), span(4, 11)]) fails :past_the_end(1)
}
