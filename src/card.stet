// Places the fields of one record in their columns.
import ./notation { Width }

// The columns from `start` up to `end`, counted from 0.
pub data Span { start: Size, end: Size } where start < end <= notation.max_width

pub fn Span.width(self) -> Width { @end - @start }

// A record's width, and its fields' columns from left to right.
pub type Card { pub readonly width: Width, pub readonly spans: List<Span> }
  claim every span in @spans { span.end <= @width }
  claim every i in 1..@spans.size { @spans[i - 1].end <= @spans[i].start }

// Why the span at this index can't be on the card.
pub type Misplaced = past_the_end(Size) | overlaps_previous(Size)

pub fn Card.new(width: Width, spans: [Span]) -> Card {
  claim if succeeds { result.width == width and result.spans == spans }

  for at, span in spans {
    if span.end > width { fail Misplaced.past_the_end(at) }
    if at > 0 and span.start < spans[at - 1].end { fail Misplaced.overlaps_previous(at) }
  }

  Card { width, spans }
}

// Returns the record with these characters in its fields, or none if any has the wrong width.
pub fn Card.fill(self, cells: [Text]) -> List<u8>? {
  require cells.size == @spans.size
  claim (result is not none) == every i in 0..cells.size { cells[i].size == @spans[i].width() }
  claim if result is some(line) { line.size == @width }
  claim if result is some(line) {
    every i in 0..cells.size { line[@spans[i].start..@spans[i].end] == cells[i].bytes }
  }

  var line = List<u8>()
  for at, span in @spans {
    invariant line.size == if at == 0 { 0 } else { @spans[at - 1].end }
    invariant every i in 0..at {
      @spans[i].end <= line.size and line[@spans[i].start..@spans[i].end] == cells[i].bytes
    }

    if cells[at].size != span.width() { return none }
    line.grow_to(span.start, ' ')
    line.extend(cells[at])
  }

  line.grow_to(@width, ' ')
  line
}
