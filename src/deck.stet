// Writes the file for the old program: the deck, which has a line for each record.
import ./layout { Field, Kind, Layout }
import ./model { Cell, Record }

pub table LineEnding | text: Str {
  lf                 | "\n"
  crlf               | "\r\n"
}

// Every value has to have a spelling in its field.
pub fn write(plan: Layout, records: [Record], ending: LineEnding) -> List<u8> {
  claim result.size == records.sum(record => plan.kinds[record.kind].card.width + ending.text.size)

  var bytes = List<u8>()
  for record in records {
    bytes.extend(line(plan.kinds[record.kind], record))
    bytes.extend(ending.text)
  }

  bytes
}

fn line(kind: Kind, record: Record) -> List<u8> {
  claim result.size == kind.card.width

  cells = List.filled_by(kind.fields.size, at => {
    characters(kind.fields[at], kind.card.spans[at].width(), record.cells[at])
  })

  kind.card.fill(cells) else panic("each cell is as wide as its field")
}

fn characters(field: Field, width: Int, cell: Cell) -> Text {
  match cell {
    :text(text) => text
    :empty => " ".repeat(width)
    :value(value) => {
      column = field.column() else panic("only a numeric field has a value")
      column.spell(value) else panic("a fitted value has a spelling")
    }
  }
}
