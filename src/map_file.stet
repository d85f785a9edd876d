// Reads the map, a CSV file that says what each identifier is written as, and adds rows to it.
import csv
import ./ids { Id, IdSet, Pairs }
import ./number
import ./problem { Problem }
import ./rules

const header = "set,model,deck"

// What a map starts as.
pub const blank = "{header}\n"

pub data Row { set: Text, model: Id, deck: Id }

// Returns the pairs of each of these sets, by its name. The rows of other sets aren't looked into.
pub fn parse(sets: [IdSet], bytes: [u8]) -> Map<Text, Pairs> {
  text = bytes.utf8() else {
    at = bytes.split('\n').list().find_where(line => line.utf8() is none)
      else panic("a line break is never inside a character")
    fail Problem { line: at + 1, message: "the line isn't UTF-8" }
  }

  read_rows(sets, text) catch csv.ParseError(e) {
    fail Problem { line: e.line, message: e.kind.message().text() }
  }
}

fn read_rows(sets: [IdSet], text: Str) -> Map<Text, Pairs> {
  var reader = csv.reader(text, ',')
  if not reader.next() or reader.row.map(cell => cell.trim()) != header.split(',').list() {
    fail Problem { line: reader.line, message: "the header has to be `{header}`" }
  }

  var known = Map.of(sets, set => (copy set.name, Pairs()))
  while reader.next() {
    line = reader.line
    [name, model_cell, deck_cell] = reader.row
      else fail Problem { line, message: "a row has to have three cells" }
    set = sets.first_where(each => each.name == name.trim()) else continue
    model = read_id(set, "model", model_cell.trim(), line)
    deck = read_id(set, "deck", deck_cell.trim(), line)
    edit pairs = known.get(set.name) else panic("each set has its pairs")
    if reason_not_to_pair(set, pairs, model, deck) is some(message) {
      fail Problem { line, message }
    }

    pairs.add(model, deck)
  }

  known
}

fn read_id(set: IdSet, column: Str, cell: Str, line: Int) -> Id {
  if cell.is_empty() {
    fail Problem { line, message: "{column}: the cell is empty" }
  }

  if not set.is_numeric { return :name(cell) }
  value = number.parse(cell) catch e {
    fail Problem { line, message: "{column}: `{cell}` {e.message}" }
  }

  if not value.is_whole() or value.sign() <= 0 {
    fail Problem { line, message: "{column}: `{cell}` isn't a whole number above zero" }
  }

  :number(value)
}

fn reason_not_to_pair(set: IdSet, pairs: Pairs, model: Id, deck: Id) -> Text? {
  if pairs.deck_of.has(model) { return "model: `{model.text()}` is already in `{set.name}`" }
  if pairs.is_taken(deck) { return "deck: `{deck.text()}` is already in `{set.name}`" }
  if set.can_write(deck) { return none }
  "deck: `{deck.text()}` can't be written in the {set.columns()} of `{set.name}`"
}

// Adds the rows after the map's own bytes, which stay as the analyst left them.
pub fn extended(earlier: [u8], rows: [Row]) -> List<u8> {
  claim rules.keeps_rows(earlier, result)

  if rows.is_empty() { return copy earlier }

  ending: csv.LineEnding = if earlier.cut('\n').0.ends_with("\r") { :crlf } else { :lf }
  var added = if earlier.ends_with("\n") { "" } else { copy ending.text() }
  for row in rows {
    csv.add_exact_row(edit added, [row.set, row.model.text(), row.deck.text()], ',', ending)
  }

  concat([earlier, added])
}
