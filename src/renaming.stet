// Puts the deck's identifiers in the records, in place of the model's.
import ./ids { Id, IdSet, Pairs }
import ./layout { Field, Kind, Layout }
import ./map_file { Row }
import ./model { Cell, Record }
import ./problem { Problem }
import ./rules

// `known` has the map's pairs for each set. Returns the rows that the map has to gain.
pub fn rename(plan: Layout, take known: Map<Text, Pairs>, edit records: [Record]) -> List<Row> {
  claim rules.differ_only_in_ids(plan, old records, records)

  var rows = List<Row>(), problems = List<Problem>()
  for set in plan.sets() {
    edit pairs = known.get(set.name) else panic("each set has its pairs")
    used = first_lines(plan, set, records)
    added = pairs.complete(set, used.keys()) catch ran_out {
      left = "nothing is left in its {set.columns()} for `{ran_out.id.text()}`"
      message = "the set `{set.name}` has run out, as {left}"
      problems.push(Problem { line: used[ran_out.id], message })
      continue
    }

    for id in added {
      rows.push(Row { set: set.name, model: id, deck: pairs.deck_of[id] })
    }
  }

  problem.refuse_if_any(problems)

  for edit record in records {
    rename_record(plan.kinds[record.kind], known, edit record, edit problems)
  }

  problem.refuse_if_any(problems)
  rows
}

// Each of the set's identifiers, with the line of the model that it's first on.
fn first_lines(plan: Layout, set: IdSet, records: [Record]) -> Map<Id, Int> {
  var lines = Map<Id, Int>()
  for record in records {
    for at, field in plan.kinds[record.kind].fields {
      if field.set == set.name and record.cells[at].id() is some(id) {
        _ = lines.get_or_insert(id, record.line)
      }
    }
  }

  lines
}

fn rename_record(
  kind: Kind,
  known: Map<Text, Pairs>,
  edit record: Record,
  edit problems: List<Problem>,
) {
  for at, field in kind.fields {
    set = field.set else continue
    width = kind.card.spans[at].width()
    cell = renamed(field, width, known[set], record.cells[at])

    // The digits fit the set's room, so only a sign can be too much.
    if cell is :value(value) and field.column()?.spell(value) is none {
      written = "{record.cells[at].number()} would be written as {value}"
      message = "{field.name}: {written}, and its field has no room for the sign"
      problems.push(Problem { line: record.line, message })
    }

    record.cells[at] = cell
  }
}

fn renamed(field: Field, width: Int, pairs: Pairs, cell: Cell) -> Cell {
  deck = cell.id().map(id => copy pairs.deck_of[id])
  if field.content is :text(side) { return :text(side.pad(deck?.text() else "", width)) }
  some(:number(size)) = deck else return cell
  :value(if cell.number().sign() < 0 { size.neg() } else { size })
}
