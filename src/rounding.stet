// Rounds each number of the model on its own, before any limit or sum has a say.
import ./fairness { are_fair, is_fair }
import ./layout { Kind, Layout }
import ./model { Record }
import ./problem { Problem }

// A value that doesn't fit its field is added to the problems.
pub fn all_rounded(plan: Layout, given: [Record], edit problems: List<Problem>) -> List<Record> {
  claim problems.size > 0 or are_fair(plan, given, result)

  var written = List<Record>()
  for record in given {
    written.push(rounded_record(plan.kinds[record.kind], record, edit problems))
  }

  written
}

fn rounded_record(kind: Kind, take record: Record, edit problems: List<Problem>) -> Record {
  claim problems.size >= old problems.size
  claim problems.size > 0 or is_fair(kind, record.cells, result.cells)

  for at, field in kind.fields {
    :number(column) = field.content else continue
    :value(given) = record.cells[at] else continue
    nearest = column.rounded(given) else {
      message = "{field.name}: {given} doesn't fit in its {column.notation.width} columns"
      problems.push(Problem { line: record.line, message })
      continue
    }

    record.cells[at] = :value(nearest)
  }

  record
}
