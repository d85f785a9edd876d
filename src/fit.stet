// Decides the value that each number of the model is written as.
import ./layout { Kind, Layout }
import ./model { Record }
import ./problem { Problem }

// Returns the records with a value in each numeric cell that its field can spell.
pub fn fit(plan: Layout, given: [Record]) -> List<Record> {
  var problems = List<Problem>()
  written = given.map(record => closest(plan.kinds[record.kind], record, edit problems))
  problem.refuse_if_any(problems)
  written
}

fn closest(kind: Kind, take record: Record, edit problems: List<Problem>) -> Record {
  for at, field in kind.fields {
    :number(column) = field.content else continue
    :value(given) = record.cells[at] else continue
    nearest = column.closest(given) else {
      message = "{field.name}: {given} doesn't fit in its {column.notation.width} columns"
      problems.push(Problem { line: record.line, message })
      continue
    }

    record.cells[at] = :value(nearest)
  }

  record
}
