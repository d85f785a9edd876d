// Decides the value that each number of the model is written as.
import ./layout { Chain, Kind, Layout }
import ./limits { Link }
import ./model { Cell, Record }
import ./problem { Problem }

// Returns the records with a value in each numeric cell that its field can spell.
pub fn fit(plan: Layout, given: [Record]) -> List<Record> {
  var problems = List<Problem>()
  var written = given.map(record => closest(plan.kinds[record.kind], record, edit problems))
  for record in given { check_limits(plan.kinds[record.kind], record, edit problems) }
  problem.refuse_if_any(problems)

  for at, record in given {
    order_limits(plan.kinds[record.kind], record, edit written[at], edit problems)
  }

  problem.refuse_if_any(problems)
  written
}

fn closest(kind: Kind, take record: Record, edit problems: List<Problem>) -> Record {
  for at, field in kind.fields {
    :number(column) = field.content else continue
    :value(given) = record.cells[at] else continue
    nearest = column.closest(given) else {
      message = "{field.name}: {given} doesn't fit in its {column.notation.width} columns"
      problems.push(Problem { line: record.line, message })
      continue
    }

    record.cells[at] = :value(nearest)
  }

  record
}

// Limits that the model itself has the wrong way round are a mistake that rounding mustn't hide.
fn check_limits(kind: Kind, given: Record, edit problems: List<Problem>) {
  for chain in kind.chains {
    (lower, upper) = crossing(chain, given.cells) else continue
    message = "{describe(kind, given, lower)} is above {describe(kind, given, upper)}"
    problems.push(Problem { line: given.line, message })
  }
}

fn describe(kind: Kind, record: Record, field: Size) -> Text {
  value = if record.cells[field] is :value(given) { "{given}" } else { "empty, which reads as 0" }
  "{kind.fields[field].name} ({value})"
}

fn order_limits(kind: Kind, given: Record, edit written: Record, edit problems: List<Problem>) {
  for chain in kind.chains {
    if crossing(chain, written.cells) is none { continue }
    values = limits.arrange(links(kind, chain, given, written)) else {
      names = chain.fields.map(at => describe(kind, given, at)).join(", ")
      problems.push(Problem { line: given.line, message: "no spellings keep {names} in order" })
      continue
    }

    for index, at in chain.fields {
      if written.cells[at] is :value(_) { written.cells[at] = :value(values[index]) }
    }
  }
}

fn links(kind: Kind, chain: Chain, given: Record, written: Record) -> List<Link> {
  from kind

  chain.fields.map(at => Link {
    column: kind.fields[at].column() else panic("a chain has only numeric fields"),
    given: given.cells[at].number(),
    written: written.cells[at].number(),
    is_settled: kind.fields[at].content is :integer(_),
  })
}

// Returns the first two neighbors in the chain that are out of order.
fn crossing(chain: Chain, cells: [Cell]) -> (Size, Size)? {
  for at in 1..chain.fields.size {
    (lower, upper) = (chain.fields[at - 1], chain.fields[at])
    if cells[upper].number().is_below(cells[lower].number()) { return (lower, upper) }
  }

  none
}
