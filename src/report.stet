// Words the losses for the analyst.
import unicode { Align }
import ./audit { Line }
import ./layout { Kind, Layout }
import ./losses { Loss, Lossy }
import ./model { Model, Record }
import ./number { Number }
import ./problem { Problem }

pub type Report { plan: read Layout, given: read Model, lines: [Line], ranked: List<Lossy> }

pub fn Report.new(plan: Layout, given: Model, lines: [Line]) -> Report {
  Report { plan, given, lines, ranked: losses.rank(plan, given.records, lines) }
}

// These are given in full, however much of the ranking is shown.
pub fn Report.warnings(self) -> List<Problem> {
  var warnings = List<Problem>()
  for lossy in @ranked {
    record = @given.records[lossy.record]
    for loss in lossy.losses {
      if not loss.is_warning() { continue }
      name = @plan.kinds[record.kind].fields[loss.field].name
      message = "{name}: {loss.given} is written as {loss.found} ({loss.cause.note})"
      warnings.push(Problem { line: record.line, message })
    }
  }

  warnings.sorted_by(warning => warning.line)
}

// Shows the `top` records that lost the most, or all of them.
pub fn Report.text(self, top: Size?) -> Text {
  shown = @ranked.first_items(top else @ranked.size)
  var text = @summary()
  if not shown.is_empty() { text.add("\n{@ranking(shown)}") }
  if shown.size < @ranked.size {
    text.add(
      "\nNot shown: {(@ranked.size - shown.size).with_noun("record", "records")} with losses.\n"
    )
  }

  text
}

fn Report.summary(self) -> Text {
  changed = @ranked.sum(lossy => lossy.losses.size)
  var text = "Wrote and read back {@lines.size.with_noun("record", "records")}. "
  text.add(
    if changed == 0 {
      "Every number is exact.\n"
    } else {
      "{changed.with_noun("number", "numbers")} changed, in {@ranked.size.with_noun("record", "records")}.\n"
    }
  )

  if not @given.unused_columns.is_empty() {
    text.add(unicode.format_table([["Columns not used: {@given.unused_columns.join(", ")}"]], []))
  }

  text
}

const headings: List<Text> = [
  "rank", "line", "record", "field", "model", "spelled", "reads as", "error", "relative", "note",
]

const alignments: List<Align> = [
  :right,
  :right,
  :left,
  :left,
  :right,
  :right,
  :right,
  :right,
  :right,
]

fn Report.ranking(self, shown: [Lossy]) -> Text {
  var rows: List<List<Text>> = [headings]
  for rank, lossy in shown {
    record = @given.records[lossy.record]
    kind = @plan.kinds[record.kind]
    for at, loss in lossy.losses {
      start: List<Text> = if at > 0 {
        ["", "", ""]
      } else {
        ["{rank + 1}", "{lossy.record + 1}", label(kind, record)]
      }

      rows.push(start + loss_cells(kind, @lines[lossy.record], loss))
    }
  }

  unicode.format_table(rows, alignments)
}

// A record is known by its kind, and its names and integers.
fn label(kind: Kind, record: Record) -> Text {
  var words: List<Text> = [kind.name]
  for at, field in kind.fields {
    match (field.content, record.cells[at]) {
      (:text(_), :text(name)) if not name.is_blank() => words.push(name.trim())
      (:integer(_), :value(id)) => words.push("{id}")
      else => {}
    }
  }

  words.join(" ")
}

fn loss_cells(kind: Kind, line: Line, loss: Loss) -> List<Text> {
  span = kind.card.spans[loss.field]
  [
    kind.fields[loss.field].name,
    "{loss.given}",
    line.text[span.start..span.end].trim(),
    "{loss.found}",
    "{if loss.error.sign() > 0 { "+" } else { "" }}{three_digits(loss.error)}",
    "{three_digits(loss.relative.shifted(2))}%",
    loss.cause.note,
  ]
}

fn three_digits(value: Number) -> Number { value.nearest(value.magnitude - 3) }
