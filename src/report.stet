// Words the losses for the analyst.
import printf
import unicode { Align }
import ./audit { Line, Miss }
import ./groups { Group }
import ./ids { Id, IdSet }
import ./layout { Kind, Layout }
import ./losses { Loss, Lossy }
import ./model { Model, Record }
import ./number { Number }
import ./problem { Problem }
import ./rules

pub type Report {
  plan: read Layout,
  given: read Model,
  lines: [Line],
  ranked: List<Lossy>,
  groups: List<Group>,
}
  claim losses.is_ranking(@ranked, @plan, @given.records, @lines)

// A change in what the field or the group called `name` means, on this line of the model.
pub data Warning { line: Int, name: Text, change: Change }

pub type Change = value(Loss) | total(Miss)

pub fn Warning.problem(self) -> Problem {
  message = match @change {
    :value(loss) => "{@name}: {loss.given} is written as {loss.found} ({loss.cause.note})"
    :total(miss) => "{@name}: total {miss.given} is written as {miss.found}"
  }

  Problem { line: @line, message }
}

// For each `number` that needs a warning, there's one with its line, its name and both values.
pub spec fn are_enough(warnings: [Warning], plan: Layout, given: [Record], lines: [Line]) -> Bool {
  every at in 0..given.size { are_enough_for(warnings, at, plan, given, lines) }
}

pub spec fn are_enough_for(
  warnings: [Warning],
  at: Int,
  plan: Layout,
  given: [Record],
  lines: [Line],
) -> Bool {
  opaque

  given.get(at) is some(record)
    and lines.get(at) is some(line)
    and plan.kinds.get(record.kind) is some(kind)
    and every index, field in kind.fields {
      if field.content is :number(_)
          and rules.needs_warning(kind, record.cells, line.cells, index) {
        any warning in warnings {
          warning.line == record.line
            and warning.name == field.name
            and warning.change is :value(loss)
            and loss.field == index
            and loss.is_true_of(kind, record, line)
        }
      }
    }
}

// Each missed total has a warning, on the line of its group's first record.
pub spec fn tell_of_all(warnings: [Warning], given: [Record], misses: [Miss]) -> Bool {
  every miss in misses {
    given.get(miss.group.records[0]) is some(first) and any warning in warnings {
      warning.line == first.line and warning.change == :total(miss)
    }
  }
}

// `line` is that of the group's first record in the deck.
data RoundedTotal { line: Int, label: Text, given: Number, found: Number, error: Number }

pub fn Report.new(plan: Layout, given: Model, lines: [Line]) -> Report {
  Report {
    plan,
    given,
    lines,
    ranked: losses.rank(plan, given.records, lines),
    groups: groups.gather(given.records),
  }
}

// These are given in full, however much of the ranking is shown.
pub fn Report.warnings(self, misses: [Miss]) -> List<Warning> {
  claim are_enough(result, @plan, @given.records, @lines)
  claim tell_of_all(result, @given.records, misses)

  var warnings = List<Warning>()
  for done, lossy in @ranked {
    invariant every i in 0..done {
      are_enough_for(warnings, @ranked[i].record, @plan, @given.records, @lines)
    }

    record = @given.records[lossy.record]
    add_warnings(edit warnings, @plan.kinds[record.kind], record, lossy.losses)
  }

  warnings.append(misses.map(miss => Warning {
    line: @given.records[miss.group.records[0]].line,
    name: miss.group.label(@plan, @given.records),
    change: :total(miss),
  }))

  warnings.sort_by(warning => warning.line)

  warnings
}

fn add_warnings(edit warnings: List<Warning>, kind: Kind, record: Record, found: [Loss]) {
  claim every warning in old warnings { warnings.has(warning) }
  claim every loss in found { is_told(warnings, kind, record, loss) }

  for loss in found {
    if not loss.is_warning() { continue }
    warnings.push(Warning {
      line: record.line,
      name: kind.fields[loss.field].name,
      change: :value(loss),
    })
  }
}

spec fn is_told(warnings: [Warning], kind: Kind, record: Record, loss: Loss) -> Bool {
  if loss.cause.is_warning or loss.error.exact().abs() > loss.given.exact().abs() {
    kind.fields.get(loss.field) is some(field) and any warning in warnings {
      warning.line == record.line and warning.name == field.name and warning.change == :value(loss)
    }
  } else {
    true
  }
}

// Shows the `top` records and totals that lost the most, or all of them.
pub fn Report.text(self, top: Size?) -> Text {
  shown = @ranked.first_items(top else @ranked.size)
  rounded = @rounded_totals()
  var text = @summary(rounded.size)
  if not shown.is_empty() { text.add("\n{@ranking(shown)}") }
  if shown.size < @ranked.size {
    text.add("\nNot shown: {records(@ranked.size - shown.size)} with losses.\n")
  }

  totals = rounded.first_items(top else rounded.size)
  if not totals.is_empty() { text.add("\n{totals_table(totals)}") }
  text
}

fn records(count: Int) -> Text { count.with_noun("record", "records") }

fn Report.summary(self, rounded: Size) -> Text {
  changed = @ranked.sum(lossy => lossy.losses.size).with_noun("number", "numbers")
  outcome = if @ranked.is_empty() {
    "Every number is exact"
  } else {
    "{changed} changed, in {records(@ranked.size)}"
  }

  var sentences: List<Text> = ["Wrote and read back {records(@lines.size)}. {outcome}."]
  for set in @plan.sets() { sentences.push(@renamed_in(set)) }
  if not @given.unused_columns.is_empty() {
    sentences.push("Columns not used: {@given.unused_columns.join(", ")}")
  }

  if not @groups.is_empty() {
    sentences.push(
      "Groups that make their total exactly: {@groups.size - rounded} of {@groups.size}."
    )
  }

  sentences.map(sentence => printf.replace_control_chars(sentence) + "\n").join("")
}

fn Report.renamed_in(self, set: IdSet) -> Text {
  var is_renamed = Map<Id, Bool>()
  for at, record in @given.records {
    for index, field in @plan.kinds[record.kind].fields {
      if field.set == set.name and record.cells[index].id() is some(id) {
        is_renamed[id] = @lines[at].cells[index].id() != id
      }
    }
  }

  "Renamed in `{set.name}`: {is_renamed.count((_, renamed) => renamed)} of {is_renamed.size}."
}

// A group with no declared total may have one with more digits than its fields can show. Those that
// moved the most come first.
fn Report.rounded_totals(self) -> List<RoundedTotal> {
  var rounded = List<RoundedTotal>()
  for group in @groups {
    if group.rule(@plan).total is not none { continue }
    given = group.total(@plan, @given.records)
    found =
      number.sum(group.cells(@plan).map(((record, field)) => @lines[record].cells[field].number()))
    if found == given { continue }
    rounded.push(RoundedTotal {
      line: group.records[0] + 1,
      label: group.label(@plan, @given.records),
      given,
      found,
      error: found.sub(given),
    })
  }

  rounded.sort_with((a, b) => b.error.abs().is_below(a.error.abs()))
  rounded
}

fn totals_table(totals: [RoundedTotal]) -> Text {
  var rows: List<List<Text>> = [["line", "rounded total", "model", "reads as", "error"]]
  for total in totals {
    rows.push(["{total.line}", total.label, "{total.given}", "{total.found}", signed(total.error)])
  }

  unicode.format_table(rows, [:right, :left, :right, :right, :right])
}

table Heading | title: Str | alignment: Align {
  rank        | "rank"     | :right
  line        | "line"     | :right
  record      | "record"   | :left
  field       | "field"    | :left
  given       | "model"    | :right
  spelled     | "spelled"  | :right
  found       | "reads as" | :right
  error       | "error"    | :right
  relative    | "relative" | :right
  note        | "note"     | :left
}

fn Report.ranking(self, shown: [Lossy]) -> Text {
  var rows: List<List<Text>> = [Heading.all.map(heading => copy heading.title)]
  for rank, lossy in shown {
    record = @given.records[lossy.record]
    kind = @plan.kinds[record.kind]
    for at, loss in lossy.losses {
      start: List<Text> = if at > 0 {
        ["", "", ""]
      } else {
        ["{rank + 1}", "{lossy.record + 1}", label(kind, record, @lines[lossy.record])]
      }

      rows.push(start + loss_cells(kind, @lines[lossy.record], loss))
    }
  }

  unicode.format_table(rows, Heading.all.map(heading => heading.alignment))
}

// A record is known by its kind, and its names and integers. One that was renamed is followed by
// what was written.
fn label(kind: Kind, record: Record, line: Line) -> Text {
  var words: List<Text> = [kind.name]
  for at, field in kind.fields {
    match (field.content, record.cells[at]) {
      (:text(_), :text(name)) if not name.is_blank() => words.push(name.trim())
      (:integer(_), :value(id)) => words.push("{id}")
      else => {}
    }

    if field.set is not none and record.cells[at].id() != line.cells[at].id() {
      span = kind.card.spans[at]
      words.push("({line.text[span.start..span.end].trim()})")
    }
  }

  words.join(" ")
}

fn loss_cells(kind: Kind, line: Line, loss: Loss) -> List<Text> {
  span = kind.card.spans[loss.field]
  [
    kind.fields[loss.field].name,
    "{loss.given}",
    line.text[span.start..span.end].trim(),
    "{loss.found}",
    signed(loss.error),
    "{three_digits(loss.relative.shifted(2))}%",
    loss.cause.note,
  ]
}

fn signed(error: Number) -> Text {
  "{if error.sign() > 0 { "+" } else { "" }}{three_digits(error)}"
}

fn three_digits(value: Number) -> Number { value.nearest(value.magnitude - 3) }
