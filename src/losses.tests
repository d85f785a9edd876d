import ./audit
import ./deck
import ./layout_file

// A generator runs at its limit, unless it has spare capacity.
data Unit { output: Output, has_spare: Bool }
type Output = Int where 1 <= it <= 99_999
type Units = List<Unit> where 1 <= it.size <= 4
type Columns = Int where 3 <= it <= 6

test "a value only moves for a rule that its closest spelling would harm" (
  widths: [Columns; 2],
  units: Units,
) {
  fields = "number p 1-{widths[0]}\nnumber pmax 7-{6 + widths[1]}\nlimits p pmax"
  sums = each("", "sum p by=*", "sum p by=*\nsum pmax by=*", "sum pmax by=*\nsum p by=*")
  plan = layout_file.parse("record gen width=12\n{fields}\n{sums}")
  rows = units.map(unit => {
    "{unit.output}e-3,{if unit.has_spare { 3 * unit.output } else { unit.output }}e-3"
  })

  given = model.parse(plan, "p,pmax\n{rows.join("\n")}").records
  written = fit.fit(plan, given)
  lines = audit.read_back(plan, given, written, deck.write(plan, written, :lf), :lf).lines
  for lossy in rank(plan, given, lines) {
    for loss in lossy.losses {
      closest = try plan.kinds[0].fields[loss.field].column()?.closest(loss.given)
      var restored = lines[lossy.record].cells.map(cell => cell.number())
      restored[loss.field] = closest
      miss = number.sum(lines.map(line => line.cells[loss.field].number()))
        .sub(number.sum(given.map(record => record.cells[loss.field].number())))
      match loss.cause {
        :moved_for_limits => expect restored[1].is_below(restored[0])
        :moved_for_sum => expect miss.abs().is_at_most(miss.add(closest).distance(loss.found))
        else => expect loss.found == closest
      }
    }
  }
}
