import ./audit
import ./deck
import ./fit
import ./layout_file
import ./problem { Refusal }

// A generator runs at its limit, unless it has spare capacity.
data Unit { output: Output, has_spare: Bool }
type Output = Int where 1 <= it <= 99_999
type Units = List<Unit> where 1 <= it.size <= 4
type Columns = Int where 3 <= it <= 6

test "a value only moves for a rule that its closest spelling would harm" (
  widths: [Columns; 2],
  units: Units,
) {
  fields = "number p 1-{widths[0]}\nnumber pmax 7-{6 + widths[1]}\nlimits p pmax"
  sums = each("", "sum p by=*", "sum p by=*\nsum pmax by=*", "sum pmax by=*\nsum p by=*")
  plan = layout_file.parse("record gen width=12\n{fields}\n{sums}")
  rows = units.map(unit => {
    "{unit.output}e-3,{if unit.has_spare { 3 * unit.output } else { unit.output }}e-3"
  })

  given = model.parse(plan, "p,pmax\n{rows.join("\n")}").records
  written = fit.fit(plan, given)
  lines = audit.read_back(plan, given, written, deck.write(plan, written, :lf), :lf).lines
  for lossy in rank(plan, given, lines) {
    for loss in lossy.losses {
      closest = try plan.kinds[0].fields[loss.field].column()?.closest(loss.given)
      var restored = lines[lossy.record].cells.map(cell => cell.number())
      restored[loss.field] = closest
      miss = number.sum(lines.map(line => line.cells[loss.field].number()))
        .sub(number.sum(given.map(record => record.cells[loss.field].number())))
      match loss.cause {
        :moved_for_limits => expect restored[1].is_below(restored[0])
        :moved_for_sum => expect miss.abs().is_at_most(miss.add(closest).distance(loss.found))
        else => expect loss.found == closest
      }
    }
  }
}

// A unit's limits are this many thousandths from its output.
data Limited { output: Output, below: Margin, above: Margin }
type Margin = Int where 0 <= it <= 300
type Fleet = List<Limited> where 1 <= it.size <= 4
type Miss = Int where -3 <= it <= 3

test "a member is said to move for its limits just when it's as near as they let it be" (
  widths: [Columns; 3],
  fleet: Fleet,
  miss: Miss,
) {
  (up, down) = each(("", ""), ("round=up", "round=down"))
  total = fleet.sum(unit => unit.output + 1000) / 1000 + miss
  plan = layout_file.parse("""
    record gen width=18
      number pmin 1-{widths[0]} {up}
      number p 7-{6 + widths[1]}
      number pmax 13-{12 + widths[2]} {down}
      limits pmin p pmax
      sum p by=* {each("", "total={total} within=9")}
    """)
  rows = fleet.map(unit => {
    [-unit.below, 0, unit.above].map(margin => "{unit.output + 1000 + margin}e-3").join(",")
  })

  given = model.parse(plan, "pmin,p,pmax\n{rows.join("\n")}").records
  written = fit.fit(plan, given) catch Refusal(_) { return }
  lines = audit.read_back(plan, given, written, deck.write(plan, written, :lf), :lf).lines
  column = try plan.kinds[0].fields[1].column()
  for lossy in rank(plan, given, lines) {
    loss = lossy.losses.first_where(each => each.field == 1) else continue
    closest = try column.closest(loss.given)
    if loss.found == closest { continue }

    // This is the next spelling on the way back to the closest, since none is finer than a hair.
    hair = number.unit(-9)
    nearer = try (if closest.is_below(loss.found) {
      column.at_most(loss.given, loss.found.sub(hair))
    } else {
      column.at_least(loss.given, loss.found.add(hair))
    })

    cells = lines[lossy.record].cells
    has_room = nearer.clamp(cells[0].number(), cells[2].number()) == nearer
    expect loss.cause == if has_room { :moved_for_sum } else { :moved_for_limits }
  }
}

data Limit { width: Columns, may_clamp: Bool, count: Count, place: Place }
type Count = Int where -999 <= it <= 999
type Place = Int where 0 <= it <= 3

test "a value that a clamp takes with it is warned of, or else refused" (limits: [Limit; 3]) {
  var text = "record r width=18\nlimits a b c"
  for at, limit in limits {
    option = if limit.may_clamp { "allow-clamp" } else { "" }
    text.add("\nnumber {"abc"[at..at + 1]} {6 * at + 1}-{6 * at + limit.width} {option}")
  }

  plan = layout_file.parse(text)
  values = limits.map(limit => limit.count * 10.pow(limit.place)).sorted()
  given = model.parse(plan, "a,b,c\n{values.map(value => "{value}").join(",")}").records

  // These are whole numbers, so each is written as it is, unless it or a limit beyond it is too
  // wide.
  is_cut = List.filled_by(3, at => {
    any other in 0..3 {
      (if values[at] > 0 { other >= at } else { other <= at })
        and "{values[at]}".size > limits[other].width
    }
  })

  if any at in 0..3 { is_cut[at] and not limits[at].may_clamp } {
    expect fit.fit(plan, given) fails
    return
  }

  written = fit.fit(plan, given)
  lines = audit.read_back(plan, given, written, deck.write(plan, written, :lf), :lf).lines
  losses = of_record(plan.kinds[0], given[0], lines[0])
  expect losses.all(loss => loss.cause is :clamped and is_cut[loss.field] and loss.is_warning())
  expect losses.size == is_cut.count(each => each)
}
