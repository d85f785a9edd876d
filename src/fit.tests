import ./audit
import ./choices { Rounding }
import ./deck
import ./layout_file
import ./leeway { Leeway }
import ./problem { Refusal }
import ./samples { Narrow, exact }
import ./turns

data DrawnField { narrow: Narrow, allows_zero: Bool }

fn statement(name: Str, at: Int, drawn: DrawnField) -> Text {
  narrow = drawn.narrow
  point = if narrow.point is :never_written { "never" } else { narrow.point.name }
  var text = "number {name} {at * 6 + 1}-{at * 6 + narrow.width + 2} implied={narrow.implied % 4} point={point}"
  if narrow.zero { text.add(" leading-zero") }
  if drawn.allows_zero { text.add(" allow-zero") }
  if narrow.forms.patterns != "" {
    text.add(" exponent={narrow.forms.patterns.replace(" ", ",")}")
  }

  text
}

fn option(rounding: Rounding) -> Text {
  if rounding is :closest { "" } else { "round={rounding.name}" }
}

table Rules   | text: Str {
  middle      | "limits a b c\nsum b by=key"
  every_limit | "limits a b c\nsum c by=*\nsum a by=key\nsum b by=key"
  declared    | "limits a b\nsum b c by=key total=10 within=1e9"
  mixed       | "limits a b c\nsum a by=key\nsum b by=* total=10 within=1e9\nsum c by=key"
  cancels     | "limits b c\nsum a c total=0 within=1e9"
}

type Count = Int where -3000 <= it <= 3000
type Gap = Int where 0 <= it <= 40
type Places = Int where 2 <= it <= 9
data Row { key: Bool, start: Count, gaps: [Gap; 2], places: Places }
type Rows = List<Row> where 1 <= it.size <= 6

// Lists the groups whose own totals are missed, or fails if any other rule is broken.
fn missed(plan: Layout, given: [Record], written: [Record]) -> List<Group> {
  reading = audit.read_back(plan, given, written, deck.write(plan, written, :lf), :lf)
  reading.misses.map(miss => miss.group)
}

// Fits the model as if its layout had only some of its sums.
fn fit_with_only(
  take plan: Layout,
  take given: List<Record>,
  is_wanted: fn(layout.Sum) -> Bool,
) -> List<Record> {
  for at in reverse 0..plan.kinds[0].sums.size {
    if is_wanted(plan.kinds[0].sums[at]) { continue }
    _ = plan.kinds[0].sums.remove(at)
    for edit record in given { _ = record.keys.remove(at) }
  }

  fit(plan, given)
}

fn drawn_model(
  fields: [DrawnField; 3],
  roundings: [Rounding; 3],
  rules: Rules,
  rows: Rows,
) -> (Layout, List<Record>) {
  statements = List.filled_by(3, at => {
    "{statement("abc"[at..at + 1], at, fields[at])} {option(roundings[at])}"
  })

  plan = layout_file.parse("record r width=18\n{statements.join("\n")}\n{rules.text}")
  var text = "key,a,b,c"
  for row in rows {
    counts = [row.start, row.start + row.gaps[0], row.start + row.gaps[0] + row.gaps[1]]
    text.add("\n{row.key},{counts.map(count => "{count}e-{row.places}").join(",")}")
  }

  given = model.parse(plan, text).records
  (plan, given)
}

test "a model is written as a deck that passes the audit, or refused for a declared rule" (
  fields: [DrawnField; 3],
  rules: Rules,
  rows: Rows,
) {
  (plan, given) = drawn_model(fields, [:closest; 3], rules, rows)
  written = fit(plan, given) catch Refusal(_) {
    expect fit_with_only(plan, given, sum => sum.total is not none) fails
    return
  }

  expect missed(plan, given, written) succeeds
}

test "rounding up or down breaks no other rule, and puts no declared total out of reach" (
  fields: [DrawnField; 3],
  roundings: [Rounding; 3],
  rules: Rules,
  rows: Rows,
) {
  (plan, given) = drawn_model(fields, roundings, rules, rows)
  written = fit(plan, given) catch Refusal(_) {
    (plain, _) = drawn_model(fields, [:closest; 3], rules, rows)
    expect fit_with_only(plain, given, sum => sum.total is not none) fails
    return
  }

  expect missed(plan, given, written) succeeds
}

// A generator often runs at one of its limits, or is off.
table Running | percents: [Int; 3] {
  off         | [0, 0, 100]
  at_minimum  | [30, 30, 100]
  between     | [30, 71, 100]
  at_maximum  | [0, 100, 100]
  at_both     | [100, 100, 100]
}

type Capacity = Int where 10_000 <= it <= 99_999
type Scale = Int where 4 <= it <= 7
type Columns = Int where 3 <= it <= 5
data Unit { plant: Bool, running: Running, capacity: Capacity, scale: Scale }
type Units = List<Unit> where 2 <= it.size <= 4
data Summed { by_plant: Bool, order: u8 }

fn Unit.value(self, field: Int) -> Text { "{@running.percents[field] * @capacity}e-{@scale}" }

// Generators with a chain of three limits, most of which have a sum with no declared total.
data Plants { widths: [Columns; 3], summed: [Summed; 3], units: Units }

// A declared total is over every unit, and is the model's own to three digits.
fn Plants.parse(
  self,
  roundings: [Rounding; 3] = [:closest; 3],
  declared: [Size] = [],
) -> (Layout, List<Record>) {
  var lines: List<Text> = ["record gen width=15", "limits a b c"], sums = List<(u8, Text)>()
  for at, name in ["a", "b", "c"] {
    lines.push("number {name} {at * 5 + 1}-{at * 5 + @widths[at]} {option(roundings[at])}")
    sum = @summed[at]
    if declared.has(at) {
      total = number.sum(@units.map(unit => exact(unit.value(at))))
      sums.push(
        (sum.order, "sum {name} by=* total={total.nearest(total.magnitude - 3)} within=1e9")
      )
    } else if sum.order % 8 != 7 {
      sums.push((sum.order, "sum {name} by={if sum.by_plant { "plant" } else { "*" }}"))
    }
  }

  plan = layout_file.parse((lines + sums.sorted().map(sum => sum.1)).join("\n"))
  var text = "plant,a,b,c"
  for unit in @units {
    text.add("\n{unit.plant},{List.filled_by(3, at => unit.value(at)).join(",")}")
  }

  given = model.parse(plan, text).records
  (plan, given)
}

test "no group gives way if the model's closest spellings keep every rule" (plants: Plants) {
  expect_none_gives_way_needlessly(plants, [:closest; 3])
}

test "no group gives way if the model's values keep every rule once they're rounded up or down" (
  plants: Plants,
  roundings: [Rounding; 3],
) {
  expect_none_gives_way_needlessly(plants, roundings)
}

fn expect_none_gives_way_needlessly(plants: Plants, roundings: [Rounding; 3]) {
  (plan, given) = plants.parse(roundings)
  var problems = List<Problem>()
  rounded = rounding.all_rounded(plan, given, edit problems)
  expect problems.is_empty()
  misses = missed(plan, given, rounded) catch audit.Rule.limits { return }
  if misses.is_empty() { expect missed(plan, given, fit(plan, given)).is_empty() }
}

test "only its limits take a member further than rounding or 1%" (plants: Plants) {
  (plan, given) = plants.parse()
  written = fit(plan, given)
  for at, record in given {
    values = written[at].cells.map(cell => cell.number())
    for field, found in values {
      (column, wanted) = (try plan.kinds[0].fields[field].column(), record.cells[field].number())
      if found.distance(wanted).times(100).is_at_most(wanted) { continue }

      // No spelling lies between it and the model's value, or the limit that's in the way.
      if wanted.is_below(found) {
        bound = wanted.clamp(values.get(field - 1) else wanted, found)
        expect column.at_least(wanted, bound) == found
      } else {
        bound = wanted.clamp(found, values.get(field + 1) else wanted)
        expect column.at_most(wanted, bound) == found
      }
    }
  }
}

test "no value could go back to its closest spelling alone" (plants: Plants) {
  (plan, given) = plants.parse()
  written = fit(plan, given)
  for at, record in given {
    for field, cell in record.cells {
      var undone = copy written
      undone[at].cells[field] =
        :value(try plan.kinds[0].fields[field].column()?.closest(cell.number()))
      if undone == written { continue }
      misses = missed(plan, given, undone) catch audit.Rule.limits { continue }
      expect misses.size > missed(plan, given, written).size
    }
  }
}

test "a total is only missed if it can't be kept beside the earlier sums" (plants: Plants) {
  (plan, given) = plants.parse()
  all = groups.gather(given)
  written = fit(plan, given)
  misses = missed(plan, given, written)
  var scratch = Draft(plan, given, all, written)
  left_out = settle_all(edit scratch)
  for at, group in all {
    if not misses.has(group) { continue }
    expect left_out.has(at)

    var rivals = List<Size>()
    for other in 0..all.size {
      if other == at or (all[other].sum <= group.sum and not left_out.has(other)) {
        rivals.push(other)
      }
    }

    leeways = List.filled(all.size, Leeway.nobody)
    expect not turns.settle(edit scratch, rivals, leeways).stuck.is_empty()
  }
}

test "a sum whose groups all give way is fitted as if it weren't there" (plants: Plants) {
  (plan, given) = plants.parse()
  written = fit(plan, given)
  misses = missed(plan, given, written)
  for at, lost in plan.kinds[0].sums {
    if groups.gather(given).any(group => group.sum == at and not misses.has(group)) { continue }
    others = fit_with_only(plan, given, sum => sum.fields != lost.fields)
    expect others.map(record => record.cells) == written.map(record => record.cells)
  }
}

// Counts each record's values that are on the wrong side.
fn wrong_sides(roundings: [Rounding], given: [Record], written: [Record]) -> List<Int> {
  List.filled_by(given.size, at => {
    var count = 0
    for field, rounding in roundings {
      error = written[at].cells[field].number().sub(given[at].cells[field].number())
      if (rounding, error.sign()) is (:up, -1) | (:down, 1) { count += 1 }
    }

    count
  })
}

test "undeclared totals leave no more values on the wrong side than there would be without them" (
  plants: Plants,
  roundings: [Rounding; 3],
) {
  (plan, given) = plants.parse(roundings)
  written = fit(plan, given)
  expect missed(plan, given, written) succeeds
  expect wrong_sides(roundings, given, written)
    == wrong_sides(roundings, given, fit_with_only(plan, given, _ => false))
}

test "undeclared totals leave no more values on the wrong side than the declared ones alone" (
  plants: Plants,
  roundings: [Rounding; 3],
) {
  declared: List<Size> = each([0], [1], [2], [0, 1], [0, 2], [1, 2])
  (plan, given) = plants.parse(each(roundings, [:up, :closest, :down]), declared)
  alone = fit_with_only(plan, given, sum => sum.total is not none) catch Refusal(_) { return }
  written = fit(plan, given)
  expect missed(plan, given, written) succeeds

  sides = plan.kinds[0].fields.filter_map(field => field.column()?.rounding)
  expect wrong_sides(sides, given, written).sum() <= wrong_sides(sides, given, alone).sum()
}

test "a draft foresees the values that it will finish with on their wrong side" (
  plants: Plants,
  roundings: [Rounding; 3],
) {
  (plan, given) = plants.parse(roundings, declared: [0, 1, 2])
  all = groups.gather(given)
  var problems = List<Problem>()
  var scratch = Draft(plan, given, all, rounding.all_rounded(plan, given, edit problems))
  left_out = settle_all(edit scratch).union(Set.of([each(0..all.size)]))
  foreseen = scratch.wrong_sides(scratch.every_group(), left_out)
  _ = scratch.finish(left_out)
  expect foreseen.size == wrong_sides(roundings, given, scratch.written).sum()
  for (record, field), value in foreseen {
    expect scratch.written[record].cells[field].number() == value
  }
}
