import ./layout_file
import ./map_file
import ./samples { exact }

const small_layout = """
  record r width=14
    text name 1-2
    integer id 3-4
    number x 6-9 implied=3
    number noise 10-13 allow-zero
  """

// `chosen` has the values that the deck is meant to hold, as rows under the model's header.
fn audited(plan_text: Str, rows: Str, chosen: Str, text: Str) -> Reading {
  plan = layout_file.parse(plan_text)
  meant = model.parse(plan, "{rows.lines()[0]}\n{chosen}")
  read_back(plan, model.parse(plan, rows).records, meant.records, text, :lf)
}

fn small(text: Str) -> Reading {
  audited(small_layout, "name,id,x,noise\nA,7,1.2341,1e-9", "A,7,1.234,0", text)
}

test "a good deck gives the values that the old program will see" {
  expect small("A  7 1234  0. \n").lines[0].cells
    == [:text("A "), :value(exact("7")), :value(exact("1.234")), :value(exact("0"))]
}

test "each way to spoil a deck is noticed" {
  expect small("A  7 1234  0. ") fails Rule.record_count
  expect small("A  7 1234  0. \nA  7 1234  0. \n") fails Rule.record_count
  expect small("A  7 1234  0.\n") fails Rule.width
  expect small("A  7 1234  0.  \n") fails Rule.width
  expect small("A\t 7 1234  0. \n") fails Rule.width
  expect small("é 7 1234  0. \n") fails Rule.width
  expect small("A  712341  0. \n") fails Rule.stray_character
  expect small("A  7 1234  0.0\n") fails Rule.stray_character
  expect small("A  7 12E2  0. \n") fails Rule.illegal_spelling
  expect small("B  7 1234  0. \n") fails Rule.changed
  expect small("A  8 1234  0. \n") fails Rule.changed
  expect small("A  7       0. \n") fails Rule.changed
  expect small("A  7    0  0. \n") fails Rule.sign
  expect small("A  7 -1.2  0. \n") fails Rule.sign
  expect small("A  7 1234-.01 \n") fails Rule.sign
}

test "a legal spelling of another value is noticed" {
  expect small("A  7 {each("1235", " 123", "1.23")}  0. \n") fails Rule.not_as_chosen
  expect small("A  7 1234.001 \n") fails Rule.not_as_chosen
}

test "limits that cross are noticed" {
  plan = "record r width=7\nnumber low 1-4\nnumber high 5-7\nlimits low high"
  expect audited(plan, "low,high\n1.04,1.04", "1,1", " 1.01.0\n") succeeds
  expect audited(plan, "low,high\n1.04,1.04", "1.04,1", "1.041.0\n") fails Rule.limits
}

// Lists the records of each group that misses its own total, and that total before and after.
fn missed(plan_text: Str, rows: Str, chosen: Str, text: Str) -> Text {
  misses = audited(plan_text, rows, chosen, text).misses
  misses.map(miss => "{miss.group.records}: {miss.given} as {miss.found}").join(", ")
}

test "a total that's missed is noticed" {
  fields = "record r width=4\nnumber a 1-2\nnumber b 3-4"
  rows = "a,b\n10.4,10.4"
  expect missed("{fields}\nsum a b", rows, "11,10", "1110\n") == ""
  expect missed("{fields}\nsum a b", rows, "10,10", "1010\n") == "[0]: 20.8 as 20"
  expect missed("{fields}\nsum a b total=20", rows, "10,10", "1010\n") == ""
  expect audited("{fields}\nsum a b total=20", rows, "11,10", "1110\n") fails Rule.total
}

test "a total may be off by half of its coarsest member's step, and no more" {
  plan = "record r width=7\nnumber a 1-2\nnumber b 3-7\nsum a b"
  expect missed(plan, "a,b\n10.5,1", "10,1", "10   1.\n") == ""
  expect missed(plan, "a,b\n10.5,1", "10,0.9999", "10.9999\n") == "[0]: 11.5 as 10.9999"

  // A zero has no step, and a minus sign makes a step coarser.
  expect missed(plan, "a,b\n0,1.2345", "0,1.235", "0.1.235\n") == ""
  expect missed(plan, "a,b\n0,1.2344", "0,1.235", "0.1.235\n") == "[0]: 1.2344 as 1.235"
  expect missed(plan, "a,b\n0,-1.235", "0,-1.24", "0.-1.24\n") == ""
  expect missed(plan, "a,b\n0,-1.234", "0,-1.24", "0.-1.24\n") == "[0]: -1.234 as -1.24"
}

test "each group is judged by itself, so that two misses can't cancel" {
  fields = "record r width=4\nnumber a 1-2\nnumber b 3-4"
  rows = "key,a,b\nx,10,10\ny,10,10\nx,10,10"
  (chosen, text) = ("x,11,10\ny,9,10\nx,10,10", "1110\n 910\n1010\n")
  expect missed("{fields}\nsum a by=*", rows, chosen, text) == ""
  expect missed("{fields}\nsum b by=key", rows, chosen, text) == ""
  expect missed("{fields}\nsum a b", rows, chosen, text) == "[0]: 20 as 21, [1]: 20 as 19"
  expect missed("{fields}\nsum b by=*\nsum a by=key", rows, chosen, text)
    == "[0, 2]: 20 as 21, [1]: 10 as 9"
  expect missed("{fields}\nsum a by=key", rows, "x,11,10\ny,10,10\nx,9,10", "1110\n1010\n 910\n")
    == ""
}

test "a group doesn't span kinds of record" {
  plan = "record p width=2\nnumber a 1-2\nsum a by=*\nrecord q width=2\nnumber a 1-2\nsum a by=*"
  rows = "record,a\np,10\nq,10\nq,10"
  expect missed(plan, rows, "p,10\nq,11\nq,9", "10\n11\n 9\n") == ""
  expect missed(plan, rows, "p,11\nq,10\nq,9", "11\n10\n 9\n") == "[0]: 10 as 11, [1, 2]: 20 as 19"
  expect missed(plan, rows, "p,10\nq,10\nq,9", "10\n10\n 9\n") == "[1, 2]: 20 as 19"
}

// Checks a deck's line for the row `-104233,0,ALDER,` against a map.
fn trace_line(chosen: Str, text: Str) {
  fields =
    "record r width=8\ninteger a 1-2 ids=n\ninteger b 3-4 ids=n\ntext c 5-6 ids=t\ntext d 7-8 ids=t"
  plan = layout_file.parse(fields)
  lines = audited(
    fields.replace(" ids=n", "").replace(" ids=t", ""),
    "a,b,c,d\n{chosen}",
    chosen,
    text,
  ).lines
  known = map_file.parse(plan.sets(), "set,model,deck\nn,104233,1\nn,2,2\nt,ALDER,AL\nt,B,B")
  trace_back(plan, model.parse(plan, "a,b,c,d\n-104233,0,ALDER,").records, lines, known)
}

test "an identifier that the map doesn't lead back from is noticed" {
  expect trace_line("-1,0,AL,", "-1 0AL  \n") succeeds
  expect trace_line("-2,0,AL,", "-2 0AL  \n") fails Rule.untraceable
  expect trace_line("-3,0,AL,", "-3 0AL  \n") fails Rule.untraceable
  expect trace_line("-1,0,B,", "-1 0B   \n") fails Rule.untraceable
  expect trace_line("-1,0,,", "-1 0    \n") fails Rule.untraceable
  expect trace_line("-1,0,AL,B", "-1 0ALB \n") fails Rule.untraceable
  expect trace_line("1,0,AL,", " 1 0AL  \n") fails Rule.sign
  expect trace_line("-1,2,AL,", "-1 2AL  \n") fails Rule.sign
  expect trace_line("-1,,AL,", "-1  AL  \n") fails Rule.sign
}
