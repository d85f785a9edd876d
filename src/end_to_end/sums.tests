// Groups that keep a total, whether it's declared or the model's own.
import server/scenarios { CommandResult, read_file, run_command }
import ./helpers { command, expect_deck, expect_stop, refusal, with_files }
import ./layouts { plant_layout, shares_layout }

test "each plant's shares add up, wherever its records are" with scenarios {
  rows = "plant,share\nA,0.33333\nB,0.5\nA,0.33333\nB,0\n A ,0.33333\nB,0.5\nB,"
  expect_deck(shares_layout, rows, ".334\n 0.5\n.333\n  0.\n.333\n 0.5\n    \n")
}

test "a sum can be within each record, over all of them, or by a number's value" with scenarios {
  fields = "record r width=5\nnumber a 1-2\nnumber b 3-4\ninteger bus 5"
  rows = "a,b,bus\n10.4,10.3,7\n10.2,10.2,7.0\n10.3,10.1,8"
  expect_deck("{fields}\nsum a b", rows, "11107\n10107\n10108\n")
  expect_deck("{fields}\nsum b by=*", rows, "10117\n10107\n10108\n")
  expect_deck("{fields}\nsum a by=bus", rows, "11107\n10107\n10108\n")
}

test "a group of zeros is left alone, and an empty key is a key" with scenarios {
  plan = "record r width=3\ninteger bus 1\nnumber p 2-3\nsum p by=bus"
  expect_deck(plan, "bus,p\n1,0\n1,\n,10.4\n,10.4", "10.\n1  \n 11\n 10\n")
}

test "shares that don't add up in the model are refused, unless the layout allows that"
    with scenarios {
  rows = "plant,share\nA,1\nB,0.5\nB,0.49"
  expect_stop(shares_layout, rows, refusal([
    "model:3: share for plant `B` adds up to 0.99, which isn't within 0.0001 of 1",
  ]))

  expect_deck("{shares_layout} within=0.01", rows, "  1.\n0.51\n0.49\n")
}

test "by default, a group may be 0.01% from its declared total and no more" with scenarios {
  plan = "record gen width=4\nnumber share 1-4\nsum share by=plant total=1"
  expect_stop(plan, "plant,share\nA,0.5\nA,0.4999\nB,0.5\nB,0.4998", refusal([
    "model:4: share for plant `B` adds up to 0.9998, which isn't within 0.0001 of 1",
  ]))
}

test "a total that would need a zero is refused, unless zero is allowed" with scenarios {
  rows = "a,b\n0.7,0.3"
  expect_stop("record r width=2\nnumber a 1\nnumber b 2\nsum a b total=1", rows, refusal([
    "model:2: found no spellings that make a + b add up to 1, with no value turned to zero or past a limit",
  ]))

  expect_deck(
    "record r width=2\nnumber a 1\nnumber b 2 allow-zero\nsum a b total=1",
    rows,
    "10\n",
    ["2: b: 0.3 is written as 0 (became zero)"],
  )
}

test "the closest spellings stay if they're within half a step of the total" with scenarios {
  plan = "record load width=4\nnumber p 1-4 allow-zero\nsum p by=*"
  expect_deck(plan, "p\n120.4\n0.0011\n1e-12", "120.\n.001\n  0.\n", [
    "4: p: 1e-12 is written as 0 (became zero)",
  ])
}

test "a total that nobody declared only has to be met to within half a step" with scenarios {
  plan = "record r width=10\nnumber a 1-5 exponent=+n\nnumber b 6-10\nsum a b"
  expect_deck(plan, "a,b\n0.0083,2.4e-6", "825-5.0001\n", [
    "2: b: 0.0000024 is written as 0.0001 (raised so as not to be zero)",
  ])

  // This field has no spelling between .0000999 and .01.
  expect_deck("record r width=3\nnumber a 1-3 implied=7\nsum a by=*", "a\n0.0002", "999\n")
}

test "when a large member makes room for tiny ones, no tiny one pays it back" with scenarios {
  plan = "record load width=4\nnumber p 1-4\nsum p by=*"
  raised = "p: 1e-9 is written as 0.001 (raised so as not to be zero)"
  warnings = List.filled_by(60, at => "{at + 3}: {raised}")
  expect_deck(plan, "p\n12.3{"\n1e-9".repeat(60)}", "12.2\n{".001\n".repeat(60)}", warnings)
}

test "a total gives way if a small member can't afford to keep it" with scenarios {
  plan = "{plant_layout}\nsum p by=plant\nsum pmax by=plant"
  with_files(plan, "bus,plant,p,pmax\n1,A,133.42,133.42\n2,A,0.2,0.6", () => {
    stdout = """
      Wrote and read back 2 records. 1 number changed, in 1 record.
      Groups that make their total exactly: 1 of 2.

      rank  line  record  field   model  spelled  reads as  error  relative  note
         1     1  gen 1   pmax   133.42     134.       134  +0.58    0.435%  moved to keep its limits in order

      line  rounded total        model  reads as  error
         1  pmax for plant `A`  134.02     134.6  +0.58

      """
    stderr = "narrow: warning: model:2: pmax for plant `A`: total 134.02 is written as 134.6\n"
    expect run_command(command) == CommandResult { stdout, stderr }
    expect read_file("deck") == "   1133.42134.\n   2   0.2 0.6\n"
  })
}

test "one group gives way, and the others of its sum keep their totals" with scenarios {
  plan = "record load width=8\ninteger bus 1-4\nnumber p 5-8\nsum p by=area"
  with_files(plan, "bus,area,p\n1,A,120.6\n2,A,130.6\n3,A,0.0011\n4,B,1e-12", () => {
    stdout = """
      Wrote and read back 4 records. 4 numbers changed, in 4 records.
      Groups that make their total exactly: 0 of 2.

      rank  line  record  field   model  spelled  reads as    error       relative  note
         1     4  load 4  p       1e-12     .001     0.001   +0.001  100000000000%  raised so as not to be zero
         2     3  load 3  p      0.0011     .001     0.001  -0.0001          9.09%
         3     2  load 2  p       130.6     130.       130     -0.6         0.459%  moved to keep its group's total
         4     1  load 1  p       120.6     121.       121     +0.4         0.332%

      line  rounded total      model  reads as   error
         1  p for area `A`  251.2011   251.001    -0.2
         4  p for area `B`     1e-12     0.001  +0.001

      """
    stderr = """
      narrow: warning: model:5: p: 1e-12 is written as 0.001 (raised so as not to be zero)
      narrow: warning: model:5: p for area `B`: total 1e-12 is written as 0.001

      """
    expect run_command(command) == CommandResult { stdout, stderr }
    expect read_file("deck") == "   1121.\n   2130.\n   3.001\n   4.001\n"
  })
}

test "a limit gives way to a sum, unless it's an integer or already summed" with scenarios {
  fields = "record gen width=4\nnumber p 1-2\nlimits p pmax"
  rows = "p,pmax\n10.4,10.4\n10.3,20.4"
  expect_deck("{fields}\nnumber pmax 3-4\nsum p by=*", rows, "1111\n1020\n")
  expect_deck("{fields}\nnumber pmax 3-4\nsum pmax by=*\nsum p by=*", rows, "1010\n1121\n")

  tight =
    "record gen width=6\nnumber p 1-2\nnumber pmax 3-6\nlimits p pmax\nsum pmax by=*\nsum p by=*"
  expect_deck(tight, rows, "1010.4\n1120.4\n")
  capped = "{fields}\ninteger pmax 3-4\nsum p by=* total=32 within=2"
  expect_deck(capped, "p,pmax\n20,20\n10,99", "2020\n1299\n")
}

test "an earlier sum doesn't round a limit out of a later one's way" with scenarios {
  fields = "record gen width=10\nnumber p 1-5\nnumber pmax 6-10\nlimits p pmax"
  rows = "p,pmax\n1.804672,1.804672\n0,84.04631"
  expect_deck("{fields}\nsum pmax by=*\nsum p by=*", rows, "1.8051.805\n   0.84.05\n")
}

test "a member isn't rounded coarsely just because another has to be" with scenarios {
  fields = "record gen width=7\nnumber p 1-3\nnumber pmax 4-7\nlimits p pmax"
  rows = "p,pmax\n34.049,34.049\n9.697,29.091\n2.635,2.635\n76.92,76.92"
  lines = "34. 34.\n9.729.1\n2.62.64\n77. 77.\n"
  expect_deck("{fields}\nsum pmax by=*\nsum p by=*", rows, lines)
}

test "a small unit doesn't make up what a large one's limit takes from their total" with scenarios {
  rows = "bus,plant,p,pmax\n1,A,146.487668,146.487668\n2,A,2.556078,4.117722"
  with_files("{plant_layout}\nsum pmax by=plant\nsum p by=plant", rows, () => {
    stdout = """
      Wrote and read back 2 records. 4 numbers changed, in 2 records.
      Groups that make their total exactly: 0 of 2.

      rank  line  record  field       model  spelled  reads as      error   relative  note
         1     2  gen 2   pmax     4.117722      4.1       4.1    -0.0177      0.43%  moved to keep its group's total
                          p        2.556078   2.5561    2.5561  +0.000022  0.000861%
         2     1  gen 1   pmax   146.487668     147.       147     +0.512      0.35%  moved to keep its limits in order
                          p      146.487668   146.49    146.49   +0.00233   0.00159%

      line  rounded total            model  reads as     error
         1  pmax for plant `A`   150.60539     151.1    +0.495
         1  p for plant `A`     149.043746  149.0461  +0.00235

      """
    expect run_command(command) == CommandResult { stdout }
  })
}
