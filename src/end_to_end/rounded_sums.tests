// `round` in a sum. An undeclared total gives way to it, and it gives way to a declared one.
import server/scenarios { CommandResult, read_file, run_command }
import ./helpers { command, expect_deck, with_files }
import ./layouts { cautious_layout, shares_layout }

test "an undeclared total gives way rather than round a member the wrong way" with scenarios {
  plan = "record gen width=4\nnumber pmax 1-4 round=down\nsum pmax by=plant"
  rows = "plant,pmax\nA,133.92\nA,120.6\nB,133.92\nB,20\nC,133.2\nC,120.2"
  expect_deck(plan, rows, "133.\n120.\n133.\n 20.\n133.\n120.\n", [
    "2: pmax for plant `A`: total 254.52 is written as 253",
    "4: pmax for plant `B`: total 153.92 is written as 153",
  ])
}

test "another member can make up for one that's rounded down" with scenarios {
  plan = "record r width=8\nnumber a 1-4 round=down\nnumber b 5-8\nsum a b"
  with_files(plan, "a,b\n133.92,500", () => {
    stdout = """
      Wrote and read back 1 record. 2 numbers changed, in 1 record.
      Groups that make their total exactly: 0 of 1.

      rank  line  record  field   model  spelled  reads as  error  relative  note
         1     1  r       a      133.92     133.       133  -0.92    0.687%  rounded down
                          b         500     501.       501     +1      0.2%  moved to keep its group's total

      line  rounded total   model  reads as  error
         1  a + b          633.92       634  +0.08

      """
    expect run_command(command) == CommandResult { stdout }
  })
}

test "an undeclared total doesn't push a limit to its wrong side" with scenarios {
  rows = "plant,pmin,p,pmax\nA,0,133.92,133.92\nA,0,200,300\nB,0,133.92,133.92"
  lines = "  0.  133.133.\n  0.200.92300.\n  0.  133.133.\n"
  expect_deck("{cautious_layout}\nsum p by=plant", rows, lines, [
    "4: p for plant `B`: total 133.92 is written as 133",
  ])
}

test "a member that has to be on the wrong side goes no further for its total" with scenarios {
  plan = "record r width=8\nnumber a 1-4 round=up\nnumber b 5-8 round=up\nsum a b by=*"
  expect_deck(plan, "a,b\n9999.4,100.1\n100.1,100.1", "9999101.\n101.101.\n", [
    "2: a: 9999.4 is written as 9999 (couldn't be rounded up)",
    "2: a + b for every r: total 10299.7 is written as 10302",
  ])
}

test "a declared total is met with every value on its side, if it can be" with scenarios {
  plan = "record r width=8\nnumber a 1-4 round=down\nnumber b 5-8\nsum a b total=100"
  expect_deck(plan, "a,b\n60.09,39.91", " 60. 40.\n")

  // The undeclared total is settled first, and makes way.
  sums = "sum pmin by=*\nsum p by=* total=300.7"
  fields = "record r width=9\nnumber pmin 1-4\nnumber p 5-9 round=up\nlimits pmin p"
  rows = "pmin,p\n100.4,100.4\n100.3,200.3"
  expect_deck("{fields}\n{sums}", rows, "100.100.4\n101.200.3\n")
}

test "a declared total takes a member to its wrong side if it has to" with scenarios {
  plan = shares_layout.replace("1-4", "1-4 round=down")
  rows = "plant,share\nA,0.33333\nA,0.33334\nA,0.33333\nB,0.5\nB,0.5"
  expect_deck(plan, rows, ".333\n.334\n.333\n 0.5\n 0.5\n", [
    "3: share: 0.33334 is written as 0.334 (couldn't be rounded down)",
  ])
}

test "a declared total only takes a limit to its wrong side if its members aren't enough"
    with scenarios {
  fields = "record gen width=8\nnumber p 1-4 round=down\nnumber pmax 5-8 round=down\nlimits p pmax"
  rows = "plant,p,pmax\nA,133.9,133.9\nA,120.1,150\nB,133.9,133.9\nB,120.1,120.1"
  lines = "133.133.\n121.150.\n134.134.\n120.120.\n"
  expect_deck("{fields}\nsum p by=plant total=254", rows, lines, [
    "3: p: 120.1 is written as 121 (couldn't be rounded down)",
    "4: p: 133.9 is written as 134 (couldn't be rounded down)",
    "4: pmax: 133.9 is written as 134 (couldn't be rounded down)",
  ])
}

test "a declared total doesn't keep to its side at the cost of another" with scenarios {
  fields = "record r width=8\nnumber p 1-4 round=up\nnumber pmax 5-8\nlimits p pmax"
  sums = "sum p by=* total=255 within=1\nsum pmax by=plant total=133 within=1"
  expect_deck(
    "{fields}\n{sums}",
    "plant,p,pmax\nA,133.2,133.4\nB,121.4,133",
    "133.133.\n122.133.\n",
    ["2: p: 133.2 is written as 133 (couldn't be rounded up)"],
  )
}

test "two declared totals both set round aside, rather than refuse the model" with scenarios {
  fields = "record r width=9\nnumber p 1-4 round=down\nnumber pmax 5-9 round=up\nlimits p pmax"
  sums = "sum pmax by=* total=254.3\nsum p by=* total=254 within=1"
  rows = "p,pmax\n137.9,137.9\n116.4,116.4"
  expect_deck("{fields}\n{sums}", rows, "138. 138.\n116.116.3\n", [
    "2: p: 137.9 is written as 138 (couldn't be rounded down)",
    "3: pmax: 116.4 is written as 116.3 (couldn't be rounded up)",
  ])
}

test "an undeclared total doesn't take a limit to its wrong side beside a declared one"
    with scenarios {
  plan = """
    record gen width=8
    number pmin 1-4 round=up
    number pmax 5-8 round=down
    limits pmin pmax
    sum pmin by=* total=100
    sum pmax by=plant
    """
  with_files(plan, "plant,pmin,pmax\nA,33.46,33.46\nB,33.27,50\nB,33.27,50", () => {
    stdout = """
      Wrote and read back 3 records. 4 numbers changed, in 3 records.
      Groups that make their total exactly: 2 of 3.

      rank  line  record  field  model  spelled  reads as  error  relative  note
         1     1  gen     pmin   33.46     33.4      33.4  -0.06    0.179%  couldn't be rounded up
                          pmax   33.46     33.4      33.4  -0.06    0.179%  rounded down
         2     2  gen     pmin   33.27     33.3      33.3  +0.03   0.0902%
         3     3  gen     pmin   33.27     33.3      33.3  +0.03   0.0902%

      line  rounded total       model  reads as  error
         1  pmax for plant `A`  33.46      33.4  -0.06

      """
    stderr = """
      narrow: warning: model:2: pmin: 33.46 is written as 33.4 (couldn't be rounded up)
      narrow: warning: model:2: pmax for plant `A`: total 33.46 is written as 33.4

      """
    expect run_command(command) == CommandResult { stdout, stderr }
    expect read_file("deck") == "33.433.4\n33.3 50.\n33.3 50.\n"
  })
}

test "an undeclared total that comes first doesn't take a limit to its wrong side" with scenarios {
  fields =
    "record r width=8\nnumber pmin 1-4 round=up\nnumber pmax 5-8 round=down\nlimits pmin pmax"
  plan = "{fields}\nsum pmax by=plant\nsum pmin by=* total=100"
  rows = "plant,pmin,pmax\nA,33.46,33.46\nB,33.27,50\nB,33.27,50\nA,0,120"
  expect_deck(plan, rows, "33.433.4\n33.3 50.\n33.3 50.\n  0.120.\n", [
    "2: pmin: 33.46 is written as 33.4 (couldn't be rounded up)",
  ])
}

test "an undeclared total may choose which share goes to its wrong side, if one has to"
    with scenarios {
  fields = "record r width=8\nnumber s 1-4 round=down\nnumber hi 5-8\nlimits s hi"
  plan = "{fields}\nsum hi by=plant\nsum s by=* total=1"
  rows = "plant,s,hi\nA,0.33334,0.33334\nB,0.33333,1\nB,0.33333,1"
  expect_deck(plan, rows, ".333.333\n.334  1.\n.333  1.\n", [
    "3: s: 0.33333 is written as 0.334 (couldn't be rounded down)",
  ])
}
