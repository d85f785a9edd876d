// Which member takes up a declared total's difference.
import server/scenarios { CommandResult, run_command }
import ./helpers { command, expect_deck, with_files }
import ./layouts { shares_layout }

test "the largest member takes up the difference, though its field is the wider one"
    with scenarios {
  plan = "record r width=12\nnumber a 1-8\nnumber b 9-12\nsum a b total=100"
  with_files(plan, "a,b\n99.98,0.01\n99.99,0.02", () => {
    stdout = """
      Wrote and read back 2 records. 2 numbers changed, in 2 records.
      Groups that make their total exactly: 2 of 2.

      rank  line  record  field  model  spelled  reads as  error  relative  note
         1     1  r       a      99.98    99.99     99.99  +0.01     0.01%  moved to keep its group's total
         2     2  r       a      99.99    99.98     99.98  -0.01     0.01%  moved to keep its group's total

      """
    expect run_command(command) == CommandResult { stdout }
  })
}

test "a small member doesn't become zero for a difference that the largest can take"
    with scenarios {
  plan = "record r width=12\nnumber a 1-8\nnumber b 9-12 allow-zero\nsum a b total=100"
  with_files(plan, "a,b\n100,0.01", () => {
    stdout = """
      Wrote and read back 1 record. 1 number changed, in 1 record.
      Groups that make their total exactly: 1 of 1.

      rank  line  record  field  model  spelled  reads as  error  relative  note
         1     1  r       a        100    99.99     99.99  -0.01     0.01%  moved to keep its group's total

      """
    expect run_command(command) == CommandResult { stdout }
  })
}

test "the largest member makes up for one that's rounded down" with scenarios {
  plan = """
    record r width=16
    number a 1-8
    number b 9-12
    number c 13-16 round=down
    sum a b c total=100
    """
  with_files(plan, "a,b,c\n79.81,0.1,20.09", () => {
    stdout = """
      Wrote and read back 1 record. 2 numbers changed, in 1 record.
      Groups that make their total exactly: 1 of 1.

      rank  line  record  field  model  spelled  reads as  error  relative  note
         1     1  r       c      20.09      20.        20  -0.09    0.448%  rounded down
                          a      79.81     79.9      79.9  +0.09    0.113%  moved to keep its group's total

      """
    expect run_command(command) == CommandResult { stdout }
  })
}

test "the largest member takes up the difference, wherever it's listed" with scenarios {
  plan = """
    record r width=16
    number a 1-4
    number b 5-8
    number c 9-16
    sum a b c total=1 within=0.01
    """
  with_files(plan, "a,b,c\n0.002,0.003,0.993", () => {
    stdout = """
      Wrote and read back 1 record. 1 number changed, in 1 record.
      Groups that make their total exactly: 1 of 1.

      rank  line  record  field  model  spelled  reads as   error  relative  note
         1     1  r       c      0.993    0.995     0.995  +0.002    0.201%  moved to keep its group's total

      """
    expect run_command(command) == CommandResult { stdout }
  })
}

test "a small member takes up a difference that would cost the largest more" with scenarios {
  plan = "record r width=4\nnumber a 1-4\nsum a by=* total=100"
  with_files(plan, "a\n0.01\n99.9\n0.08", () => {
    stdout = """
      Wrote and read back 3 records. 1 number changed, in 1 record.
      Groups that make their total exactly: 1 of 1.

      rank  line  record  field  model  spelled  reads as  error  relative  note
         1     3  r       a       0.08     0.09      0.09  +0.01     12.5%  moved to keep its group's total

      """
    expect run_command(command) == CommandResult { stdout }
  })
}

test "of equal members the first takes up the difference, whether that's up or down"
    with scenarios {
  plan = "record r width=4\nnumber a 1-4 implied=4\nsum a by=* total=1"
  expect_deck(plan, "a\n0.4\n0.4\n0.1999", "4001\n 0.4\n1999\n")
  expect_deck(plan, "a\n0.4\n0.4\n0.2001", "3999\n 0.4\n2001\n")
}

test "of two members that are halfway, the smaller keeps its closest spelling" with scenarios {
  expect_deck(shares_layout, "plant,share\nA,0.3335\nA,0.6665", ".334\n.666\n")
}

test "the largest member crosses a power of ten to take up the difference" with scenarios {
  fields = "record r width=9\nnumber a 1-5\nnumber b 6-9 allow-zero"
  expect_deck("{fields}\nsum a b total=100", "a,b\n100,0.01", "99.990.01\n")
  expect_deck("{fields}\nsum a b total=100.15 within=1", "a,b\n100.1,0.2", "99.95 0.2\n")
  expect_deck("{fields}\nsum a b total=100.3 within=1", "a,b\n99.99,0.2", "100.1 0.2\n")

  // Here it can only take some of it.
  expect_deck("{fields}\nsum a b total=100.185 within=1", "a,b\n100,0.2", "99.99.195\n")
}
