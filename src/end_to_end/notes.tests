// Which note a loss gets, and which losses are warned of.
import server/scenarios { CommandResult, read_file, run_command }
import ./helpers { command, with_files }

test "a value that becomes zero or is clamped is reported, even with no ranking" with scenarios {
  plan = "record r width=6\nnumber a 1-3 allow-zero\nnumber b 4-6 allow-clamp"
  with_files(plan, "a,b,owner\n1e-17,1,x\n1,1e10,y\n1,1,z", () => {
    stdout = """
      Wrote and read back 3 records. 2 numbers changed, in 2 records.
      Columns not used: owner

      Not shown: 2 records with losses.

      """
    stderr = """
      narrow: warning: model:2: a: 1e-17 is written as 0 (became zero)
      narrow: warning: model:3: b: 10000000000 is written as 999 (clamped)

      """
    expect run_command("{command} --top 0") == CommandResult { stdout, stderr }
    expect read_file("deck") == " 0. 1.\n 1.999\n 1. 1.\n"
  })
}

test "a tiny value that grows for its group's sake gets a warning" with scenarios {
  plan = "record r width=8\nnumber a 1-4\nnumber b 5-8 exponent=+n\nsum a b total=1"
  with_files(plan, "a,b\n0.9999999,1e-7", () => {
    expect run_command(command).stderr
      == "narrow: warning: model:2: b: 1e-7 is written as 0.001 (moved to keep its group's total)\n"
  })
}

test "a value that changes by barely more than its own size gets a warning" with scenarios {
  plan = "record r width=9\nnumber a 1-4\nnumber b 5-9\nsum a b total=1"
  with_files(plan, "a,b\n0.99950000000000001,0.00049999999999999", () => {
    expect run_command(command).stderr
      == "narrow: warning: model:2: b: 0.00049999999999999 is written as 0.001 (moved to keep its group's total)\n"
  })
}

test "a missed total is told even with no ranking" with scenarios {
  plan = "record r width=10\nnumber a 1-5 exponent=+n\nnumber b 6-10\nsum a b"
  with_files(plan, "a,b\n8e-5,2.4e-6", () => {
    expect run_command("{command} --top 0").stderr.lines().last()
      == "narrow: warning: model:2: a + b: total 0.0000824 is written as 0.00018"
    expect read_file("deck") == " 8.-5.0001\n"
  })
}

test "a group's member that a limit holds back isn't said to move for its total" with scenarios {
  fields = "record gen width=10\nnumber p 1-6\nnumber pmax 7-10\nlimits p pmax"
  with_files("{fields}\nsum pmax by=*\nsum p by=*", "p,pmax\n50.04,50.04\n1234.5,2000", () => {
    expect run_command(command).stdout.lines()[4]
      == "   1     1  gen     p      50.04      50.        50  -0.04   0.0799%  moved to keep its limits in order"
  })
}

test "a member that goes just as far as its limits need is said to move for them" with scenarios {
  fields = "record gen width=10\nnumber pmin 1-4\nnumber p 5-10\nlimits pmin p"
  with_files("{fields}\nsum p by=* total=1000", "pmin,p\n598.99,598.99\n10,401", () => {
    expect run_command(command).stdout.lines()[5]
      == "                    p      598.99     599.       599  +0.01  0.00167%  moved to keep its limits in order"
  })
}

test "a member that its total takes past what its limits need is said to move for its total"
    with scenarios {
  plan = """
    record gen width=14
    number pmin 1-4
    number p 5-10
    number pmax 11-14
    limits pmin p pmax
    sum p by=* total=1000
    """
  with_files(plan, "pmin,p,pmax\n598.99,598.99,700\n10,400.95,500", () => {
    stdout = """
      Wrote and read back 2 records. 2 numbers changed, in 1 record.
      Groups that make their total exactly: 1 of 1.

      rank  line  record  field   model  spelled  reads as  error  relative  note
         1     1  gen     p      598.99   599.05    599.05  +0.06     0.01%  moved to keep its group's total
                          pmin   598.99     599.       599  +0.01  0.00167%

      """
    expect run_command(command) == CommandResult { stdout }
  })
}

test "members that only follow their limits are told from one that makes up for them"
    with scenarios {
  plan = """
    record gen width=14
    number pmin 1-4
    number p 5-10
    number pmax 11-14 round=down
    limits pmin p pmax
    sum p by=* total=1000
    """
  with_files(
    plan,
    "pmin,p,pmax\n598.99,598.99,700\n10,133.67,133.67\n10,133.67,133.67\n10,133.67,133.67",
    () => {
      stdout = """
        Wrote and read back 4 records. 8 numbers changed, in 4 records.
        Groups that make their total exactly: 1 of 1.

        rank  line  record  field   model  spelled  reads as  error  relative  note
           1     2  gen     p      133.67     133.       133  -0.67    0.501%  moved to keep its limits in order
                            pmax   133.67     133.       133  -0.67    0.501%  rounded down
           2     3  gen     p      133.67     133.       133  -0.67    0.501%  moved to keep its limits in order
                            pmax   133.67     133.       133  -0.67    0.501%  rounded down
           3     4  gen     p      133.67     133.       133  -0.67    0.501%  moved to keep its limits in order
                            pmax   133.67     133.       133  -0.67    0.501%  rounded down
           4     1  gen     p      598.99     601.       601  +2.01    0.336%  moved to keep its group's total
                            pmin   598.99     599.       599  +0.01  0.00167%

        """
      expect run_command(command) == CommandResult { stdout }
    },
  )
}
