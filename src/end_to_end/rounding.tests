// `round=up` and `round=down`, alone and in limits.
import server/scenarios { CommandResult, read_file, run_command, write_file }
import ./helpers { command, expect_deck, expect_stop, failure, refusal, with_files }
import ./layouts { cautious_layout }

test "a field rounds up or down on request, with a note where that isn't the closest"
    with scenarios {
  plan = """
    record gen width=20
      integer bus 1-4
      number pmin 5-8 round=up
      number pmax 9-12 round=down
      number qmin 13-16 round=up
      number qmax 17-20 round=down
    """
  rows = """
    bus,pmin,pmax,qmin,qmax
    1,40.01,133.92,-12.7,60.04
    2,0,150.,,99.9
    3,7.456,1234.9,-45.2,-12.3
    """
  with_files(plan, rows, () => {
    stdout = """
      Wrote and read back 3 records. 8 numbers changed, in 2 records.

      rank  line  record  field   model  spelled  reads as   error  relative  note
         1     3  gen 3   qmax    -12.3     -13.       -13    -0.7     5.69%  rounded down
                          qmin    -45.2     -45.       -45    +0.2    0.442%
                          pmax   1234.9     1234      1234    -0.9   0.0729%  rounded down
                          pmin    7.456     7.46      7.46  +0.004   0.0536%
         2     1  gen 1   qmin    -12.7     -12.       -12    +0.7     5.51%  rounded up
                          pmax   133.92     133.       133   -0.92    0.687%  rounded down
                          pmin    40.01     40.1      40.1   +0.09    0.225%  rounded up
                          qmax    60.04      60.        60   -0.04   0.0666%

      """
    expect run_command(command) == CommandResult { stdout }
    expect read_file("deck") == "   140.1133.-12. 60.\n   2  0.150.    99.9\n   37.461234-45.-13.\n"
  })
}

test "rounding up or down uses implied points and exponents" with scenarios {
  plan = """
    record line width=16
      integer id 1-2
      number r 3-6 implied=5 round=up
      number rate 7-10 exponent=En round=down
      number x 11-16
    """
  rows = """
    id,r,rate,x
    1,0.012341,45900,0.123456
    2,0.099991,10900,0.25
    """
  with_files(plan, rows, () => {
    stdout = """
      Wrote and read back 2 records. 5 numbers changed, in 2 records.

      rank  line  record  field     model  spelled  reads as      error  relative  note
         1     2  line 2  rate      10900     1.E4     10000       -900     8.26%  rounded down
                          r      0.099991      0.1       0.1  +0.000009    0.009%  rounded up
         2     1  line 1  rate      45900     45E3     45000       -900     1.96%  rounded down
                          r      0.012341     1235   0.01235  +0.000009   0.0729%  rounded up
                          x      0.123456   .12346   0.12346  +0.000004  0.00324%

      """
    expect run_command(command) == CommandResult { stdout }
    expect read_file("deck") == " 1123545E3.12346\n 2 0.11.E4  0.25\n"
  })
}

test "only a number rounds, and only up or down" with scenarios {
  plan = "record gen width=8\ninteger bus 1-4\nnumber pmax 5-8"
  with_files("{plan} round=nearest", "bus,pmax\n1,12\n", () => {
    expect run_command(command) == failure(2, "layout:3: `round` is up or down")
    write_file("layout", plan.replace("1-4", "1-4 round=up"))
    expect run_command(command)
      == failure(2, "layout:2: `integer` has an unknown or repeated `round=up`")
  })
}

test "a value with no spelling on its side gets its closest, and a warning" with scenarios {
  plan = """
    record gen width=12
      integer bus 1-4
      number pmin 5-8 round=up
      number q 9-12 round=down
    """
  rows = """
    bus,pmin,q
    1,9999.4,5
    2,999.2,-999.4
    """
  with_files(plan, rows, () => {
    stdout = """
      Wrote and read back 2 records. 3 numbers changed, in 2 records.

      rank  line  record  field   model  spelled  reads as  error  relative  note
         1     2  gen 2   pmin    999.2     1000      1000   +0.8   0.0801%  rounded up
                          q      -999.4     -999      -999   +0.4     0.04%  couldn't be rounded down
         2     1  gen 1   pmin   9999.4     9999      9999   -0.4    0.004%  couldn't be rounded up

      """
    stderr = """
      narrow: warning: model:2: pmin: 9999.4 is written as 9999 (couldn't be rounded up)
      narrow: warning: model:3: q: -999.4 is written as -999 (couldn't be rounded down)

      """
    expect run_command(command) == CommandResult { stdout, stderr }
    expect read_file("deck") == "   19999  5.\n   21000-999\n"
  })
}

test "a tiny value is only rounded to zero where that's allowed, and is warned of" with scenarios {
  plan = "record r width=4\nnumber x 1-4 round=down"
  rows = "x\n0.0009\n1e-9\n-1e-9"
  expect_deck(plan, rows, ".001\n.001\n-.01\n", [
    "2: x: 0.0009 is written as 0.001 (couldn't be rounded down)",
    "3: x: 1e-9 is written as 0.001 (couldn't be rounded down)",
    "4: x: -1e-9 is written as -0.01 (raised so as not to be zero)",
  ])
  expect_deck("{plan} allow-zero", rows, "  0.\n  0.\n-.01\n", [
    "2: x: 0.0009 is written as 0 (became zero)",
    "3: x: 1e-9 is written as 0 (became zero)",
    "4: x: -1e-9 is written as -0.01 (rounded down)",
  ])
}

test "a value that's too large is clamped whichever way it rounds" with scenarios {
  plan = """
    record gen width=12
      integer bus 1-4
      number a 5-8 round=down allow-clamp
      number b 9-12 round=up allow-clamp
    """
  rows = """
    bus,a,b
    1,15000,12000
    """
  with_files(plan, rows, () => {
    stdout = """
      Wrote and read back 1 record. 2 numbers changed, in 1 record.

      rank  line  record  field  model  spelled  reads as  error  relative  note
         1     1  gen 1   a      15000     9999      9999  -5000     33.3%  clamped
                          b      12000     9999      9999  -2000     16.7%  clamped

      """
    stderr = """
      narrow: warning: model:2: a: 15000 is written as 9999 (clamped)
      narrow: warning: model:2: b: 12000 is written as 9999 (clamped)

      """
    expect run_command(command) == CommandResult { stdout, stderr }
    expect read_file("deck") == "   199999999\n"
  })
}

test "a value that's too large isn't rounded down to fit" with scenarios {
  plan = "record gen width=8\ninteger bus 1-4\nnumber pmax 5-8 round=down"
  expect_stop(plan, "bus,pmax\n1,12000\n", refusal([
    "model:2: pmax: 12000 doesn't fit in its 4 columns",
  ]))
}

test "a value follows a limit that's rounded toward it" with scenarios {
  with_files(cautious_layout, "pmin,p,pmax\n40,133.92,133.92\n120.1,120.1,150", () => {
    stdout = """
      Wrote and read back 2 records. 4 numbers changed, in 2 records.

      rank  line  record  field   model  spelled  reads as  error  relative  note
         1     2  gen     pmin    120.1     121.       121   +0.9    0.749%  rounded up
                          p       120.1     121.       121   +0.9    0.749%  moved to keep its limits in order
         2     1  gen     p      133.92     133.       133  -0.92    0.687%  moved to keep its limits in order
                          pmax   133.92     133.       133  -0.92    0.687%  rounded down

      """
    expect run_command(command) == CommandResult { stdout }
  })
}

test "limits that are rounded past each other stay in order, and one is warned of" with scenarios {
  rows = "pmin,p,pmax\n133.42,133.42,133.42\n133.6,133.7,133.8"
  expect_deck(cautious_layout, rows, "133.  133.133.\n134.  134.134.\n", [
    "2: pmin: 133.42 is written as 133 (couldn't be rounded up)",
    "3: pmax: 133.8 is written as 134 (couldn't be rounded down)",
  ])
}

test "a value that follows a clamped limit to its wrong side is warned of" with scenarios {
  plan = "record gen width=10\nnumber p 1-6 round=up\nnumber pmax 7-10 allow-clamp\nlimits p pmax"
  expect_deck(plan, "p,pmax\n9999.4,15000", " 9999.9999\n", [
    "2: pmax: 15000 is written as 9999 (clamped)",
    "2: p: 9999.4 is written as 9999 (couldn't be rounded up)",
  ])
}
