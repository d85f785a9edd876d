// Each field on its own: its columns, its spelling, and values that don't fit.
import server/scenarios { CommandResult, read_file, run_command }
import ./helpers { command, expect_stop, failure, with_files }
import ./layouts { lines_layout, lines_model }

test "each row becomes a line of the declared width" with scenarios {
  with_files(lines_layout, lines_model, () => {
    expect run_command(command).exit_code == 0
    expect read_file("deck") == "LAB   1235123-7250  \nLBC      1-1.23     \n"
    expect run_command("{command} --crlf").exit_code == 0
    expect read_file("deck") == "LAB   1235123-7250  \r\nLBC      1-1.23     \r\n"
  })
}

test "each field gets the closest of the spellings that it allows" with scenarios {
  plan = """
    record r width=20
    number a 1-6 implied=5 exponent=En
    number b 7-10 point=required leading-zero
    number c 11-17 exponent=D+nn
    number d 18-20 implied=2 point=never
    """
  with_files(plan, "a,b,c,d\n1.00004e-12,0.1234,1234567890,1.234", () => {
    stdout = """
      Wrote and read back 1 record. 4 numbers changed, in 1 record.

      rank  line  record  field        model  spelled    reads as     error  relative  note
         1     1  r       b           0.1234     0.12        0.12   -0.0034     2.76%
                          c       1234567890  123D+07  1230000000  -4570000     0.37%
                          d            1.234      123        1.23    -0.004    0.324%
                          a      1.00004e-12     1E-7       1e-12    -4e-17    0.004%

      """
    expect run_command(command) == CommandResult { stdout }
    expect read_file("deck") == "  1E-70.12123D+07123\n"
  })
}

test "a value that's halfway goes away from zero, and one just past the largest fits"
    with scenarios {
  plan = "record r width=5\nnumber x 1-5"
  with_files(plan, "x\n1.2345\n-1.235\n99999.7", () => {
    stdout = """
      Wrote and read back 3 records. 3 numbers changed, in 3 records.

      rank  line  record  field    model  spelled  reads as    error  relative  note
         1     2  r       x       -1.235    -1.24     -1.24   -0.005    0.405%
         2     1  r       x       1.2345    1.235     1.235  +0.0005   0.0405%
         3     3  r       x      99999.7    99999     99999     -0.7   0.0007%

      """
    expect run_command(command) == CommandResult { stdout }
    expect read_file("deck") == "1.235\n-1.24\n99999\n"
  })
}

test "with allow-zero, a value only becomes zero if that's closest" with scenarios {
  plan = "record r width=4\nnumber x 1-4 allow-zero"
  with_files(plan, "x\n0.0006\n0.0004", () => {
    stdout = """
      Wrote and read back 2 records. 2 numbers changed, in 2 records.

      rank  line  record  field   model  spelled  reads as    error  relative  note
         1     2  r       x      0.0004       0.         0  -0.0004      100%  became zero
         2     1  r       x      0.0006     .001     0.001  +0.0004     66.7%

      """
    stderr = "narrow: warning: model:3: x: 0.0004 is written as 0 (became zero)\n"
    expect run_command(command) == CommandResult { stdout, stderr }
    expect read_file("deck") == ".001\n  0.\n"
  })
}

test "values that don't fit are all named, and the earlier deck is kept" with scenarios {
  with_files(lines_layout, "name,r,x,rating\nAB,0,0,1000\nBC,0,0,-100", () => {
    stderr = """
      narrow: model:2: rating: 1000 doesn't fit in its 3 columns
      narrow: model:3: rating: -100 doesn't fit in its 3 columns
      narrow: nothing was written

      """
    expect run_command(command) == CommandResult { exit_code: 1, stderr }
    expect read_file("deck") == "earlier"
  })
}

test "fields that overlap are a wrong layout" with scenarios {
  plan = "record r width=8\nnumber a 1-4\nnumber b 4-8"
  expect_stop(plan, "a,b\n1,2", failure(2, "layout:3: the field overlaps the one on line 2"))
}
