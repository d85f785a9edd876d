// The report on standard output, apart from its notes.
import server/scenarios { CommandResult, read_file, run_command }
import ./helpers { command, with_files }
import ./layouts { lines_layout, lines_model, lines_warning }

test "records are ranked by their worst loss" with scenarios {
  with_files(lines_layout, lines_model, () => {
    stdout = """
      Wrote and read back 2 records. 4 numbers changed, in 2 records.

      rank  line  record   field        model  spelled   reads as        error  relative  note
         1     2  line BC  r             2e-8        1    0.00001  +0.00000998    49900%  raised so as not to be zero
                           x         -1.23456    -1.23      -1.23     +0.00456    0.369%
         2     1  line AB  x      0.000012345    123-7  0.0000123      -4.5e-8    0.365%
                           r        0.0123456     1235    0.01235   +0.0000044   0.0356%

      """
    expect run_command(command) == CommandResult { stdout, stderr: "narrow: {lines_warning}\n" }
  })
}

test "a model that loses nothing has no ranking" with scenarios {
  with_files(lines_layout, "name,r,x,rating\nAB,0.5,1e-9,0", () => {
    expect run_command(command)
      == CommandResult { stdout: "Wrote and read back 1 record. Every number is exact.\n" }
  })
}

test "a column is only called unused if no kind of record would use it" with scenarios {
  plan = """
    record bus width=8
      integer bus 1-4
      number kv 5-8
    record line width=12
      integer bus 1-4
      integer to 5-8
      number x 9-12
    """
  with_files(plan, "record,bus,kv,to,x,owner\nbus,1,345,,,A\n", () => {
    stdout = "Wrote and read back 1 record. Every number is exact.\nColumns not used: owner\n"
    expect run_command(command) == CommandResult { stdout }
  })
}

test "totals that had to be rounded are listed" with scenarios {
  plan = "record load width=2\nnumber p 1-2\nsum p by=area"
  with_files(plan, "area,p\nN,10.4\nN,10.3\nS,20\nW,30.4", () => {
    stdout = """
      Wrote and read back 4 records. 3 numbers changed, in 3 records.
      Groups that make their total exactly: 1 of 3.

      rank  line  record  field  model  spelled  reads as  error  relative  note
         1     1  load    p       10.4       11        11   +0.6     5.77%  moved to keep its group's total
         2     2  load    p       10.3       10        10   -0.3     2.91%
         3     4  load    p       30.4       30        30   -0.4     1.32%

      line  rounded total   model  reads as  error
         4  p for area `W`   30.4        30   -0.4
         1  p for area `N`   20.7        21   +0.3

      """
    expect run_command(command) == CommandResult { stdout }
  })
}

test "a rounded total within a record says which record that is" with scenarios {
  with_files("record r width=4\nnumber a 1-2\nnumber b 3-4\nsum a b", "a,b\n10,20\n10.3,20", () => {
    expect run_command(command).stdout.lines().last_items(2) == [
      "line  rounded total  model  reads as  error",
      "   2  a + b           30.3        30   -0.3",
    ]
  })
}

test "a ranking that's cut short still has every rounded total" with scenarios {
  plan = "record load width=8\ninteger bus 1-4\nnumber p 5-8\nsum p by=area"
  with_files(plan, "bus,area,p\n1,N,120.44\n2,N,30.26\n3,S,7.456\n4,W,20", () => {
    stdout = """
      Wrote and read back 4 records. 3 numbers changed, in 3 records.
      Groups that make their total exactly: 1 of 3.

      rank  line  record  field   model  spelled  reads as  error  relative  note
         1     1  load 1  p      120.44     120.       120  -0.44    0.365%

      Not shown: 2 records with losses.

      line  rounded total   model  reads as  error
         1  p for area `N`  150.7     150.3   -0.4

      """
    expect run_command("{command} --top 1") == CommandResult { stdout }
    expect read_file("deck") == "   1120.\n   230.3\n   37.46\n   4 20.\n"
  })
}
