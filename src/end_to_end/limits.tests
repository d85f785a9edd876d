// Limits that have to stay in order, and the clamps that can push them.
import server/scenarios { CommandResult, read_file, run_command }
import ./helpers { command, expect_deck, expect_stop, refusal, with_files }

const voltage_layout = """
  record bus width=9
    limits vmin vmax
    number vmax 1-4
    number vmin 5-9
  """

const clamp_layout = """
  record gen width=14
    number pmin 1-4 allow-clamp
    number p 5-10
    number pmax 11-14 allow-clamp
  """

test "a limit gives way when the closest spellings would cross" with scenarios {
  with_files(voltage_layout, "vmin,vmax\n1.042,1.0421\n0.95,1.05\n,1", () => {
    stdout = """
      Wrote and read back 3 records. 2 numbers changed, in 1 record.

      rank  line  record  field   model  spelled  reads as    error  relative  note
         1     1  bus     vmax   1.0421     1.04      1.04  -0.0021    0.202%
                          vmin    1.042     1.04      1.04   -0.002    0.192%  moved to keep its limits in order

      """
    expect run_command(command) == CommandResult { stdout }
    expect read_file("deck") == "1.04 1.04\n1.05 0.95\n  1.     \n"
  })
}

test "limits that the model has crossed are refused, even if rounding would hide it"
    with scenarios {
  expect_stop(voltage_layout, "vmin,vmax\n1.00002,1.00001\n0.9,", refusal([
    "model:2: vmin (1.00002) is above vmax (1.00001)",
    "model:3: vmin (0.9) is above vmax (empty, which reads as 0)",
  ]))
}

test "one record with crossed limits refuses the whole model" with scenarios {
  plan = "record bus width=8\nnumber vmin 1-4\nnumber vmax 5-8\nlimits vmin vmax"
  expect_stop(plan, "vmin,vmax\n0.95,1.05\n1.00002,1.00001", refusal([
    "model:3: vmin (1.00002) is above vmax (1.00001)",
  ]))
}

test "limits whose fields can't be in order are refused" with scenarios {
  plan = "record r width=3\nnumber low 1\nnumber high 2-3 implied=2 point=never\nlimits low high"
  expect_stop(plan, "low,high\n0.1,0.2", refusal([
    "model:2: no spellings keep low (0.1), high (0.2) in order",
  ]))
}

test "a clamped limit doesn't take a value with it, up or down" with scenarios {
  rows = "pmin,p,pmax\n0,12000,15000\n0,500,4000\n-2000,-1000,0"
  expect_stop("{clamp_layout}\nlimits pmin p pmax\n{each("", "sum p by=*")}", rows, refusal([
    "model:2: p (12000) would have to follow pmax (15000), which is clamped",
    "model:4: p (-1000) would have to follow pmin (-2000), which is clamped",
  ]))
}

test "a clamp doesn't reach past a value that may follow it" with scenarios {
  fields = "record r width=16\nnumber a 1-6\nnumber b 7-12 allow-clamp\nnumber c 13-16 allow-clamp"
  expect_stop("{fields}\nlimits a b c", "a,b,c\n11000,12000,15000\n20000,20000,15000", refusal([
    "model:2: a (11000) would have to follow c (15000), which is clamped",
    "model:3: b (20000) is above c (15000)",
  ]))
}

test "a value that isn't too large for a clamped field just moves for its limits" with scenarios {
  plan = "{clamp_layout}\nlimits pmin p pmax".replace("5-10", each("5-10", "5-10 allow-clamp"))
  with_files(plan, "pmin,p,pmax\n0,9999.4,15000\n0,9999.4,9999.5", () => {
    run = run_command(command)
    expect run.stderr == "narrow: warning: model:2: pmax: 15000 is written as 9999 (clamped)\n"
    expect run.stdout.count("moved to keep its limits in order") == 2
    expect read_file("deck") == "  0. 9999.9999\n".repeat(2)
  })
}

test "a large value that a clamp doesn't push is left alone" with scenarios {
  fields =
    "record r width=16\nnumber a 1-6\nnumber b 7-10 allow-clamp\nnumber c 11-16\nlimits a b c"
  rows = "a,b,c\n-20000,15000,20000\n-20000,-15000,20000"
  expect_deck(fields, rows, "-20000999920000.\n-20000-99920000.\n", [
    "2: b: 15000 is written as 9999 (clamped)",
    "3: b: -15000 is written as -999 (clamped)",
  ])
}

test "a value with allow-clamp follows a clamped limit, and is said to be clamped" with scenarios {
  plan = "record gen width=14\ninteger bus 1-4\nnumber p 5-10 allow-clamp\nnumber pmax 11-14 allow-clamp\nlimits p pmax"
  with_files(plan, "bus,p,pmax\n1,12000,15000", () => {
    stdout = """
      Wrote and read back 1 record. 2 numbers changed, in 1 record.

      rank  line  record  field  model  spelled  reads as  error  relative  note
         1     1  gen 1   pmax   15000     9999      9999  -5000     33.3%  clamped
                          p      12000    9999.      9999  -2000     16.7%  clamped

      """
    stderr = """
      narrow: warning: model:2: pmax: 15000 is written as 9999 (clamped)
      narrow: warning: model:2: p: 12000 is written as 9999 (clamped)

      """
    expect run_command(command) == CommandResult { stdout, stderr }
    expect read_file("deck") == "   1 9999.9999\n"
  })
}
