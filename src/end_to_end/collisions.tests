// Totals that get in each other's way, and which of them gives way.
import server/scenarios { CommandResult, read_file, run_command }
import ./helpers { command, expect_deck, expect_stop, refusal, with_files }
import ./layouts { plant_layout }

test "where two totals collide, the later sum gives way" with scenarios {
  plan = "{plant_layout}\nsum p by=plant\nsum pmax by=plant"
  with_files(plan, "bus,plant,p,pmax\n1,A,9.463177,9.463177", () => {
    stdout = """
      Wrote and read back 1 record. 2 numbers changed, in 1 record.
      Groups that make their total exactly: 0 of 2.

      rank  line  record  field     model  spelled  reads as      error   relative  note
         1     1  gen 1   pmax   9.463177     9.47      9.47   +0.00682    0.0721%  moved to keep its limits in order
                          p      9.463177   9.4632    9.4632  +0.000023  0.000243%

      line  rounded total          model  reads as      error
         1  pmax for plant `A`  9.463177      9.47   +0.00682
         1  p for plant `A`     9.463177    9.4632  +0.000023

      """
    stderr = "narrow: warning: model:2: pmax for plant `A`: total 9.463177 is written as 9.47\n"
    expect run_command(command) == CommandResult { stdout, stderr }
    expect read_file("deck") == "   19.46329.47\n"
  })
}

test "the later sum gives way even if its field is the finer one" with scenarios {
  plan = "{plant_layout}\nsum pmax by=plant\nsum p by=plant"
  with_files(plan, "bus,plant,p,pmax\n1,A,9.463177,9.463177", () => {
    stdout = """
      Wrote and read back 1 record. 2 numbers changed, in 1 record.
      Groups that make their total exactly: 0 of 2.

      rank  line  record  field     model  spelled  reads as     error  relative  note
         1     1  gen 1   p      9.463177     9.46      9.46  -0.00318   0.0336%  moved to keep its limits in order
                          pmax   9.463177     9.46      9.46  -0.00318   0.0336%

      line  rounded total          model  reads as     error
         1  pmax for plant `A`  9.463177      9.46  -0.00318
         1  p for plant `A`     9.463177      9.46  -0.00318

      """
    stderr = "narrow: warning: model:2: p for plant `A`: total 9.463177 is written as 9.46\n"
    expect run_command(command) == CommandResult { stdout, stderr }
    expect read_file("deck") == "   1  9.469.46\n"
  })
}

test "an undeclared total gives way to a declared one that comes later" with scenarios {
  plan = "{plant_layout}\nsum p by=plant\nsum pmax by=plant total=9.46 within=0.01"
  with_files(plan, "bus,plant,p,pmax\n1,A,9.463177,9.463177", () => {
    stdout = """
      Wrote and read back 1 record. 2 numbers changed, in 1 record.
      Groups that make their total exactly: 1 of 2.

      rank  line  record  field     model  spelled  reads as     error  relative  note
         1     1  gen 1   p      9.463177     9.46      9.46  -0.00318   0.0336%  moved to keep its limits in order
                          pmax   9.463177     9.46      9.46  -0.00318   0.0336%

      line  rounded total       model  reads as     error
         1  p for plant `A`  9.463177      9.46  -0.00318

      """
    stderr = "narrow: warning: model:2: p for plant `A`: total 9.463177 is written as 9.46\n"
    expect run_command(command) == CommandResult { stdout, stderr }
    expect read_file("deck") == "   1  9.469.46\n"
  })
}

test "a group doesn't give way to one that gives way itself" with scenarios {
  fields = "record r width=14\nnumber a 1-6\nnumber b 7-10\nnumber c 11-14\nlimits a b c"
  plan = "{fields}\nsum c by=*\nsum a by=*\nsum b by=*"
  with_files(plan, "a,b,c\n9.463177,9.463177,9.463177", () => {
    expect run_command(command).stderr
      == "narrow: warning: model:2: a for every r: total 9.463177 is written as 9.46\n"
    expect read_file("deck") == "  9.469.469.46\n"
  })
}

test "of the groups that collide with a larger one, only as many give way as have to"
    with scenarios {
  // Keeping all three of these pmax totals takes 1.08 from p, and plant A can only make up 0.4.
  // Once D has given way, its own p has room to make up for B and C.
  rows = [
    "bus,plant,p,pmax", "1,A,40,50", "2,B,100.3,100.3", "3,C,200.3,200.3", "4,D,120.48,120.48",
  ]
  with_files("{plant_layout}\nsum p by=*\nsum pmax by=plant", rows.join("\n"), () => {
    expect run_command(command).stderr.lines()
      == ["narrow: warning: model:5: pmax for plant `D`: total 120.48 is written as 122"]
  })
}

test "two declared totals that collide are still refused" with scenarios {
  sums = "sum p by=* total=9.4632\nsum pmax by=* total=9.46 within=0.01"
  expect_stop("{plant_layout}\n{sums}", "bus,p,pmax\n1,9.463177,9.463177", refusal([
    "model:2: found no spellings that make pmax for every gen add up to 9.46, with no value turned to zero or past a limit",
  ]))
}

test "a plant can still follow a large total, after many others have had to go before it"
    with scenarios {
  // Only the last plant has room for the missing 0.001, and only if it's settled after the total.
  fields = "record r width=9\nnumber s 1-4\nnumber hi 5-9\nlimits s hi"
  plan = "{fields}\nsum s by=* total=17 within=0.01\nsum hi by=plant total=1"
  full = List.filled_by(16, plant => "{plant},0.9,0.9\n{plant},0.1,0.1\n").join("")
  rows = "plant,s,hi\n{full}last,0.5,0.5005\nlast,0.499,0.4995"
  expect_deck(plan, rows, "{" 0.9  0.9\n 0.1  0.1\n".repeat(16)}.5010.501\n.4990.499\n")
}
