// These tests run the real main on a simulated machine.
import sim
import server/scenarios { CommandResult, check_concurrent, read_file, run_command, write_file }
import ./end_to_end/helpers {
  command, expect_deck, expect_stop, failure, mapped_command, refusal, with_files,
}
import ./end_to_end/layouts {
  cautious_layout, lines_layout, lines_model, load_layout, network_layout, shares_layout,
  summer_model, winter_command, winter_model,
}

test "the map keeps two cases alike, and gains a row for each new identifier" with scenarios {
  with_files(network_layout, summer_model, () => {
    summer_map = """
      set,model,deck
      bus,1,1
      bus,2,2
      bus,104230,3
      bus,104233,4
      name,ALDER,ALDER
      name,SPRINGFIELD EAST,SPRINGFI
      name,SPRINGFIELD WEST,SPRINGF2

      """
    summer_deck =
      "   4SPRINGF213.8\n   2ALDER   13.8\n   3SPRINGFI13.8\n   2   -4 0.5\n   3    1 0.5\n"
    expect run_command(mapped_command).exit_code == 0
    expect read_file("deck") == summer_deck and read_file("ids.csv") == summer_map

    write_file("winter", winter_model)
    expect run_command(winter_command).exit_code == 0
    expect read_file("winter.dat") == "   4SPRINGF213.8\n   5SPRINGF313.8\n   6ALDER   13.8\n"
    expect run_command(mapped_command).exit_code == 0
    expect read_file("deck") == summer_deck
    expect read_file("ids.csv") == "{summer_map}bus,3,5\nbus,100000,6\nname,SPRINGFI,SPRINGF3\n"
  })
}

test "zeros and empty cells stay, and a name keeps its field's side" with scenarios {
  plan = "record r width=9\ninteger n 1-2 ids=n\ntext a 3-5 ids=t\ntext b 6-9 right ids=t"
  with_files(plan, "n,a,b\n-0, , ALDER\n,ALDER,0\n-5e2,0,", () => {
    expect run_command(mapped_command).exit_code == 0
    expect read_file("deck") == " 0    ALD\n  ALD   0\n-10      \n"
    expect read_file("ids.csv") == "set,model,deck\nn,500,1\nt,0,0\nt,ALDER,ALD\n"
  })
}

test "a fraction, a sign with no room or a set that runs out is refused" with scenarios {
  fraction = refusal(["model:2: bus: `1.5` isn't a whole number"])
  expect_stop(load_layout, "bus,p\n1.5,1", fraction, map_file.blank)

  signs = refusal([
    "model:2: bus: -1234 would be written as -1234, and its field has no room for the sign",
    "model:3: bus: -104233 would be written as -9000, and its field has no room for the sign",
  ])
  map = "{map_file.blank}bus,104233,9000"
  expect_stop(load_layout, "bus,p\n-1234,1\n-104233,1\n-7,1", signs, map)

  run_out = refusal([
    "model:11: the set `regions` has run out, as nothing is left in its 1 column for `11`",
  ])
  plan = "record area width=1\ninteger n 1 ids=regions"
  expect_stop(plan, "n\n1\n2\n3\n4\n5\n6\n7\n8\n10\n11\n", run_out, map_file.blank)
}

test "a wrong map is reported, even before a wrong model" with scenarios {
  map = "set,model,deck\nbus,104233,12\nbus,104234,12\n"
  wrong_map = failure(2, "ids.csv:3: deck: `12` is already in `bus`")
  expect_stop(load_layout, "bus,p\n104233,{each("5", "five")}", wrong_map, map)
}

test "a layout with ids needs a map of its own, which is saved before the deck" with scenarios {
  with_files(load_layout, "bus,p\n104233,5", () => {
    expect run_command(command) == failure(2, "layout has `ids`, so it needs --map FILE")
    for role in ["layout", "model", "deck"] {
      expect run_command("{command} --map ./{role}")
        == failure(2, "./{role} is the {role}, so it can't be the map")
    }

    expect run_command("layout model --out new --map ./new")
      == failure(2, "./new is the deck, so it can't be the map")
    expect run_command("{command} --map missing/ids.csv")
      == failure(3, "missing/ids.csv: no such file or folder")
    expect run_command("{command} --map model/ids.csv")
      == failure(3, "model/ids.csv: it isn't a folder")
    expect read_file("deck") == "earlier" and read_file("new") is none
  })
}

test "a layout with no ids leaves a map's rows alone" with scenarios {
  with_files(lines_layout, lines_model, () => {
    write_file("ids.csv", "set,model,deck\nbus,7,70")
    expect run_command(mapped_command) == run_command(command)
    expect read_file("ids.csv") == "set,model,deck\nbus,7,70"
  })
}

test "two runs that share a map lose none of each other's rows" with scenarios {
  with_files(network_layout, summer_model, () => {
    write_file("winter", winter_model)
    if each(false, true) { write_file("ids.csv", "set,model,deck\nbus,7,70\n") }
    check_concurrent(mapped_command, winter_command, busy: ["changed during this run"])
  })
}

test "a map that's edited during a run is kept, until the instant that it's replaced"
    with scenarios {
  with_files(load_layout, "bus,p\n104233,5", () => {
    edited = "{map_file.blank}bus,104233,9000\n"
    var lost = List<Int>(), replacing = 0, operation = 0
    loop {
      operation += 1
      write_file("ids.csv", map_file.blank)
      write_file("deck", "earlier")
      (run, seen) = sim.pause_at_file_operation(
        operation,
        1m,
        () => run_command(mapped_command),
        _ => {
          before = read_file("ids.csv")
          write_file("ids.csv", edited)
          before == map_file.blank
        },
      )

      was_old_map = seen else break
      if was_old_map { replacing = operation }
      if read_file("ids.csv") != edited { lost.push(operation) }
      if run.exit_code != 0 {
        expect run == failure(3, "ids.csv changed during this run, so nothing was written")
        expect read_file("deck") == "earlier"
      }
    }

    // No file system can compare and rename in one step. From the library's last look at the map,
    // it takes five operations to replace it.
    expect lost == List.filled_by(5, at => replacing - 4 + at)
  })
}

test "whatever fails, no row is lost and no deck is saved before its map" with scenarios {
  with_files(load_layout, "bus,p\n104233,5", () => {
    old_map = "{map_file.blank}bus,7,1\n"
    write_file("ids.csv", old_map)
    simulate(() => { _ = run_command(mapped_command) })
    has_new_row = read_file("ids.csv") == "{old_map}bus,104233,2\n"
    expect has_new_row or read_file("ids.csv") == old_map
    expect read_file("deck") == "earlier" or (has_new_row and read_file("deck") == "   2  5.\n")
  })
}

test "the report counts each set's renamings, and labels records with them" with scenarios {
  with_files(network_layout, summer_model, () => {
    summer = """
      Wrote and read back 5 records. 5 numbers changed, in 5 records.
      Renamed in `bus`: 2 of 4.
      Renamed in `name`: 2 of 3.

      rank  line  record                                      field   model  spelled  reads as    error  relative  note
         1     1  bus 104233 (4) SPRINGFIELD WEST (SPRINGF2)  kv      13.84     13.8      13.8    -0.04    0.289%
         2     2  bus 2 ALDER                                 kv      13.83     13.8      13.8    -0.03    0.217%
         3     3  bus 104230 (3) SPRINGFIELD EAST (SPRINGFI)  kv      13.82     13.8      13.8    -0.02    0.145%
         4     4  line 2 -104233 (-4)                         x      0.5004      0.5       0.5  -0.0004   0.0799%
         5     5  line 104230 (3) 1                           x      0.5002      0.5       0.5  -0.0002     0.04%

      """
    expect run_command(mapped_command) == CommandResult { stdout: summer }

    write_file("winter", winter_model)
    winter = """
      Wrote and read back 3 records. 3 numbers changed, in 3 records.
      Renamed in `bus`: 3 of 3.
      Renamed in `name`: 2 of 3.

      rank  line  record                                      field  model  spelled  reads as  error  relative  note
         1     1  bus 104233 (4) SPRINGFIELD WEST (SPRINGF2)  kv     13.84     13.8      13.8  -0.04    0.289%
         2     2  bus 3 (5) SPRINGFI (SPRINGF3)               kv     13.83     13.8      13.8  -0.03    0.217%
         3     3  bus 100000 (6) ALDER                        kv     13.82     13.8      13.8  -0.02    0.145%

      """
    for _ in 0..2 {
      expect run_command(winter_command) == CommandResult { stdout: winter }
    }
  })
}

test "names that fit are placed before those that have to be cut" with scenarios {
  plan = "record bus width=10\ntext name 1-6 ids=name\nnumber kv 7-10"
  rows = [
    "name,kv", "Örby,13.84", "Ärby,13.83", "NORTH GATE,13.82", "NORTH FIELD,13.81", " NORTH ,13.8",
    "NORTH2,13.8", "north,13.8", "NORTH,13.8", ",13.8",
  ]
  with_files(plan, rows.join("\n"), () => {
    stdout = """
      Wrote and read back 9 records. 4 numbers changed, in 4 records.
      Renamed in `name`: 4 of 7.

      rank  line  record                    field  model  spelled  reads as  error  relative  note
         1     1  bus Örby (_rby2)          kv     13.84     13.8      13.8  -0.04    0.289%
         2     2  bus Ärby (_rby)           kv     13.83     13.8      13.8  -0.03    0.217%
         3     3  bus NORTH GATE (NORTH4)   kv     13.82     13.8      13.8  -0.02    0.145%
         4     4  bus NORTH FIELD (NORTH3)  kv     13.81     13.8      13.8  -0.01   0.0724%

      """
    expect run_command(mapped_command) == CommandResult { stdout }
  })
}

test "groups and warnings use the model's identifiers" with scenarios {
  plan = """
    record gen width=16
      integer bus 1-4 ids=bus
      integer reg 5-6 ids=bus
      number p 7-12
      number pmax 13-16
      limits p pmax
      sum p by=bus
      sum pmax by=bus
    """
  with_files(plan, "bus,reg,p,pmax\n500,0,9.463177,9.463177\n1,500.0,5,6\n1,,5,6", () => {
    stdout = """
      Wrote and read back 3 records. 2 numbers changed, in 1 record.
      Renamed in `bus`: 1 of 2.
      Groups that make their total exactly: 2 of 4.

      rank  line  record         field     model  spelled  reads as      error   relative  note
         1     1  gen 500 (2) 0  pmax   9.463177     9.47      9.47   +0.00682    0.0721%  moved to keep its limits in order
                                 p      9.463177   9.4632    9.4632  +0.000023  0.000243%

      line  rounded total          model  reads as      error
         1  pmax for bus `500`  9.463177      9.47   +0.00682
         1  p for bus `500`     9.463177    9.4632  +0.000023

      """
    stderr = "narrow: warning: model:2: pmax for bus `500`: total 9.463177 is written as 9.47\n"
    expect run_command(mapped_command) == CommandResult { stdout, stderr }
  })
}

test "an edited map is obeyed, and keeps the rows that this model doesn't use" with scenarios {
  with_files(load_layout, "bus,p\n7,13.84\n200001,13.83\n104233,13.82\n9000,13.81", () => {
    map = "set,model,deck\nbus,104233,9000\nzone,8,2\nbus,7,70\nbus,555555,1\n"
    write_file("ids.csv", map)
    stdout = """
      Wrote and read back 4 records. 4 numbers changed, in 4 records.
      Renamed in `bus`: 4 of 4.

      rank  line  record              field  model  spelled  reads as  error  relative  note
         1     1  load 7 (70)         p      13.84     13.8      13.8  -0.04    0.289%
         2     2  load 200001 (3)     p      13.83     13.8      13.8  -0.03    0.217%
         3     3  load 104233 (9000)  p      13.82     13.8      13.8  -0.02    0.145%
         4     4  load 9000 (2)       p      13.81     13.8      13.8  -0.01   0.0724%

      """
    expect run_command(mapped_command) == CommandResult { stdout }
    expect read_file("ids.csv") == "{map}bus,9000,2\nbus,200001,3\n"
  })
}

test "renaming isn't a loss, and a set that the model doesn't use is still counted" with scenarios {
  with_files(
    "{load_layout}\nrecord area width=1\ntext a 1 ids=area",
    "record,bus,p,owner\nload,104233,5,x",
    () => {
      stdout = """
        Wrote and read back 1 record. Every number is exact.
        Renamed in `area`: 0 of 0.
        Renamed in `bus`: 1 of 1.
        Columns not used: owner

        """
      expect run_command(mapped_command) == CommandResult { stdout }
    },
  )
}

test "a group's key keeps its sign, as it does without ids" with scenarios {
  with_files("{load_layout}\nsum p by=bus total=1", "bus,p\n104233,1\n-104233,1", () => {
    expect run_command(mapped_command).exit_code == 0
    expect read_file("deck") == "   1  1.\n  -1  1.\n"
  })
}

test "a field rounds up or down on request, with a note where that isn't the closest"
    with scenarios {
  plan = """
    record gen width=20
      integer bus 1-4
      number pmin 5-8 round=up
      number pmax 9-12 round=down
      number qmin 13-16 round=up
      number qmax 17-20 round=down
    """
  rows = """
    bus,pmin,pmax,qmin,qmax
    1,40.01,133.92,-12.7,60.04
    2,0,150.,,99.9
    3,7.456,1234.9,-45.2,-12.3
    """
  with_files(plan, rows, () => {
    stdout = """
      Wrote and read back 3 records. 8 numbers changed, in 2 records.

      rank  line  record  field   model  spelled  reads as   error  relative  note
         1     3  gen 3   qmax    -12.3     -13.       -13    -0.7     5.69%  rounded down
                          qmin    -45.2     -45.       -45    +0.2    0.442%
                          pmax   1234.9     1234      1234    -0.9   0.0729%  rounded down
                          pmin    7.456     7.46      7.46  +0.004   0.0536%
         2     1  gen 1   qmin    -12.7     -12.       -12    +0.7     5.51%  rounded up
                          pmax   133.92     133.       133   -0.92    0.687%  rounded down
                          pmin    40.01     40.1      40.1   +0.09    0.225%  rounded up
                          qmax    60.04      60.        60   -0.04   0.0666%

      """
    expect run_command(command) == CommandResult { stdout }
    expect read_file("deck") == "   140.1133.-12. 60.\n   2  0.150.    99.9\n   37.461234-45.-13.\n"
  })
}

test "rounding up or down uses implied points and exponents" with scenarios {
  plan = """
    record line width=16
      integer id 1-2
      number r 3-6 implied=5 round=up
      number rate 7-10 exponent=En round=down
      number x 11-16
    """
  rows = """
    id,r,rate,x
    1,0.012341,45900,0.123456
    2,0.099991,10900,0.25
    """
  with_files(plan, rows, () => {
    stdout = """
      Wrote and read back 2 records. 5 numbers changed, in 2 records.

      rank  line  record  field     model  spelled  reads as      error  relative  note
         1     2  line 2  rate      10900     1.E4     10000       -900     8.26%  rounded down
                          r      0.099991      0.1       0.1  +0.000009    0.009%  rounded up
         2     1  line 1  rate      45900     45E3     45000       -900     1.96%  rounded down
                          r      0.012341     1235   0.01235  +0.000009   0.0729%  rounded up
                          x      0.123456   .12346   0.12346  +0.000004  0.00324%

      """
    expect run_command(command) == CommandResult { stdout }
    expect read_file("deck") == " 1123545E3.12346\n 2 0.11.E4  0.25\n"
  })
}

test "a value with no spelling on its side gets its closest, and a warning" with scenarios {
  plan = """
    record gen width=12
      integer bus 1-4
      number pmin 5-8 round=up
      number q 9-12 round=down
    """
  rows = """
    bus,pmin,q
    1,9999.4,5
    2,999.2,-999.4
    """
  with_files(plan, rows, () => {
    stdout = """
      Wrote and read back 2 records. 3 numbers changed, in 2 records.

      rank  line  record  field   model  spelled  reads as  error  relative  note
         1     2  gen 2   pmin    999.2     1000      1000   +0.8   0.0801%  rounded up
                          q      -999.4     -999      -999   +0.4     0.04%  couldn't be rounded down
         2     1  gen 1   pmin   9999.4     9999      9999   -0.4    0.004%  couldn't be rounded up

      """
    stderr = """
      narrow: warning: model:2: pmin: 9999.4 is written as 9999 (couldn't be rounded up)
      narrow: warning: model:3: q: -999.4 is written as -999 (couldn't be rounded down)

      """
    expect run_command(command) == CommandResult { stdout, stderr }
    expect read_file("deck") == "   19999  5.\n   21000-999\n"
  })
}

test "a value that's too large is clamped whichever way it rounds" with scenarios {
  plan = """
    record gen width=12
      integer bus 1-4
      number a 5-8 round=down allow-clamp
      number b 9-12 round=up allow-clamp
    """
  rows = """
    bus,a,b
    1,15000,12000
    """
  with_files(plan, rows, () => {
    stdout = """
      Wrote and read back 1 record. 2 numbers changed, in 1 record.

      rank  line  record  field  model  spelled  reads as  error  relative  note
         1     1  gen 1   a      15000     9999      9999  -5000     33.3%  clamped
                          b      12000     9999      9999  -2000     16.7%  clamped

      """
    stderr = """
      narrow: warning: model:2: a: 15000 is written as 9999 (clamped)
      narrow: warning: model:2: b: 12000 is written as 9999 (clamped)

      """
    expect run_command(command) == CommandResult { stdout, stderr }
    expect read_file("deck") == "   199999999\n"
  })
}

test "a value that's too large isn't rounded down to fit" with scenarios {
  plan = "record gen width=8\ninteger bus 1-4\nnumber pmax 5-8 round=down"
  expect_stop(plan, "bus,pmax\n1,12000\n", refusal([
    "model:2: pmax: 12000 doesn't fit in its 4 columns",
  ]))
}

test "only a number rounds, and only up or down" with scenarios {
  plan = "record gen width=8\ninteger bus 1-4\nnumber pmax 5-8"
  with_files("{plan} round=nearest", "bus,pmax\n1,12\n", () => {
    expect run_command(command) == failure(2, "layout:3: `round` is up or down")
    write_file("layout", plan.replace("1-4", "1-4 round=up"))
    expect run_command(command)
      == failure(2, "layout:2: `integer` has an unknown or repeated `round=up`")
  })
}

test "a tiny value is only rounded to zero where that's allowed, and is warned of" with scenarios {
  plan = "record r width=4\nnumber x 1-4 round=down"
  rows = "x\n0.0009\n1e-9\n-1e-9"
  expect_deck(plan, rows, ".001\n.001\n-.01\n", [
    "2: x: 0.0009 is written as 0.001 (couldn't be rounded down)",
    "3: x: 1e-9 is written as 0.001 (couldn't be rounded down)",
    "4: x: -1e-9 is written as -0.01 (raised so as not to be zero)",
  ])
  expect_deck("{plan} allow-zero", rows, "  0.\n  0.\n-.01\n", [
    "2: x: 0.0009 is written as 0 (became zero)",
    "3: x: 1e-9 is written as 0 (became zero)",
    "4: x: -1e-9 is written as -0.01 (rounded down)",
  ])
}

test "a value follows a limit that's rounded toward it" with scenarios {
  with_files(cautious_layout, "pmin,p,pmax\n40,133.92,133.92\n120.1,120.1,150", () => {
    stdout = """
      Wrote and read back 2 records. 4 numbers changed, in 2 records.

      rank  line  record  field   model  spelled  reads as  error  relative  note
         1     2  gen     pmin    120.1     121.       121   +0.9    0.749%  rounded up
                          p       120.1     121.       121   +0.9    0.749%  moved to keep its limits in order
         2     1  gen     p      133.92     133.       133  -0.92    0.687%  moved to keep its limits in order
                          pmax   133.92     133.       133  -0.92    0.687%  rounded down

      """
    expect run_command(command) == CommandResult { stdout }
  })
}

test "limits that are rounded past each other stay in order, and one is warned of" with scenarios {
  rows = "pmin,p,pmax\n133.42,133.42,133.42\n133.6,133.7,133.8"
  expect_deck(cautious_layout, rows, "133.  133.133.\n134.  134.134.\n", [
    "2: pmin: 133.42 is written as 133 (couldn't be rounded up)",
    "3: pmax: 133.8 is written as 134 (couldn't be rounded down)",
  ])
}

test "a value that follows a clamped limit to its wrong side is warned of" with scenarios {
  plan = "record gen width=10\nnumber p 1-6 round=up\nnumber pmax 7-10 allow-clamp\nlimits p pmax"
  expect_deck(plan, "p,pmax\n9999.4,15000", " 9999.9999\n", [
    "2: pmax: 15000 is written as 9999 (clamped)",
    "2: p: 9999.4 is written as 9999 (couldn't be rounded up)",
  ])
}

test "an undeclared total gives way rather than round a member the wrong way" with scenarios {
  plan = "record gen width=4\nnumber pmax 1-4 round=down\nsum pmax by=plant"
  rows = "plant,pmax\nA,133.92\nA,120.6\nB,133.92\nB,20\nC,133.2\nC,120.2"
  expect_deck(plan, rows, "133.\n120.\n133.\n 20.\n133.\n120.\n", [
    "2: pmax for plant `A`: total 254.52 is written as 253",
    "4: pmax for plant `B`: total 153.92 is written as 153",
  ])
}

test "another member can make up for one that's rounded down" with scenarios {
  plan = "record r width=8\nnumber a 1-4 round=down\nnumber b 5-8\nsum a b"
  with_files(plan, "a,b\n133.92,500", () => {
    stdout = """
      Wrote and read back 1 record. 2 numbers changed, in 1 record.
      Groups that make their total exactly: 0 of 1.

      rank  line  record  field   model  spelled  reads as  error  relative  note
         1     1  r       a      133.92     133.       133  -0.92    0.687%  rounded down
                          b         500     501.       501     +1      0.2%  moved to keep its group's total

      line  rounded total   model  reads as  error
         1  a + b          633.92       634  +0.08

      """
    expect run_command(command) == CommandResult { stdout }
  })
}

test "an undeclared total doesn't push a limit to its wrong side" with scenarios {
  rows = "plant,pmin,p,pmax\nA,0,133.92,133.92\nA,0,200,300\nB,0,133.92,133.92"
  lines = "  0.  133.133.\n  0.200.92300.\n  0.  133.133.\n"
  expect_deck("{cautious_layout}\nsum p by=plant", rows, lines, [
    "4: p for plant `B`: total 133.92 is written as 133",
  ])
}

test "a member that has to be on the wrong side goes no further for its total" with scenarios {
  plan = "record r width=8\nnumber a 1-4 round=up\nnumber b 5-8 round=up\nsum a b by=*"
  expect_deck(plan, "a,b\n9999.4,100.1\n100.1,100.1", "9999101.\n101.101.\n", [
    "2: a: 9999.4 is written as 9999 (couldn't be rounded up)",
    "2: a + b for every r: total 10299.7 is written as 10302",
  ])
}

test "a declared total is met with every value on its side, if it can be" with scenarios {
  plan = "record r width=8\nnumber a 1-4 round=down\nnumber b 5-8\nsum a b total=100"
  expect_deck(plan, "a,b\n60.09,39.91", " 60. 40.\n")

  // The undeclared total is settled first, and makes way.
  sums = "sum pmin by=*\nsum p by=* total=300.7"
  fields = "record r width=9\nnumber pmin 1-4\nnumber p 5-9 round=up\nlimits pmin p"
  rows = "pmin,p\n100.4,100.4\n100.3,200.3"
  expect_deck("{fields}\n{sums}", rows, "100.100.4\n101.200.3\n")
}

test "a declared total takes a member to its wrong side if it has to" with scenarios {
  plan = shares_layout.replace("1-4", "1-4 round=down")
  rows = "plant,share\nA,0.33333\nA,0.33334\nA,0.33333\nB,0.5\nB,0.5"
  expect_deck(plan, rows, ".333\n.334\n.333\n 0.5\n 0.5\n", [
    "3: share: 0.33334 is written as 0.334 (couldn't be rounded down)",
  ])
}

test "a declared total only takes a limit to its wrong side if its members aren't enough"
    with scenarios {
  fields = "record gen width=8\nnumber p 1-4 round=down\nnumber pmax 5-8 round=down\nlimits p pmax"
  rows = "plant,p,pmax\nA,133.9,133.9\nA,120.1,150\nB,133.9,133.9\nB,120.1,120.1"
  lines = "133.133.\n121.150.\n134.134.\n120.120.\n"
  expect_deck("{fields}\nsum p by=plant total=254", rows, lines, [
    "3: p: 120.1 is written as 121 (couldn't be rounded down)",
    "4: p: 133.9 is written as 134 (couldn't be rounded down)",
    "4: pmax: 133.9 is written as 134 (couldn't be rounded down)",
  ])
}

test "a declared total doesn't keep to its side at the cost of another" with scenarios {
  fields = "record r width=8\nnumber p 1-4 round=up\nnumber pmax 5-8\nlimits p pmax"
  sums = "sum p by=* total=255 within=1\nsum pmax by=plant total=133 within=1"
  expect_deck(
    "{fields}\n{sums}",
    "plant,p,pmax\nA,133.2,133.4\nB,121.4,133",
    "133.133.\n122.133.\n",
    ["2: p: 133.2 is written as 133 (couldn't be rounded up)"],
  )
}

test "two declared totals both set round aside, rather than refuse the model" with scenarios {
  fields = "record r width=9\nnumber p 1-4 round=down\nnumber pmax 5-9 round=up\nlimits p pmax"
  sums = "sum pmax by=* total=254.3\nsum p by=* total=254 within=1"
  rows = "p,pmax\n137.9,137.9\n116.4,116.4"
  expect_deck("{fields}\n{sums}", rows, "138. 138.\n116.116.3\n", [
    "2: p: 137.9 is written as 138 (couldn't be rounded down)",
    "3: pmax: 116.4 is written as 116.3 (couldn't be rounded up)",
  ])
}

test "an undeclared total doesn't take a limit to its wrong side beside a declared one"
    with scenarios {
  plan = """
    record gen width=8
    number pmin 1-4 round=up
    number pmax 5-8 round=down
    limits pmin pmax
    sum pmin by=* total=100
    sum pmax by=plant
    """
  with_files(plan, "plant,pmin,pmax\nA,33.46,33.46\nB,33.27,50\nB,33.27,50", () => {
    stdout = """
      Wrote and read back 3 records. 4 numbers changed, in 3 records.
      Groups that make their total exactly: 2 of 3.

      rank  line  record  field  model  spelled  reads as  error  relative  note
         1     1  gen     pmin   33.46     33.4      33.4  -0.06    0.179%  couldn't be rounded up
                          pmax   33.46     33.4      33.4  -0.06    0.179%  rounded down
         2     2  gen     pmin   33.27     33.3      33.3  +0.03   0.0902%
         3     3  gen     pmin   33.27     33.3      33.3  +0.03   0.0902%

      line  rounded total       model  reads as  error
         1  pmax for plant `A`  33.46      33.4  -0.06

      """
    stderr = """
      narrow: warning: model:2: pmin: 33.46 is written as 33.4 (couldn't be rounded up)
      narrow: warning: model:2: pmax for plant `A`: total 33.46 is written as 33.4

      """
    expect run_command(command) == CommandResult { stdout, stderr }
    expect read_file("deck") == "33.433.4\n33.3 50.\n33.3 50.\n"
  })
}

test "an undeclared total that comes first doesn't take a limit to its wrong side" with scenarios {
  fields =
    "record r width=8\nnumber pmin 1-4 round=up\nnumber pmax 5-8 round=down\nlimits pmin pmax"
  plan = "{fields}\nsum pmax by=plant\nsum pmin by=* total=100"
  rows = "plant,pmin,pmax\nA,33.46,33.46\nB,33.27,50\nB,33.27,50\nA,0,120"
  expect_deck(plan, rows, "33.433.4\n33.3 50.\n33.3 50.\n  0.120.\n", [
    "2: pmin: 33.46 is written as 33.4 (couldn't be rounded up)",
  ])
}

test "an undeclared total may choose which share goes to its wrong side, if one has to"
    with scenarios {
  fields = "record r width=8\nnumber s 1-4 round=down\nnumber hi 5-8\nlimits s hi"
  plan = "{fields}\nsum hi by=plant\nsum s by=* total=1"
  rows = "plant,s,hi\nA,0.33334,0.33334\nB,0.33333,1\nB,0.33333,1"
  expect_deck(plan, rows, ".333.333\n.334  1.\n.333  1.\n", [
    "3: s: 0.33333 is written as 0.334 (couldn't be rounded down)",
  ])
}
