// These tests run the real main on a simulated machine.
import sim
import server/scenarios { CommandResult, check_concurrent, read_file, run_command, write_file }
import ./end_to_end/helpers { command, expect_stop, failure, mapped_command, refusal, with_files }
import ./end_to_end/layouts {
  lines_layout, lines_model, load_layout, network_layout, summer_model, winter_command,
  winter_model,
}

test "the map keeps two cases alike, and gains a row for each new identifier" with scenarios {
  with_files(network_layout, summer_model, () => {
    summer_map = """
      set,model,deck
      bus,1,1
      bus,2,2
      bus,104230,3
      bus,104233,4
      name,ALDER,ALDER
      name,SPRINGFIELD EAST,SPRINGFI
      name,SPRINGFIELD WEST,SPRINGF2

      """
    summer_deck =
      "   4SPRINGF213.8\n   2ALDER   13.8\n   3SPRINGFI13.8\n   2   -4 0.5\n   3    1 0.5\n"
    expect run_command(mapped_command).exit_code == 0
    expect read_file("deck") == summer_deck and read_file("ids.csv") == summer_map

    write_file("winter", winter_model)
    expect run_command(winter_command).exit_code == 0
    expect read_file("winter.dat") == "   4SPRINGF213.8\n   5SPRINGF313.8\n   6ALDER   13.8\n"
    expect run_command(mapped_command).exit_code == 0
    expect read_file("deck") == summer_deck
    expect read_file("ids.csv") == "{summer_map}bus,3,5\nbus,100000,6\nname,SPRINGFI,SPRINGF3\n"
  })
}

test "zeros and empty cells stay, and a name keeps its field's side" with scenarios {
  plan = "record r width=9\ninteger n 1-2 ids=n\ntext a 3-5 ids=t\ntext b 6-9 right ids=t"
  with_files(plan, "n,a,b\n-0, , ALDER\n,ALDER,0\n-5e2,0,", () => {
    expect run_command(mapped_command).exit_code == 0
    expect read_file("deck") == " 0    ALD\n  ALD   0\n-10      \n"
    expect read_file("ids.csv") == "set,model,deck\nn,500,1\nt,0,0\nt,ALDER,ALD\n"
  })
}

test "a fraction, a sign with no room or a set that runs out is refused" with scenarios {
  fraction = refusal(["model:2: bus: `1.5` isn't a whole number"])
  expect_stop(load_layout, "bus,p\n1.5,1", fraction, map_file.blank)

  signs = refusal([
    "model:2: bus: -1234 would be written as -1234, and its field has no room for the sign",
    "model:3: bus: -104233 would be written as -9000, and its field has no room for the sign",
  ])
  map = "{map_file.blank}bus,104233,9000"
  expect_stop(load_layout, "bus,p\n-1234,1\n-104233,1\n-7,1", signs, map)

  run_out = refusal([
    "model:11: the set `regions` has run out, as nothing is left in its 1 column for `11`",
  ])
  plan = "record area width=1\ninteger n 1 ids=regions"
  expect_stop(plan, "n\n1\n2\n3\n4\n5\n6\n7\n8\n10\n11\n", run_out, map_file.blank)
}

test "a wrong map is reported, even before a wrong model" with scenarios {
  map = "set,model,deck\nbus,104233,12\nbus,104234,12\n"
  wrong_map = failure(2, "ids.csv:3: deck: `12` is already in `bus`")
  expect_stop(load_layout, "bus,p\n104233,{each("5", "five")}", wrong_map, map)
}

test "a layout with ids needs a map of its own, which is saved before the deck" with scenarios {
  with_files(load_layout, "bus,p\n104233,5", () => {
    expect run_command(command) == failure(2, "layout has `ids`, so it needs --map FILE")
    for role in ["layout", "model", "deck"] {
      expect run_command("{command} --map ./{role}")
        == failure(2, "./{role} is the {role}, so it can't be the map")
    }

    expect run_command("layout model --out new --map ./new")
      == failure(2, "./new is the deck, so it can't be the map")
    expect run_command("{command} --map missing/ids.csv")
      == failure(3, "missing/ids.csv: no such file or folder")
    expect run_command("{command} --map model/ids.csv")
      == failure(3, "model/ids.csv: it isn't a folder")
    expect read_file("deck") == "earlier" and read_file("new") is none
  })
}

test "a layout with no ids leaves a map's rows alone" with scenarios {
  with_files(lines_layout, lines_model, () => {
    write_file("ids.csv", "set,model,deck\nbus,7,70")
    expect run_command(mapped_command) == run_command(command)
    expect read_file("ids.csv") == "set,model,deck\nbus,7,70"
  })
}

test "two runs that share a map lose none of each other's rows" with scenarios {
  with_files(network_layout, summer_model, () => {
    write_file("winter", winter_model)
    if each(false, true) { write_file("ids.csv", "set,model,deck\nbus,7,70\n") }
    check_concurrent(mapped_command, winter_command, busy: ["changed during this run"])
  })
}

test "a map that's edited during a run is kept, until the instant that it's replaced"
    with scenarios {
  with_files(load_layout, "bus,p\n104233,5", () => {
    edited = "{map_file.blank}bus,104233,9000\n"
    var lost = List<Int>(), replacing = 0, operation = 0
    loop {
      operation += 1
      write_file("ids.csv", map_file.blank)
      write_file("deck", "earlier")
      (run, seen) = sim.pause_at_file_operation(
        operation,
        1m,
        () => run_command(mapped_command),
        _ => {
          before = read_file("ids.csv")
          write_file("ids.csv", edited)
          before == map_file.blank
        },
      )

      was_old_map = seen else break
      if was_old_map { replacing = operation }
      if read_file("ids.csv") != edited { lost.push(operation) }
      if run.exit_code != 0 {
        expect run == failure(3, "ids.csv changed during this run, so nothing was written")
        expect read_file("deck") == "earlier"
      }
    }

    // No file system can compare and rename in one step. From the library's last look at the map,
    // it takes five operations to replace it.
    expect lost == List.filled_by(5, at => replacing - 4 + at)
  })
}

test "whatever fails, no row is lost and no deck is saved before its map" with scenarios {
  with_files(load_layout, "bus,p\n104233,5", () => {
    old_map = "{map_file.blank}bus,7,1\n"
    write_file("ids.csv", old_map)
    simulate(() => { _ = run_command(mapped_command) })
    has_new_row = read_file("ids.csv") == "{old_map}bus,104233,2\n"
    expect has_new_row or read_file("ids.csv") == old_map
    expect read_file("deck") == "earlier" or (has_new_row and read_file("deck") == "   2  5.\n")
  })
}

test "the report counts each set's renamings, and labels records with them" with scenarios {
  with_files(network_layout, summer_model, () => {
    summer = """
      Wrote and read back 5 records. 5 numbers changed, in 5 records.
      Renamed in `bus`: 2 of 4.
      Renamed in `name`: 2 of 3.

      rank  line  record                                      field   model  spelled  reads as    error  relative  note
         1     1  bus 104233 (4) SPRINGFIELD WEST (SPRINGF2)  kv      13.84     13.8      13.8    -0.04    0.289%
         2     2  bus 2 ALDER                                 kv      13.83     13.8      13.8    -0.03    0.217%
         3     3  bus 104230 (3) SPRINGFIELD EAST (SPRINGFI)  kv      13.82     13.8      13.8    -0.02    0.145%
         4     4  line 2 -104233 (-4)                         x      0.5004      0.5       0.5  -0.0004   0.0799%
         5     5  line 104230 (3) 1                           x      0.5002      0.5       0.5  -0.0002     0.04%

      """
    expect run_command(mapped_command) == CommandResult { stdout: summer }

    write_file("winter", winter_model)
    winter = """
      Wrote and read back 3 records. 3 numbers changed, in 3 records.
      Renamed in `bus`: 3 of 3.
      Renamed in `name`: 2 of 3.

      rank  line  record                                      field  model  spelled  reads as  error  relative  note
         1     1  bus 104233 (4) SPRINGFIELD WEST (SPRINGF2)  kv     13.84     13.8      13.8  -0.04    0.289%
         2     2  bus 3 (5) SPRINGFI (SPRINGF3)               kv     13.83     13.8      13.8  -0.03    0.217%
         3     3  bus 100000 (6) ALDER                        kv     13.82     13.8      13.8  -0.02    0.145%

      """
    for _ in 0..2 {
      expect run_command(winter_command) == CommandResult { stdout: winter }
    }
  })
}

test "names that fit are placed before those that have to be cut" with scenarios {
  plan = "record bus width=10\ntext name 1-6 ids=name\nnumber kv 7-10"
  rows = [
    "name,kv", "Örby,13.84", "Ärby,13.83", "NORTH GATE,13.82", "NORTH FIELD,13.81", " NORTH ,13.8",
    "NORTH2,13.8", "north,13.8", "NORTH,13.8", ",13.8",
  ]
  with_files(plan, rows.join("\n"), () => {
    stdout = """
      Wrote and read back 9 records. 4 numbers changed, in 4 records.
      Renamed in `name`: 4 of 7.

      rank  line  record                    field  model  spelled  reads as  error  relative  note
         1     1  bus Örby (_rby2)          kv     13.84     13.8      13.8  -0.04    0.289%
         2     2  bus Ärby (_rby)           kv     13.83     13.8      13.8  -0.03    0.217%
         3     3  bus NORTH GATE (NORTH4)   kv     13.82     13.8      13.8  -0.02    0.145%
         4     4  bus NORTH FIELD (NORTH3)  kv     13.81     13.8      13.8  -0.01   0.0724%

      """
    expect run_command(mapped_command) == CommandResult { stdout }
  })
}

test "groups and warnings use the model's identifiers" with scenarios {
  plan = """
    record gen width=16
      integer bus 1-4 ids=bus
      integer reg 5-6 ids=bus
      number p 7-12
      number pmax 13-16
      limits p pmax
      sum p by=bus
      sum pmax by=bus
    """
  with_files(plan, "bus,reg,p,pmax\n500,0,9.463177,9.463177\n1,500.0,5,6\n1,,5,6", () => {
    stdout = """
      Wrote and read back 3 records. 2 numbers changed, in 1 record.
      Renamed in `bus`: 1 of 2.
      Groups that make their total exactly: 2 of 4.

      rank  line  record         field     model  spelled  reads as      error   relative  note
         1     1  gen 500 (2) 0  pmax   9.463177     9.47      9.47   +0.00682    0.0721%  moved to keep its limits in order
                                 p      9.463177   9.4632    9.4632  +0.000023  0.000243%

      line  rounded total          model  reads as      error
         1  pmax for bus `500`  9.463177      9.47   +0.00682
         1  p for bus `500`     9.463177    9.4632  +0.000023

      """
    stderr = "narrow: warning: model:2: pmax for bus `500`: total 9.463177 is written as 9.47\n"
    expect run_command(mapped_command) == CommandResult { stdout, stderr }
  })
}

test "an edited map is obeyed, and keeps the rows that this model doesn't use" with scenarios {
  with_files(load_layout, "bus,p\n7,13.84\n200001,13.83\n104233,13.82\n9000,13.81", () => {
    map = "set,model,deck\nbus,104233,9000\nzone,8,2\nbus,7,70\nbus,555555,1\n"
    write_file("ids.csv", map)
    stdout = """
      Wrote and read back 4 records. 4 numbers changed, in 4 records.
      Renamed in `bus`: 4 of 4.

      rank  line  record              field  model  spelled  reads as  error  relative  note
         1     1  load 7 (70)         p      13.84     13.8      13.8  -0.04    0.289%
         2     2  load 200001 (3)     p      13.83     13.8      13.8  -0.03    0.217%
         3     3  load 104233 (9000)  p      13.82     13.8      13.8  -0.02    0.145%
         4     4  load 9000 (2)       p      13.81     13.8      13.8  -0.01   0.0724%

      """
    expect run_command(mapped_command) == CommandResult { stdout }
    expect read_file("ids.csv") == "{map}bus,9000,2\nbus,200001,3\n"
  })
}

test "renaming isn't a loss, and a set that the model doesn't use is still counted" with scenarios {
  with_files(
    "{load_layout}\nrecord area width=1\ntext a 1 ids=area",
    "record,bus,p,owner\nload,104233,5,x",
    () => {
      stdout = """
        Wrote and read back 1 record. Every number is exact.
        Renamed in `area`: 0 of 0.
        Renamed in `bus`: 1 of 1.
        Columns not used: owner

        """
      expect run_command(mapped_command) == CommandResult { stdout }
    },
  )
}

test "a group's key keeps its sign, as it does without ids" with scenarios {
  with_files("{load_layout}\nsum p by=bus total=1", "bus,p\n104233,1\n-104233,1", () => {
    expect run_command(mapped_command).exit_code == 0
    expect read_file("deck") == "   1  1.\n  -1  1.\n"
  })
}
