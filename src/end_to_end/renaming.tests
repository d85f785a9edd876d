// Identifiers that are renamed to fit, and what the report says of them.
import server/scenarios { CommandResult, read_file, run_command, write_file }
import ../map_file
import ./helpers { expect_stop, mapped_command, refusal, with_files }
import ./layouts { load_layout, network_layout, summer_model, winter_command, winter_model }

test "zeros and empty cells stay, and a name keeps its field's side" with scenarios {
  plan = "record r width=9\ninteger n 1-2 ids=n\ntext a 3-5 ids=t\ntext b 6-9 right ids=t"
  with_files(plan, "n,a,b\n-0, , ALDER\n,ALDER,0\n-5e2,0,", () => {
    expect run_command(mapped_command).exit_code == 0
    expect read_file("deck") == " 0    ALD\n  ALD   0\n-10      \n"
    expect read_file("ids.csv") == "set,model,deck\nn,500,1\nt,0,0\nt,ALDER,ALD\n"
  })
}

test "names that fit are placed before those that have to be cut" with scenarios {
  plan = "record bus width=10\ntext name 1-6 ids=name\nnumber kv 7-10"
  rows = [
    "name,kv", "Örby,13.84", "Ärby,13.83", "NORTH GATE,13.82", "NORTH FIELD,13.81", " NORTH ,13.8",
    "NORTH2,13.8", "north,13.8", "NORTH,13.8", ",13.8",
  ]
  with_files(plan, rows.join("\n"), () => {
    stdout = """
      Wrote and read back 9 records. 4 numbers changed, in 4 records.
      Renamed in `name`: 4 of 7.

      rank  line  record                    field  model  spelled  reads as  error  relative  note
         1     1  bus Örby (_rby2)          kv     13.84     13.8      13.8  -0.04    0.289%
         2     2  bus Ärby (_rby)           kv     13.83     13.8      13.8  -0.03    0.217%
         3     3  bus NORTH GATE (NORTH4)   kv     13.82     13.8      13.8  -0.02    0.145%
         4     4  bus NORTH FIELD (NORTH3)  kv     13.81     13.8      13.8  -0.01   0.0724%

      """
    expect run_command(mapped_command) == CommandResult { stdout }
  })
}

test "a fraction, a sign with no room or a set that runs out is refused" with scenarios {
  fraction = refusal(["model:2: bus: `1.5` isn't a whole number"])
  expect_stop(load_layout, "bus,p\n1.5,1", fraction, map_file.blank)

  signs = refusal([
    "model:2: bus: -1234 would be written as -1234, and its field has no room for the sign",
    "model:3: bus: -104233 would be written as -9000, and its field has no room for the sign",
  ])
  map = "{map_file.blank}bus,104233,9000"
  expect_stop(load_layout, "bus,p\n-1234,1\n-104233,1\n-7,1", signs, map)

  run_out = refusal([
    "model:11: the set `regions` has run out, as nothing is left in its 1 column for `11`",
  ])
  plan = "record area width=1\ninteger n 1 ids=regions"
  expect_stop(plan, "n\n1\n2\n3\n4\n5\n6\n7\n8\n10\n11\n", run_out, map_file.blank)
}

test "the report counts each set's renamings, and labels records with them" with scenarios {
  with_files(network_layout, summer_model, () => {
    summer = """
      Wrote and read back 5 records. 5 numbers changed, in 5 records.
      Renamed in `bus`: 2 of 4.
      Renamed in `name`: 2 of 3.

      rank  line  record                                      field   model  spelled  reads as    error  relative  note
         1     1  bus 104233 (4) SPRINGFIELD WEST (SPRINGF2)  kv      13.84     13.8      13.8    -0.04    0.289%
         2     2  bus 2 ALDER                                 kv      13.83     13.8      13.8    -0.03    0.217%
         3     3  bus 104230 (3) SPRINGFIELD EAST (SPRINGFI)  kv      13.82     13.8      13.8    -0.02    0.145%
         4     4  line 2 -104233 (-4)                         x      0.5004      0.5       0.5  -0.0004   0.0799%
         5     5  line 104230 (3) 1                           x      0.5002      0.5       0.5  -0.0002     0.04%

      """
    expect run_command(mapped_command) == CommandResult { stdout: summer }

    write_file("winter", winter_model)
    winter = """
      Wrote and read back 3 records. 3 numbers changed, in 3 records.
      Renamed in `bus`: 3 of 3.
      Renamed in `name`: 2 of 3.

      rank  line  record                                      field  model  spelled  reads as  error  relative  note
         1     1  bus 104233 (4) SPRINGFIELD WEST (SPRINGF2)  kv     13.84     13.8      13.8  -0.04    0.289%
         2     2  bus 3 (5) SPRINGFI (SPRINGF3)               kv     13.83     13.8      13.8  -0.03    0.217%
         3     3  bus 100000 (6) ALDER                        kv     13.82     13.8      13.8  -0.02    0.145%

      """
    for _ in 0..2 {
      expect run_command(winter_command) == CommandResult { stdout: winter }
    }
  })
}

test "renaming isn't a loss, and a set that the model doesn't use is still counted" with scenarios {
  with_files(
    "{load_layout}\nrecord area width=1\ntext a 1 ids=area",
    "record,bus,p,owner\nload,104233,5,x",
    () => {
      stdout = """
        Wrote and read back 1 record. Every number is exact.
        Renamed in `area`: 0 of 0.
        Renamed in `bus`: 1 of 1.
        Columns not used: owner

        """
      expect run_command(mapped_command) == CommandResult { stdout }
    },
  )
}

test "groups and warnings use the model's identifiers" with scenarios {
  plan = """
    record gen width=16
      integer bus 1-4 ids=bus
      integer reg 5-6 ids=bus
      number p 7-12
      number pmax 13-16
      limits p pmax
      sum p by=bus
      sum pmax by=bus
    """
  with_files(plan, "bus,reg,p,pmax\n500,0,9.463177,9.463177\n1,500.0,5,6\n1,,5,6", () => {
    stdout = """
      Wrote and read back 3 records. 2 numbers changed, in 1 record.
      Renamed in `bus`: 1 of 2.
      Groups that make their total exactly: 2 of 4.

      rank  line  record         field     model  spelled  reads as      error   relative  note
         1     1  gen 500 (2) 0  pmax   9.463177     9.47      9.47   +0.00682    0.0721%  moved to keep its limits in order
                                 p      9.463177   9.4632    9.4632  +0.000023  0.000243%

      line  rounded total          model  reads as      error
         1  pmax for bus `500`  9.463177      9.47   +0.00682
         1  p for bus `500`     9.463177    9.4632  +0.000023

      """
    stderr = "narrow: warning: model:2: pmax for bus `500`: total 9.463177 is written as 9.47\n"
    expect run_command(mapped_command) == CommandResult { stdout, stderr }
  })
}

test "a group's key keeps its sign, as it does without ids" with scenarios {
  with_files("{load_layout}\nsum p by=bus total=1", "bus,p\n104233,1\n-104233,1", () => {
    expect run_command(mapped_command).exit_code == 0
    expect read_file("deck") == "   1  1.\n  -1  1.\n"
  })
}
