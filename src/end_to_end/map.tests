// The map of identifiers: reading it, adding to it and sharing it between runs.
import sim
import server/scenarios { CommandResult, check_concurrent, read_file, run_command, write_file }
import ../map_file
import ./helpers { command, expect_stop, failure, mapped_command, with_files }
import ./layouts {
  lines_layout, lines_model, load_layout, network_layout, summer_model, winter_command,
  winter_model,
}

test "the map keeps two cases alike, and gains a row for each new identifier" with scenarios {
  with_files(network_layout, summer_model, () => {
    summer_map = """
      set,model,deck
      bus,1,1
      bus,2,2
      bus,104230,3
      bus,104233,4
      name,ALDER,ALDER
      name,SPRINGFIELD EAST,SPRINGFI
      name,SPRINGFIELD WEST,SPRINGF2

      """
    summer_deck =
      "   4SPRINGF213.8\n   2ALDER   13.8\n   3SPRINGFI13.8\n   2   -4 0.5\n   3    1 0.5\n"
    expect run_command(mapped_command).exit_code == 0
    expect read_file("deck") == summer_deck and read_file("ids.csv") == summer_map

    write_file("winter", winter_model)
    expect run_command(winter_command).exit_code == 0
    expect read_file("winter.dat") == "   4SPRINGF213.8\n   5SPRINGF313.8\n   6ALDER   13.8\n"
    expect run_command(mapped_command).exit_code == 0
    expect read_file("deck") == summer_deck
    expect read_file("ids.csv") == "{summer_map}bus,3,5\nbus,100000,6\nname,SPRINGFI,SPRINGF3\n"
  })
}

test "an edited map is obeyed, and keeps the rows that this model doesn't use" with scenarios {
  with_files(load_layout, "bus,p\n7,13.84\n200001,13.83\n104233,13.82\n9000,13.81", () => {
    map = "set,model,deck\nbus,104233,9000\nzone,8,2\nbus,7,70\nbus,555555,1\n"
    write_file("ids.csv", map)
    stdout = """
      Wrote and read back 4 records. 4 numbers changed, in 4 records.
      Renamed in `bus`: 4 of 4.

      rank  line  record              field  model  spelled  reads as  error  relative  note
         1     1  load 7 (70)         p      13.84     13.8      13.8  -0.04    0.289%
         2     2  load 200001 (3)     p      13.83     13.8      13.8  -0.03    0.217%
         3     3  load 104233 (9000)  p      13.82     13.8      13.8  -0.02    0.145%
         4     4  load 9000 (2)       p      13.81     13.8      13.8  -0.01   0.0724%

      """
    expect run_command(mapped_command) == CommandResult { stdout }
    expect read_file("ids.csv") == "{map}bus,9000,2\nbus,200001,3\n"
  })
}

test "a layout with no ids leaves a map's rows alone" with scenarios {
  with_files(lines_layout, lines_model, () => {
    write_file("ids.csv", "set,model,deck\nbus,7,70")
    expect run_command(mapped_command) == run_command(command)
    expect read_file("ids.csv") == "set,model,deck\nbus,7,70"
  })
}

test "a wrong map is reported, even before a wrong model" with scenarios {
  map = "set,model,deck\nbus,104233,12\nbus,104234,12\n"
  wrong_map = failure(2, "ids.csv:3: deck: `12` is already in `bus`")
  expect_stop(load_layout, "bus,p\n104233,{each("5", "five")}", wrong_map, map)
}

test "a layout with ids needs a map of its own, which is saved before the deck" with scenarios {
  with_files(load_layout, "bus,p\n104233,5", () => {
    expect run_command(command) == failure(2, "layout has `ids`, so it needs --map FILE")
    for role in ["layout", "model", "deck"] {
      expect run_command("{command} --map ./{role}")
        == failure(2, "./{role} is the {role}, so it can't be the map")
    }

    expect run_command("layout model --out new --map ./new")
      == failure(2, "./new is the deck, so it can't be the map")
    expect run_command("{command} --map missing/ids.csv")
      == failure(3, "missing/ids.csv: no such file or folder")
    expect run_command("{command} --map model/ids.csv")
      == failure(3, "model/ids.csv: it isn't a folder")
    expect read_file("deck") == "earlier" and read_file("new") is none
  })
}

test "two runs that share a map lose none of each other's rows" with scenarios {
  with_files(network_layout, summer_model, () => {
    write_file("winter", winter_model)
    if each(false, true) { write_file("ids.csv", "set,model,deck\nbus,7,70\n") }
    check_concurrent(mapped_command, winter_command, busy: ["changed during this run"])
  })
}

test "a map that's edited during a run is kept, until the instant that it's replaced"
    with scenarios {
  with_files(load_layout, "bus,p\n104233,5", () => {
    edited = "{map_file.blank}bus,104233,9000\n"
    var lost = List<Int>(), replacing = 0, operation = 0
    loop {
      operation += 1
      write_file("ids.csv", map_file.blank)
      write_file("deck", "earlier")
      (run, seen) = sim.pause_at_file_operation(
        operation,
        1m,
        () => run_command(mapped_command),
        _ => {
          before = read_file("ids.csv")
          write_file("ids.csv", edited)
          before == map_file.blank
        },
      )

      was_old_map = seen else break
      if was_old_map { replacing = operation }
      if read_file("ids.csv") != edited { lost.push(operation) }
      if run.exit_code != 0 {
        expect run == failure(3, "ids.csv changed during this run, so nothing was written")
        expect read_file("deck") == "earlier"
      }
    }

    // No file system can compare and rename in one step. From the library's last look at the map,
    // it takes five operations to replace it.
    expect lost == List.filled_by(5, at => replacing - 4 + at)
  })
}

test "whatever fails, no row is lost and no deck is saved before its map" with scenarios {
  with_files(load_layout, "bus,p\n104233,5", () => {
    old_map = "{map_file.blank}bus,7,1\n"
    write_file("ids.csv", old_map)
    simulate(() => { _ = run_command(mapped_command) })
    has_new_row = read_file("ids.csv") == "{old_map}bus,104233,2\n"
    expect has_new_row or read_file("ids.csv") == old_map
    expect read_file("deck") == "earlier" or (has_new_row and read_file("deck") == "   2  5.\n")
  })
}
