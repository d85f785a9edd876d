// The command's files, and what's left of them when something fails.
import server/scenarios {
  check_all_or_nothing, check_concurrent, read_file, run_command, write_file,
}
import ./helpers { command, failure, with_files }
import ./layouts { lines_layout, lines_model, lines_warning, load_layout }

test "a wrong layout or file name is reported" with scenarios {
  with_files(lines_layout, lines_model, () => {
    expect run_command("model model -o deck")
      == failure(2, "model:1: a layout begins with `record`")
    expect run_command("layout lost -o deck") == failure(2, "lost: no such file or folder")
    expect run_command("layout model -o ./model")
      == failure(2, "model is an input, so it can't be the output")
    expect run_command("layout model -o lost/deck")
      == failure(3, "{lines_warning}\nnarrow: lost/deck: no such file or folder")
    expect run_command("layout model").exit_code == 2
    expect read_file("deck") == "earlier" and read_file("model") == lines_model
  })
}

test "of several things that are wrong with the files, the same one is always told" with scenarios {
  with_files(load_layout, "bus,p\n1,five", () => {
    write_file("wrong", "wrong")
    for (arguments, message) in [
      ("lost lost --out .", ". isn't a regular file, so it can't be read back"),
      ("lost lost --out lost", "lost: no such file or folder"),
      ("wrong lost --out wrong --map .", "wrong is an input, so it can't be the output"),
      ("wrong lost --out deck --map .", "wrong:1: a layout begins with `record`"),
      ("layout model --out model", "layout has `ids`, so it needs --map FILE"),
      ("layout . --out deck --map .", ". isn't a regular file, so it can't be read back"),
      ("layout layout --out deck --map layout", "layout is the layout, so it can't be the map"),
      ("layout model --out model --map model", "model is the model, so it can't be the map"),
      ("layout lost --out wrong --map wrong", "wrong is the deck, so it can't be the map"),
      ("layout model --out model --map wrong", "wrong:1: the header has to be `set,model,deck`"),
      ("layout lost --out lost --map new", "lost: no such file or folder"),
      ("layout model --out model --map new", "model is an input, so it can't be the output"),
    ] {
      expect run_command(arguments) == failure(2, message)
    }
  })
}

test "whatever fails, the deck is the old one or the new one" with scenarios {
  with_files(lines_layout, lines_model, () => check_all_or_nothing(command))
}

test "a run never reports on a deck that another run has replaced" with scenarios {
  with_files(lines_layout, lines_model, () => {
    check_concurrent(command, "{command} --crlf", busy: ["doesn't read back as it was written"])
  })
}
