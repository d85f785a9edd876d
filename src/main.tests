// These tests run the real main on a simulated machine.
import server/scenarios { CommandResult, check_all_or_nothing, read_file, run_command }

const lines_layout = """
  record line width=20
    literal 1 L
    text name 2-5
    number r 6-10 implied=5
    number x 11-15 exponent=+n
    number rating 16-18
  """

const lines_model = """
  name,r,x,rating
  AB,0.0123456,0.000012345,250
  BC,0.00000002,-1.23456,
  """

const command = "layout model --out deck"

// The machine starts with an earlier run's deck.
fn with_files(plan: Str, rows: Str, scene: fn()) {
  files: [(Str, [u8])] = [("layout", plan), ("model", rows), ("deck", "earlier")]
  scenarios.run(main, autostart: false, files: files, scene)
}

test "each row becomes a line of the declared width" with scenarios {
  with_files(lines_layout, lines_model, () => {
    expect run_command(command).exit_code == 0
    expect read_file("deck") == "LAB   1235123-7250  \nLBC      1-1.23     \n"
    expect run_command("{command} --crlf").exit_code == 0
    expect read_file("deck") == "LAB   1235123-7250  \r\nLBC      1-1.23     \r\n"
  })
}

test "values that don't fit are all named, and the earlier deck is kept" with scenarios {
  with_files(lines_layout, "name,r,x,rating\nAB,0,0,1000\nBC,0,0,-100", () => {
    stderr = """
      narrow: model:2: rating: 1000 doesn't fit in its 3 columns
      narrow: model:3: rating: -100 doesn't fit in its 3 columns
      narrow: nothing was written

      """
    expect run_command(command) == CommandResult { exit_code: 1, stderr }
    expect read_file("deck") == "earlier"
  })
}

fn failure(exit_code: u8, message: Str) -> CommandResult {
  CommandResult { exit_code, stderr: "narrow: {message}\n" }
}

test "a wrong layout or file name is reported" with scenarios {
  with_files(lines_layout, lines_model, () => {
    expect run_command("model model -o deck")
      == failure(2, "model:1: a layout begins with `record`")
    expect run_command("layout lost -o deck") == failure(2, "lost: no such file or folder")
    expect run_command("layout model -o ./model")
      == failure(2, "model is an input, so it can't be the output")
    expect run_command("layout model -o lost/deck")
      == failure(3, "lost/deck: no such file or folder")
    expect run_command("layout model").exit_code == 2
    expect read_file("deck") == "earlier" and read_file("model") == lines_model
  })
}

test "whatever fails, the deck is the old one or the new one" with scenarios {
  with_files(lines_layout, lines_model, () => check_all_or_nothing(command))
}
