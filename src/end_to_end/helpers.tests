// The tests in this folder run the real main on a simulated machine, with a file for each subject.
// These are the helpers that they share.
import server/scenarios { CommandResult, read_file, run_command, write_file }
import ../main

pub const command = "layout model --out deck"
pub const mapped_command = "{command} --map ids.csv"

// The machine starts with an earlier run's deck.
pub fn with_files(plan: Str, rows: Str, scene: fn()) {
  files: [(Str, [u8])] = [("layout", plan), ("model", rows), ("deck", "earlier")]
  scenarios.run(main.main, autostart: false, files: files, scene)
}

// Expects a run to write this deck, with just these warnings, whether or not it ranks the losses.
pub fn expect_deck(plan: Str, rows: Str, lines: Str, warnings: [Str] = []) {
  stderr = warnings.map(warning => "narrow: warning: model:{warning}\n").join("")
  for arguments in [command, "{command} --top 0"] {
    with_files(plan, rows, () => {
      run = run_command(arguments)
      expect run.stderr == stderr
      expect run.exit_code == 0 and read_file("deck") == lines
    })
  }
}

// Expects a run to stop like this, and to leave the deck and any map as they were.
pub fn expect_stop(plan: Str, rows: Str, outcome: CommandResult, map: Str? = none) {
  with_files(plan, rows, () => {
    if map is some(text) { write_file("ids.csv", text) }
    expect run_command(if map is none { command } else { mapped_command }) == outcome
    expect read_file("deck") == "earlier" and read_file("ids.csv") == map
  })
}

pub fn failure(exit_code: u8, message: Str) -> CommandResult {
  CommandResult { exit_code, stderr: "narrow: {message}\n" }
}

pub fn refusal(messages: [Str]) -> CommandResult {
  failure(1, "{messages.join("\nnarrow: ")}\nnarrow: nothing was written")
}
