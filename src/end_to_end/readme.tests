// The example that a new user runs first.
import server/scenarios { read_file, run_command }
import ../main

const readme: [u8] = embed "../../README.md"
const example_layout: [u8] = embed "../../example/study.layout"
const example_model: [u8] = embed "../../example/grid.csv"

// Whether README.md has these lines as an indented block. It doesn't show blanks at their ends.
fn is_shown(lines: [Str]) -> Bool {
  block = lines.map(line => copy "    {line}".trim_end()).join("\n")
  readme.contains("\n\n{block}\n\n")
}

test "README.md shows the example's own generators" {
  (_, rest) = (try example_layout.utf8()).cut_text("record gen")
  expect is_shown("record gen{(try rest).cut_text("\n\n").0}".lines())

  rows = (try example_model.utf8()).lines()
  expect is_shown([rows[0]] + rows.filter(row => row.starts_with("gen,")))
}

test "the example in README.md" with scenarios {
  arguments = "example/study.layout example/grid.csv --out out/study.dat --top 2"
  expect is_shown(["stet release -o out/narrow", "out/narrow {arguments}"])

  lines = [
    "B    1ALDER   345. 0.951.05 ",
    "B    2BIRCH   13.8   1.  1. ",
    "G    2 40.133.4134.99993334 ",
    "G    2 40. 120.150. 60.3333 ",
    "G    2 40. 120.150. 60.3333 ",
    "L    1   2     11235-3      ",
    "-999",
  ]
  files: [(Str, [u8])] = [
    ("example/study.layout", example_layout),
    ("example/grid.csv", example_model),
    ("out/study.dat", "earlier"),
  ]
  scenarios.run(main.main, autostart: false, files: files, () => {
    run = run_command(arguments)
    expect run.exit_code == 0 and is_shown((run.stderr + run.stdout).lines())
    expect read_file("out/study.dat") == "{lines.join("\n")}\n" and is_shown(lines)
  })
}
