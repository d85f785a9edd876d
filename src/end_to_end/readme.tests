// The example that a new user runs first.
import server/scenarios
import ./helpers { expect_deck }

const example_layout: [u8] = embed "../../example/study.layout"

const example_model: [u8] = embed "../../example/grid.csv"

test "the example in README.md" with scenarios {
  lines = [
    "B    1ALDER   345. 0.951.05 ",
    "B    2BIRCH   13.8   1.  1. ",
    "G    2 40.133.4134.99993334 ",
    "G    2 40. 120.150. 60.3333 ",
    "G    2 40. 120.150. 60.3333 ",
    "L    1   2     11235-3      ",
    "-999",
  ]
  expect_deck(try example_layout.utf8(), try example_model.utf8(), "{lines.join("\n")}\n", [
    "4: qmax: 10000000000 is written as 9999 (clamped)",
    "7: r: 4e-8 is written as 0.000001 (raised so as not to be zero)",
  ])
}
