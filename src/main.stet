// narrow LAYOUT MODEL --out DECK [--map FILE]
//
// This is the only module that touches files. The others take text and return values.
part destinations

import cli
import file_changes { Snapshot }
import file_details
import io
import system
import ./audit
import ./deck { LineEnding }
import ./fairness
import ./fit
import ./ids { Pairs }
import ./layout { Layout }
import ./layout_file
import ./map_file
import ./model
import ./problem { Problem, Refusal }
import ./renaming
import ./report { Report, Warning }
import ./rules

// No deck is written until its bytes have passed the audit.
claim before io.save(_, saved, _) { audit.read_back(bytes: saved) returned _ }
claim never uses files except [files.read, io.save, Snapshot.replace_if_unchanged]

// Whatever is saved keeps the rules, for the layout and the model that were read, and the
// warnings that it needs have already been written.
claim before io.save(_, saved, _) {
  last layout_file.parse returned plan
    and last model.parse returned given
    and any audit.read_back(ending: ending) returned reading {
      rules.are_kept(plan, given.records, saved, ending, reading)
        and any warn_of_all(_, warnings) returned _ {
          report.are_enough(warnings, plan, given.records, reading.lines)
            and report.tell_of_all(warnings, given.records, reading.misses)
        }
    }
}

// What's saved reads back as the values that were chosen for that layout and model, and renaming
// has changed no other field.
claim before io.save(_, saved, _) {
  last layout_file.parse returned plan
    and last model.parse returned given
    and any audit.read_back(chosen: chosen, bytes: bytes) returned reading {
      bytes == saved
        and (any fit.fit returned fitted {
          fairness.are_fair(plan, given.records, fitted)
            and rules.differ_only_in_ids(plan, fitted, chosen)
        })
        and audit.are_as_chosen(reading.lines, chosen)
    }
}

// The deck is the same network, and a map that leads back from it has already been saved.
claim before io.save(_, saved, _) {
  last layout_file.parse returned plan
    and last model.parse returned given
    and any audit.read_back(bytes: bytes) returned reading {
      bytes == saved
        and rules.is_same_network(plan, given.records, reading.lines)
        and (not plan.has_ids()
          or any Snapshot.replace_if_unchanged(_, _, map, _) returned _ {
            any map_file.parse(_, parsed) returned known {
              parsed == map and rules.are_traced(plan, given.records, reading.lines, known)
            }
          })
    }
}

// The map is only ever added to, and not until the warnings have been written.
claim before Snapshot.replace_if_unchanged(seen, _, map, _) {
  warn_of_all returned _ and if seen.bytes is some(earlier) { rules.keeps_rows(earlier, map) }
}

// Fits a power network model's numbers into an old program's fixed-width fields.
data Options {
  layout: cli.File,  // describes the old program's records and columns
  model: cli.File,   // a CSV file, with a row for each record
  out: cli.File,     // the fixed-width file to write
  map: cli.File?,    // a CSV file of what each identifier is written as, which is added to
  crlf: Bool,        // end the deck's lines with CR LF
  top: Size?,        // only list the N records that lose the most
}

Options is cli.Cli {
  layout as "LAYOUT",
  model as "MODEL",
  out as "-o --out DECK",
  map as "--map FILE",
  top as "--top N"
}

table Exit      | code: u8 {
  model_refused | 1
  bad_input     | 2
  output_failed | 3
}

type Stream = output | error
data Stop { exit: Exit, messages: List<Text>, told_on: Stream = :error }

fn stop(exit: Exit, message: Str) -> Stop { Stop { exit, messages: [message] } }

fn located(file: cli.File, found: Problem) -> Text { "{file}:{found.line}: {found.message}" }

fn refused(file: cli.File, refusal: Refusal) -> Stop {
  messages = refusal.problems.map(found => located(file, found))
  Stop { exit: :model_refused, messages: messages + ["nothing was written"] }
}

fn read_input(file: cli.File) -> Text {
  io.read_text(file.path()) catch e { fail stop(:bad_input, "{e.unquoted()}") }
}

// The map as it was found, and the pairs that it has for each of the layout's sets.
data FoundMap { snapshot: Snapshot, known: Map<Text, Pairs> }

fn read_map(options: Options, plan: Layout) -> FoundMap {
  file = options.map else {
    if plan.has_ids() {
      fail stop(:bad_input, "{options.layout} has `ids`, so it needs --map FILE")
    }

    return FoundMap { snapshot: Snapshot { bytes: none }, known: Map() }
  }

  snapshot = file_changes.snapshot(file.path()) catch e {
    // A path that goes through a file has no map to read, and no place to save one.
    fail stop(if e.reason is :not_folder { :output_failed } else { :bad_input }, "{e.unquoted()}")
  }

  known = map_file.parse(plan.sets(), snapshot.bytes else map_file.blank.bytes) catch found {
    fail stop(:bad_input, located(file, found))
  }

  FoundMap { snapshot, known }
}

fn run(options: Options) {
  check_destinations(options, :started)
  layout_text = read_input(options.layout)
  check_destinations(options, :layout_read)
  plan = layout_file.parse(layout_text) catch Problem(found) {
    fail stop(:bad_input, located(options.layout, found))
  }

  check_destinations(options, :layout_parsed)
  earlier = read_map(options, plan)
  model_text = read_input(options.model)
  check_destinations(options, :model_read)
  given = model.parse(plan, model_text) catch Refusal(refusal) {
    fail refused(options.model, refusal)
  }

  var written = fit.fit(plan, given.records) catch refusal { fail refused(options.model, refusal) }
  rows = renaming.rename(plan, earlier.known, edit written) catch refusal {
    fail refused(options.model, refusal)
  }

  map = map_file.extended(earlier.snapshot.bytes else map_file.blank.bytes, rows)

  ending: LineEnding = if options.crlf { :crlf } else { :lf }
  bytes = deck.write(plan, written, ending)
  reading = audit.read_back(plan, given.records, written, bytes, ending) catch broken {
    panic("the deck wasn't saved, as {broken.message}")
  }

  known = map_file.parse(plan.sets(), map) catch found {
    panic("the deck wasn't saved, as its map is wrong on line {found.line}")
  }

  audit.trace_back(plan, given.records, reading.lines, known) catch broken {
    panic("the deck wasn't saved, as {broken.message}")
  }

  losses = Report(plan, given, reading.lines)

  // The warnings and the map come first, so that no deck is saved without them.
  warn_of_all(options.model, losses.warnings(reading.misses))
  if options.map is some(file) { save_map(file, earlier.snapshot, map) }
  check_destinations(options, :map_saved)
  save(options.out, bytes)
  io.with_stdout(add => add(losses.text(options.top))) catch e {
    fail stop(:output_failed, "the deck was written, but the report was lost: {e.unquoted()}")
  }
}

// A plain save would lose the rows that the analyst or another run has added since it was read.
fn save_map(file: cli.File, earlier: Snapshot, bytes: [u8]) {
  earlier.replace_if_unchanged(file.path(), bytes) catch e {
    if e.reason is :changed {
      fail stop(:output_failed, "{file} changed during this run, so nothing was written")
    }

    fail stop(:output_failed, "{e.unquoted()}")
  }
}

// What the audit found is only true of the file if that holds the same bytes.
fn save(out: cli.File, bytes: [u8]) {
  io.save(out.path(), bytes) catch e { fail stop(:output_failed, "{e.unquoted()}") }
  saved = io.read(out.path()) catch e {
    fail stop(:output_failed, "the deck was written, but can't be read back: {e.unquoted()}")
  }

  if saved != bytes {
    fail stop(:output_failed, "{out} doesn't read back as it was written")
  }
}

fn warn_of_all(file: cli.File, warnings: [Warning]) {
  claim if succeeds {
    every warning in warnings { warn(file, warning) returned _ }
  }

  for warning in warnings { warn(file, warning) }
}

// Unlike `tell`, this stops the run if the line can't be written.
fn warn(file: cli.File, warning: Warning) {
  claim if succeeds { Stderr.write returned :done }

  line = system.unquoted_line("narrow: warning: {located(file, warning.problem())}").text()
  if Stderr.write("{line}\n") is not :done {
    fail stop(:output_failed, "a warning was lost, so nothing was written")
  }
}

fn tell(message: Str, stream: Stream) {
  line: LogLine = "narrow: {system.unquoted_line(message)}"
  if stream is :error { _ = io.report(0, line) } else { Console.print(line.text()) }
}

fn main() -> u8 {
  options = cli.read<Options>("narrow") catch e { return cli.report(e) }
  run(options) catch stopped {
    for message in stopped.messages { tell(message, stopped.told_on) }
    return stopped.exit.code
  }

  0
}
