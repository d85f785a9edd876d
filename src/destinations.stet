// Whether the deck and the map may be saved where the command line says.
part of main

// How far the run has got. Only the first refusal is told, so each question about the files waits
// for its turn among the inputs' own mistakes.
type Stage = started | layout_read | layout_parsed | model_read | map_saved

fn check_destinations(options: Options, stage: Stage) {
  refusal = refusal_at(options, stage) catch e { fail stop(:output_failed, "{e.unquoted()}") }
  if refusal is some(stopped) { fail stopped }
}

fn refusal_at(options: Options, stage: Stage) -> Stop? {
  match stage {
    :started => stream_refusal(options) else irregular_refusal(options.out)
    :layout_read => input_refusal(options.layout, options.out)
    :layout_parsed => {
      map = try options.map
      irregular_refusal(map)
        else map_refusal(map, options.layout, "layout")
        else map_refusal(map, options.model, "model")
        else map_refusal(map, options.out, "deck")
    }
    :model_read => input_refusal(options.model, options.out)

    // On a disk that ignores case, two new names are only seen to be one file once it exists.
    :map_saved => {
      refusal = try map_refusal(try options.map, options.out, "deck")
      Stop { ..refusal, exit: :output_failed }
    }
  }
}

// Reading a pipe or a terminal back would wait forever.
fn irregular_refusal(file: cli.File) -> Stop? {
  if (try io.stat(file.path())).kind is :file { return none }
  stop(:bad_input, "{file} isn't a regular file, so it can't be read back")
}

fn input_refusal(input: cli.File, out: cli.File) -> Stop? {
  if not io.is_same_file(input.path(), out.path()) { return none }
  stop(:bad_input, "{input} is an input, so it can't be the output")
}

fn map_refusal(map: cli.File, other: cli.File, role: Str) -> Stop? {
  if not is_one_file(map.path(), other.path()) { return none }
  stop(:bad_input, "{map} is the {role}, so it can't be the map")
}

// If neither file exists yet, this compares the places where a save would put them.
fn is_one_file(a: Path, b: Path) -> Bool {
  if io.stat(a) is not none or io.stat(b) is not none { return io.is_same_file(a, b) }
  (first, second) = (file_details.resolve_link(a), file_details.resolve_link(b))
  io.is_within(first, second) and io.is_within(second, first)
}

// The report and the warnings would be read as records or rows. So would this refusal, which is why
// it comes before any other, and isn't added to an earlier deck or map.
fn stream_refusal(options: Options) -> Stop? {
  (on_output, on_error) = (clash(options, "/dev/stdout"), clash(options, "/dev/stderr"))
  found = try (on_output else on_error)
  stream = if on_output is none { "standard error" } else { "standard output" }
  refusal = stop(:bad_input, "{found.name} leads to {stream}, so it can't be saved")
  if not would_spoil(on_error) { return refusal }
  if not would_spoil(on_output) { return Stop { ..refusal, told_on: :output } }
  Stop { ..refusal, messages: [] }
}

// The deck or the map, when a standard stream has been sent to the same file.
data Clash { name: Text, has_contents: Bool }

// Whether a message on the stream would be added to an earlier deck or map.
fn would_spoil(on_stream: Clash?) -> Bool { on_stream is some(found) and found.has_contents }

fn clash(options: Options, stream: Path) -> Clash? {
  // A file that's out of this user's reach can't be the deck or the map.
  target = try (io.stat(stream) catch io.Error { reason: :denied, .. } { none })
  if target.kind is not :file { return none }
  has_contents = target.size > 0
  if leads_to(options.out, target) { return Clash { name: "{options.out}", has_contents } }
  map = try options.map
  if leads_to(map, target) { Clash { name: "{map}", has_contents } } else { none }
}

fn leads_to(file: cli.File, target: io.Stat) -> Bool {
  io.stat(file.path()) is some(found) and found.is_same_file(target)
}
