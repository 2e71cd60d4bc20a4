// What's printed or saved where, and which files that may replace. This is a part of main, and not
// a module of its own, because the limits let only main use files. The claims about saving are on
// `run`, since they also cover when the input is read.
part of main

type Format = chart | table | figures

fn Format.render(self, built: Pyramid, title: Str) -> Text {
  match self {
    :chart => chart.render(built, title)
    :table => report.render(built)
    :figures => figures.render(built)
  }
}

type Destination = standard_output | one_file(out: Path) | with_figures(out: Path, beside: Path)

// What a run writes, and where.
fn choose_output(options: Options) -> (Format, Destination) {
  format: Format = if options.text { :table } else { :chart }
  match (options.out, options.csv) {
    (none, false) => (format, :standard_output)
    (none, true) => (:figures, :standard_output)
    (some(out), false) => (format, :one_file(out.path()))
    (some(out), true) if is_named_csv(out) => (:figures, :one_file(out.path()))
    (some(out), true) => (format, :with_figures(out.path(), csv_beside(out)))
  }
}

fn is_named_csv(out: cli.File) -> Bool { out.setting().lower_ascii().ends_with(".csv") }

// Where the CSV goes if it's saved as a second file.
fn csv_beside(out: cli.File) -> Path {
  name = out.setting()

  // A name such as .svg has no extension, as far as `with_extension` is concerned.
  if out.path().name()?.bytes.find_last('.') == 0 { return "{name.parent_folder()}/.csv" }

  "{name.with_extension("csv") else fail io.error(out.path(), :invalid)}"
}

fn Destination.write(self, output: Str, built: Pyramid) {
  // A file may have arrived while the input was being read.
  @check()

  match self {
    :standard_output => io.save_or_print(none, add => add(output))
    :one_file(out) => io.save_or_print(out, add => add(output))
    :with_figures(out, beside) => save_both(out, output, beside, figures.render(built))
  }
}

// The CSV is saved while the chart is open, so if either can't be opened, neither is replaced.
fn save_both(out: Path, output: Str, csv_path: Path, csv_text: Str) {
  io.save_or_print(out, add => {
    io.save_or_print(csv_path, add_csv => add_csv(csv_text))

    // If one name is a link to the other, the chart would silently take the CSV's place. A link to
    // a new file only shows once that's saved.
    if io.is_same_file(out, csv_path) { fail io.error(out, :exists) }
    add(output)
  })
}

// Fails if writing would replace a file that has to be kept.
fn Destination.check(self) {
  match self {
    :standard_output => {}
    :one_file(out) => check_replaceable(out, :at_out)
    :with_figures(out, beside) => {
      check_replaceable(out, :at_out)
      check_replaceable(beside, :beside_out)
    }
  }
}

// The two places where a file can be saved, and the option that asks for each.
table Place  | option: Str {
  at_out     | "--out"
  beside_out | "--csv"
}

// What's already at a path. Only a regular file can be lost, so a device or a pipe is `nothing`.
type Existing = nothing | stream | tallies | needs | figures | chart_or_table | other

// Why a file can't be saved over what's there, or none if it can.
table objection(existing: Existing, place: Place) -> Str? {
  :nothing or :stream or :figures | _           => none
  :chart_or_table                 | :at_out     => none
  :tallies                        | _           => "is a file of tallies"
  :needs                          | _           => "is a file of needs"
  :other                          | :at_out     => "isn't an earlier chart, table or file of figures"
  :chart_or_table or :other       | :beside_out => "isn't an earlier file of figures"
}

fn check_replaceable(path: Path, place: Place) {
  problem = objection(existing_at(path), place) else return
  fail Failure.would_lose_file(
    "{path}, where {place.option} would save, {problem}, and would be lost"
  )
}

// This goes by what's in the file. Its name can't tell whether it's being piped in, or was meant as
// an input, as in `-o *.csv`.
fn existing_at(path: Path) -> Existing {
  // Reading a pipe or a terminal would wait.
  if io.stat(path)?.kind != :file { return :nothing }

  // Tallies and needs have to be tried first. Either can have an extra column with any name, so its
  // header can start with `<svg`, as a chart does.
  text = io.read(path).utf8_lossy()
  if tallies.has_columns(text) { return :tallies }
  if needs.has_columns(text) { return :needs }

  if text.is_empty() { return :nothing }
  if figures.is_earlier_result(text) { return :figures }
  if is_standard_stream(path) { return :stream }
  if chart.is_earlier_result(text) or report.is_earlier_result(text) { return :chart_or_table }
  :other
}

// True for a link such as /dev/stdout. Even if that leads to a file, as after `>> log`, saving
// writes to the stream and replaces nothing.
fn is_standard_stream(path: Path) -> Bool {
  file_details.metadata(path, follow: false)?.kind == :link
    and (io.is_same_file(path, "/dev/stdout") or io.is_same_file(path, "/dev/stderr"))
}
