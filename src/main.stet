// pyramid [FILE...]
//
// Reads the intake sites' tallies, and prints or saves their population pyramid.
part saving

import cli
import file_details
import io
import system
import ./ages
import ./chart
import ./figures
import ./needs { Need }
import ./privacy { Threshold }
import ./pyramid { Pyramid }
import ./report
import ./sheet { BadLine }
import ./tallies { Intake }

// Makes a population pyramid from CSV files that have the columns site, sex, age and count. With no
// file, it reads standard input.
data Options {
  files: List<cli.File>,
  out: cli.File?,  // save to this file instead of printing
  threshold: Threshold = 5,  // the smallest count that may be published
  bands: Text?,  // where the bands start, such as 0,5,12,18,60 (default: every 5 years up to 80)
  needs: cli.File?,  // work out the needs in this CSV file of need, sex, age, amount and per
  title: Text = "Population by age and sex",  // the chart's heading
  text: Bool,  // write the figures as a plain table instead of SVG
  // print the figures as CSV instead. With --out camp.svg, save both that and
  // camp.csv, and with --out camp.csv, save only the CSV
  csv: Bool,
}

Options is cli.Cli {
  files as "FILE", out as "-o --out", threshold as "-k --threshold", bands as "--bands AGES"
}

const five_year_bands = "0,5,10,15,20,25,30,35,40,45,50,55,60,65,70,75,80"

type Failure = bad_input(Text) | bad_option(Text) | would_lose_file(Text) | withheld

fn read_tallies(files: [cli.File]) -> Intake {
  // There's one reading for each file, and a bad file is never passed over.
  claim if succeeds {
    add_file.calls.size == max(files.size, 1) and Intake.add_csv never failed
  }

  var intake = Intake.new()
  if files.is_empty() { add_file(edit intake, "standard input", io.read_stdin()) }
  for file in files {
    add_file(edit intake, file.text(), io.reader(file.path()).read_all())
  }

  intake
}

fn add_file(edit intake: Intake, name: Str, contents: [u8]) {
  claim if succeeds { Intake.add_csv returned _ }

  intake.add_csv(text_of(name, contents)) catch BadLine(e) { fail bad_line(name, e) }
}

fn read_needs(given: cli.File?) -> List<Need> {
  file = given else return []
  contents = io.reader(file.path()).read_all()
  needs.read_csv(text_of(file.text(), contents)) catch BadLine(e) { fail bad_line(file.text(), e) }
}

fn text_of(name: Str, contents: [u8]) -> Str {
  from contents

  contents.utf8() else fail Failure.bad_input("{name}: this isn't UTF-8 text")
}

fn bad_line(name: Str, bad: BadLine) -> Failure {
  :bad_input("{name}: line {bad.line}: {bad.problem.message()}")
}

fn run(options: Options) {
  // The chart is built from the sites that were read, with the threshold that was asked for.
  claim before pyramid.build(given, _, threshold, _) {
    threshold == options.threshold and last Intake.sites returned found and identical(found, given)
  }

  // It has the needs that were read, and a bad file of them is never passed over.
  claim before pyramid.build(_, _, _, given) {
    last read_needs returned found and identical(found, given) and needs.read_csv never failed
  }

  // Nothing is printed or saved for a withheld chart or a refused input, and there's no other way
  // out.
  claim before io.save_or_print(_, _) {
    last pyramid.build returned some(_) and read_tallies returned _ and read_tallies never failed
  }

  // Only --out and the CSV beside it are saved.
  claim before io.save_or_print(target, _) {
    target is none
      or identical(target, options.out?.path())
      or (options.csv and last csv_beside returned found and identical(found, target))
  }

  // A file can arrive while the input is being read, so each is checked after that.
  claim before io.save_or_print(target, _) {
    if target is some(path) {
      read_tallies returned _ and after read_tallies(_) returned _ {
        any check_replaceable(checked, place) returned _ {
          identical(checked, path)
            and (place is :beside_out or identical(target, options.out?.path()))
        }
      }
    }
  }

  // If either file is refused, neither is saved.
  claim before io.save_or_print(_, _) { check_replaceable never failed }
  claim before check_replaceable(_, _) { io.save_or_print never called }

  // The tallies are the last of the input.
  claim before read_needs(_) { read_tallies never called }

  // The CSV and the chart or the table are made from one pyramid.
  claim pyramid.build.calls.size <= 1
  claim before figures.render(shown) {
    last pyramid.build returned some(one) and identical(one, shown)
  }

  claim before chart.render(shown, _) {
    last pyramid.build returned some(one) and identical(one, shown)
  }

  claim before report.render(shown) {
    last pyramid.build returned some(one) and identical(one, shown)
  }

  claim never uses files except [files.read, io.save_or_print]
  claim never uses Stdout except [io.save_or_print]
  claim never uses Log

  bands = ages.read_bands(options.bands else five_year_bands)
    else fail Failure.bad_option("--bands needs ages that rise from 0, such as 0,5,12,18,60")
  (format, destination) = choose_output(options)
  destination.check()  // This is so that a mistake is reported without waiting for input.

  wanted = read_needs(options.needs)
  sites = read_tallies(options.files).sites()
  built = pyramid.build(sites, bands, options.threshold, wanted) else fail Failure.withheld
  destination.write(format.render(built, options.title), built)
}

fn read_options() -> Options {
  options = cli.read<Options>("pyramid", reject_repeats: true)

  // That still lets a flag be repeated. Up to `--`, whatever starts with two dashes is an option.
  var seen = Set<Text>()
  for argument in Env.args() {
    if argument == "--" { break }
    if argument.starts_with("--") and not seen.add(argument) {
      fail cli.invalid("pyramid", "{system.unquoted_line(argument)} was given twice")
    }
  }

  options
}

fn report_error(exit_code: u8, message: Str) -> u8 {
  io.report(exit_code, "pyramid: {system.unquoted_line(message)}")
}

fn main() -> u8 {
  // The limits allow any file, so it's the claims on `run` that say which can change.
  claim never uses files except [run]

  options = read_options() catch e { return cli.report(e) }
  run(options) catch e {
    return match e {
      io.Error(reason) => report_error(1, reason.unquoted())
      Failure(:bad_input(message)) => report_error(1, message)
      Failure(:bad_option(message)) => report_error(2, message)
      Failure(:would_lose_file(message)) => report_error(2, message)
      // This doesn't say which sex or how many, since that's the count which has to stay private.
      Failure(:withheld) => report_error(
        3,
        "the chart is withheld: even with all ages merged, a count is below {options.threshold}",
      )
    }
  }

  0
}
