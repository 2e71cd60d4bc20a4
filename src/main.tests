// These tests run the real main on a simulated machine. This file has the helpers that they share,
// and then the tests of the options. Each other subject has a file in command/.
import server/scenarios { CommandResult, main_host, read_file, run_command, write_file }

// A file of tallies. Each line of `camp` is a site's name, a colon, and some of the site's rows,
// which are written as "sex,age,count" with spaces between them.
pub fn tallies_of(camp: Str) -> Text {
  var file = "site,sex,age,count\n"
  for line in camp.lines() {
    (site, some(rows)) = line.cut(':') else panic("each line starts with its site")
    for row in rows.words() { file.add("{site},{row}\n") }
  }

  file
}

// Every test starts with these two files. Their last rows have no line end.
pub const north: Text = tallies_of("North: f,0,4 f,7,3 f,30,9 m,2,6 m,11,5 m,71,1").trim_end()
pub const south: Text = tallies_of("South: f,0-4,1200 f,5-17,6 m,18+,7").trim_end()

pub const needs_header = "need,sex,age,amount,per\n"

// What --csv gives for these bands.
pub fn csv_of(lines: [Text]) -> Text {
  "first_age,last_age,female,male,female_basis,male_basis\n{lines.join("\n")}\n"
}

// A result that may be replaced, under either name.
pub const last_month = csv_of(["0,,7,8,counted,counted"])

pub const large_camp = tallies_of("""
  North: f,0,260 f,1-4,1040 f,5-17,3200 f,18-59,14300 f,60+,410
  North: m,0,270 m,1-4,1010 m,5-17,3150 m,18-59,12100 m,60+,380
  """)

pub const large_camp_figures = csv_of([
  "0,0,260,270,counted,counted",
  "1,4,1040,1010,counted,counted",
  "5,17,3200,3150,counted,counted",
  "18,59,14300,12100,counted,counted",
  "60,,410,380,counted,counted",
])

pub fn with_tool(scene: fn()) {
  scenarios.run(main, autostart: false, files: [("north", north), ("south", south)], scene)
}

pub fn run_on_large_camp(options: Str) -> CommandResult {
  run_command("--bands 0,1,5,18,60 {options}", input: large_camp)
}

pub fn refusal(exit_code: u8, message: Str) -> CommandResult {
  CommandResult { exit_code, stderr: "pyramid: {message}\n" }
}

pub fn file_count() -> Size { main_host().edit_disk(disk => disk.files.size) }

test "unless asked otherwise, the threshold is 5 and the bands are every five years to 80+"
    with scenarios {
  with_tool(() => {
    expect run_command("", input: tallies_of("A: f,1,5 m,1,5")).exit_code == 0
    expect run_command("", input: tallies_of("A: f,1,5 m,1,4")).exit_code == 3

    table = run_command("--text", input: tallies_of("A: f,0+,9000 m,0+,9000")).stdout
    expect table.lines()[1..19].map(line => line.cut(' ').0).join(" ")
      == "0–4 5–9 10–14 15–19 20–24 25–29 30–34 35–39 40–44 45–49 50–54 55–59 60–64 65–69 70–74 75–79 80+ All"
  })
}

test "the chart has the title that was asked for" with scenarios {
  with_tool(() => {
    expect run_command("north --title March").stdout.count(">March<") == 2
    expect run_command("north").stdout.count(">Population by age and sex<") == 2
  })
}

test "a bad option exits with 2" with scenarios {
  with_tool(() => {
    expect run_command("north -k 0").exit_code == 2
    expect run_command("north --bands 5,10")
      == refusal(2, "--bands needs ages that rise from 0, such as 0,5,12,18,60")
  })
}

test "an option that's given twice is refused, in either spelling, even with the same value"
    with scenarios {
  with_tool(() => {
    write_file("food", "{needs_header}Grain kg,all,0+,0.45,1\n")
    write_file("water", "{needs_header}Water liters,all,0+,15,1\n")
    (option, twice) = each(
      ("--needs", "--needs food --needs water"),
      ("--needs", "--needs food -o out --needs=food"),
      ("--threshold", "-k 100 -k 5"),
      ("--threshold", "--threshold 5 -k5"),
      ("--threshold", "-k 5 --threshold 5"),
      ("--out", "-o out -o other"),
      ("--out", "-o out --out out"),
      ("--bands", "--bands 0,5 --bands 0"),
      ("--title", "--title May --title June"),
      ("--text", "--text --text"),
      ("--csv", "--csv -o out --csv"),
    )
    earlier_count = file_count()
    ran = run_command("north {twice}")
    expect ran.exit_code == 2 and ran.stdout == "" and file_count() == earlier_count
    expect ran.stderr.contains("{option} was given twice")
  })
}

test "every option that the help lists is refused the second time" with scenarios {
  with_tool(() => {
    lines = run_command("--help").stdout.lines().filter(line => line.trim().starts_with("-"))
    expect lines.size >= 7
    for line in lines {
      // That's the option's names, and then a word for its value if it takes one.
      usage = line.trim().cut_text("  ").0.replace(",", "")
      names = usage.words().filter(word => word.starts_with("-"))
      long_name = names[names.size - 1]
      if long_name == "--help" { continue }

      value = if usage.words().count() > names.size { " 5" } else { "" }
      for first in names {
        for second in names {
          expect run_command("{first}{value} north {second}{value}")
            == refusal(2, "{long_name} was given twice (see --help)")
        }
      }
    }

    expect read_file("5") is none
  })
}

test "a file or a title that's named like an option doesn't repeat it" with scenarios {
  with_tool(() => {
    write_file("--text", north)
    expect run_command("--text --title=--text -- --text") == run_command("north --text")
  })
}
