// These tests run the real main on a simulated machine.
import server/scenarios { CommandResult, main_host, read_file, run_command, write_file }

// A file of tallies. Each line of `camp` is a site's name, a colon, and some of the site's rows,
// which are written as "sex,age,count" with spaces between them.
pub fn tallies_of(camp: Str) -> Text {
  var file = "site,sex,age,count\n"
  for line in camp.lines() {
    (site, some(rows)) = line.cut(':') else panic("each line starts with its site")
    for row in rows.words() { file.add("{site},{row}\n") }
  }

  file
}

// Every test starts with these two files. Their last rows have no line end.
pub const north: Text = tallies_of("North: f,0,4 f,7,3 f,30,9 m,2,6 m,11,5 m,71,1").trim_end()
pub const south: Text = tallies_of("South: f,0-4,1200 f,5-17,6 m,18+,7").trim_end()

pub const needs_header = "need,sex,age,amount,per\n"

// What --csv gives for these bands.
pub fn csv_of(lines: [Text]) -> Text {
  "first_age,last_age,female,male,female_basis,male_basis\n{lines.join("\n")}\n"
}

// A result that may be replaced, under either name.
pub const last_month = csv_of(["0,,7,8,counted,counted"])

const large_camp = tallies_of("""
  North: f,0,260 f,1-4,1040 f,5-17,3200 f,18-59,14300 f,60+,410
  North: m,0,270 m,1-4,1010 m,5-17,3150 m,18-59,12100 m,60+,380
  """)

pub const large_camp_figures = csv_of([
  "0,0,260,270,counted,counted",
  "1,4,1040,1010,counted,counted",
  "5,17,3200,3150,counted,counted",
  "18,59,14300,12100,counted,counted",
  "60,,410,380,counted,counted",
])

pub fn with_tool(scene: fn()) {
  scenarios.run(main, autostart: false, files: [("north", north), ("south", south)], scene)
}

pub fn run_on_large_camp(options: Str) -> CommandResult {
  run_command("--bands 0,1,5,18,60 {options}", input: large_camp)
}

pub fn refusal(exit_code: u8, message: Str) -> CommandResult {
  CommandResult { exit_code, stderr: "pyramid: {message}\n" }
}

pub fn file_count() -> Size { main_host().edit_disk(disk => disk.files.size) }

test "sites are added up in common bands" with scenarios {
  with_tool(() => {
    expected = """
      Age   Female  Male
      0–4    1,204     6
      5–17       9     5
      18+        9     8
      All    1,222    19

      * partly estimated, ** mostly estimated

      Whipple's index  Female        Male
      North            not measured  not measured
      South            not measured  not measured

      """
    expect run_command("north south --text --bands 0,5,18") == CommandResult { stdout: expected }
    expect run_command("south north --text --bands 0,5,18") == CommandResult { stdout: expected }
  })
}

test "estimated figures are marked" with scenarios {
  with_tool(() => {
    // South's 0-4 slopes as 240, 240, 240, 213 and 187, which puts 771 of its 1,200 under three.
    expect run_command("north south --text --bands 0,3 -k 3").stdout.starts_with("""
      Age  Female  Male
      0–2   **775     6
      3+    **447    13
      """)
  })
}

test "heaping is reported for each site and sex" with scenarios {
  with_tool(() => {
    camp = tallies_of("A: f,28,5 f,30,40 f,32,5 m,28,12 m,30,6 m,32,12")
    ran = run_command("--text", input: camp)
    expect ran.stdout.contains("400 very rough, smoothed")
      and ran.stdout.contains("100 highly accurate\n")
  })
}

test "a heaping index doesn't give away a count that's below the threshold" with scenarios {
  with_tool(() => {
    // Of 30 people, an index of 17 would say that one gave a round age, and 483 that one didn't.
    camp = tallies_of("A: f,0,9 f,30,1 f,32,29 m,0,9 m,30,29 m,32,1")
    ran = run_command("--text", input: camp)
    expect ran.stdout.lines().last()
      == "A                withheld for privacy  withheld for privacy, smoothed"
  })
}

test "unless asked otherwise, the threshold is 5 and the bands are every five years to 80+"
    with scenarios {
  with_tool(() => {
    expect run_command("", input: tallies_of("A: f,1,5 m,1,5")).exit_code == 0
    expect run_command("", input: tallies_of("A: f,1,5 m,1,4")).exit_code == 3

    table = run_command("--text", input: tallies_of("A: f,0+,9000 m,0+,9000")).stdout
    expect table.lines()[1..19].map(line => line.cut(' ').0).join(" ")
      == "0–4 5–9 10–14 15–19 20–24 25–29 30–34 35–39 40–44 45–49 50–54 55–59 60–64 65–69 70–74 75–79 80+ All"
  })
}

test "the chart has the title that was asked for" with scenarios {
  with_tool(() => {
    expect run_command("north --title March").stdout.count(">March<") == 2
    expect run_command("north").stdout.count(">Population by age and sex<") == 2
  })
}

test "a bad option exits with 2" with scenarios {
  with_tool(() => {
    expect run_command("north -k 0").exit_code == 2
    expect run_command("north --bands 5,10")
      == refusal(2, "--bands needs ages that rise from 0, such as 0,5,12,18,60")
  })
}

// Rows for `tallies_of`, one for each age from `youngest` up.
fn year_by_year(sex: Str, youngest: Int, counts: [Int]) -> Text {
  List.filled_by(counts.size, at => "{sex},{youngest + at},{counts[at]}").join(" ")
}

test "a youth center isn't called rough, or given people outside its ages" with scenarios {
  with_tool(() => {
    camp = tallies_of("Youth: {year_by_year("f", 15, [40; 11])} {year_by_year("m", 15, [40; 11])}")
    expected = """
      Age   Female  Male
      0–17     120   120
      18+      320   320
      All      440   440

      * partly estimated, ** mostly estimated

      Whipple's index  Female        Male
      Youth            not measured  not measured

      """
    expect run_command("--text --bands 0,15,18,26", input: camp)
      == CommandResult { stdout: expected }
  })
}

test "a desk for the elderly loses nobody to a younger band" with scenarios {
  with_tool(() => {
    camp = tallies_of("""
      Elders: {year_by_year("f", 60, [50; 5])} f,65+,300
      Gate: f,0-17,500 f,18-59,400
      Elders: {year_by_year("m", 60, [50; 5])} m,65+,300
      Gate: m,0-17,500 m,18-59,400
      """)
    expected = """
      Age    Female   Male
      0–17      500    500
      18–59     400    400
      60+       550    550
      All     1,450  1,450

      * partly estimated, ** mostly estimated

      Whipple's index  Female        Male
      Elders           not measured  not measured
      Gate             not measured  not measured

      """
    expect run_command("--text --bands 0,18,60", input: camp) == CommandResult { stdout: expected }
  })
}

test "heaps inside a site's ages are smoothed, and rows of nobody don't widen those ages"
    with scenarios {
  with_tool(() => {
    camp = tallies_of("""
      Desk: f,0-23,0
      Desk: {year_by_year("f", 25, [70, 20, 20, 20, 20, 70, 20, 20, 20, 20, 70, 20, 20])}
      Desk: {year_by_year("m", 25, [70, 20, 20, 20, 20, 70, 20, 20, 20, 20, 70, 20, 0])}
      """)
    expected = """
      Age    Female  Male
      0–29     *170  *170
      30–34    *150  *130
      35+       *90    90
      All       410   390

      * partly estimated, ** mostly estimated

      Whipple's index  Female                    Male
      Desk             233 very rough, smoothed  233 very rough, smoothed

      """
    expect run_command("--text --bands 0,30,35", input: camp) == CommandResult { stdout: expected }
  })
}

test "a site's ages are its own for each sex, and run across any gap" with scenarios {
  with_tool(() => {
    camp = tallies_of("""
      Desk: f,25,70 f,26,25 f,27,15 f,28+,100
      Desk: m,25,70 m,26,25 m,27,15 m,28+,100
      Desk: f,0-17,200
      Gate: m,0-17,200
      """)
    expected = """
      Age   Female  Male
      0–24    *224   200
      25+     *186   210
      All      410   410

      * partly estimated, ** mostly estimated

      Whipple's index  Female                    Male
      Desk             318 very rough, smoothed  not measured
      Gate             not measured              not measured

      """
    expect run_command("--text --bands 0,25", input: camp) == CommandResult { stdout: expected }
  })
}

test "--csv prints each band's ages in two columns, and its figures in plain digits"
    with scenarios {
  with_tool(() => {
    expect run_command("--csv --bands 0,1,5,18,60", input: large_camp)
      == CommandResult { stdout: large_camp_figures }
  })
}

test "--csv gives the marks in words, and no title" with scenarios {
  with_tool(() => {
    camp = tallies_of("""
      North: f,0-4,40 f,5-9,30 f,10+,90 m,0-4,44 m,5-9,31 m,10+,80
      River: f,0-9,70 m,0-9,20
      """)
    expected = csv_of([
      "0,4,75,54,partly estimated,partly estimated",
      "5,9,65,41,mostly estimated,partly estimated",
      "10,,90,80,counted,counted",
    ])
    expect run_command("--csv --bands 0,5,10 --title May", input: camp)
      == CommandResult { stdout: expected }
  })
}

test "--csv takes the place of --text, and its bands are merged up to the threshold"
    with scenarios {
  with_tool(() => {
    camp = tallies_of("""
      North: f,0-4,12 f,5-9,9 f,10-14,6 f,15-19,11 f,20-24,3
      North: m,0-4,14 m,5-9,20 m,10-14,8 m,15-19,10 m,20-24,2
      """)
    expected = csv_of([
      "0,4,12,14,counted,counted",
      "5,14,15,28,counted,counted",
      "15,,14,12,counted,counted",
    ])
    expect run_command("--csv -k 10 --text", input: camp) == CommandResult { stdout: expected }
  })
}

test "needs cut the CSV's bands, and aren't listed in it" with scenarios {
  with_tool(() => {
    camp = tallies_of("""
      North: f,0-5,60 f,6-11,50 f,12-17,40 f,18+,150
      North: m,0-5,66 m,6-11,45 m,12-17,42 m,18+,120
      """)
    write_file("needs.csv", "{needs_header}Classrooms,all,6-11,1,40\n")
    expected = csv_of([
      "0,5,60,66,counted,counted",
      "6,11,50,45,counted,counted",
      "12,17,40,42,counted,counted",
      "18,,150,120,counted,counted",
    ])
    expect run_command("--csv --bands 0,18 --needs needs.csv", input: camp)
      == CommandResult { stdout: expected }
  })
}

test "an option that's given twice is refused, in either spelling, even with the same value"
    with scenarios {
  with_tool(() => {
    write_file("food", "{needs_header}Grain kg,all,0+,0.45,1\n")
    write_file("water", "{needs_header}Water liters,all,0+,15,1\n")
    (option, twice) = each(
      ("--needs", "--needs food --needs water"),
      ("--needs", "--needs food -o out --needs=food"),
      ("--threshold", "-k 100 -k 5"),
      ("--threshold", "--threshold 5 -k5"),
      ("--threshold", "-k 5 --threshold 5"),
      ("--out", "-o out -o other"),
      ("--out", "-o out --out out"),
      ("--bands", "--bands 0,5 --bands 0"),
      ("--title", "--title May --title June"),
      ("--text", "--text --text"),
      ("--csv", "--csv -o out --csv"),
    )
    earlier_count = file_count()
    ran = run_command("north {twice}")
    expect ran.exit_code == 2 and ran.stdout == "" and file_count() == earlier_count
    expect ran.stderr.contains("{option} was given twice")
  })
}

test "every option that the help lists is refused the second time" with scenarios {
  with_tool(() => {
    lines = run_command("--help").stdout.lines().filter(line => line.trim().starts_with("-"))
    expect lines.size >= 7
    for line in lines {
      // That's the option's names, and then a word for its value if it takes one.
      usage = line.trim().cut_text("  ").0.replace(",", "")
      names = usage.words().filter(word => word.starts_with("-"))
      long_name = names[names.size - 1]
      if long_name == "--help" { continue }

      value = if usage.words().count() > names.size { " 5" } else { "" }
      for first in names {
        for second in names {
          expect run_command("{first}{value} north {second}{value}")
            == refusal(2, "{long_name} was given twice (see --help)")
        }
      }
    }

    expect read_file("5") is none
  })
}

test "a file or a title that's named like an option doesn't repeat it" with scenarios {
  with_tool(() => {
    write_file("--text", north)
    expect run_command("--text --title=--text -- --text") == run_command("north --text")
  })
}

test "four people set no slope and five do, whatever the threshold" with scenarios {
  with_tool(() => {
    camp = tallies_of("North: f,17,4 f,18-59,4200 f,60,1 m,17,5 m,18-59,4200")
    expected = csv_of([
      "0,24,704,212,mostly estimated,mostly estimated",
      "25,49,2500,2691,mostly estimated,mostly estimated",
      "50,,1001,1302,mostly estimated,mostly estimated",
    ])
    expect run_command("--csv --bands 0,25,50{each("", " -k 1", " -k 100")}", input: camp)
      == CommandResult { stdout: expected }
  })
}
