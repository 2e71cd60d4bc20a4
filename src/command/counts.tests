// How the sites' counts are added up, divided and smoothed.
import server/scenarios { CommandResult, run_command }
import ../main { csv_of, tallies_of, with_tool }

// Rows for `tallies_of`, one for each age from `youngest` up.
fn year_by_year(sex: Str, youngest: Int, counts: [Int]) -> Text {
  List.filled_by(counts.size, at => "{sex},{youngest + at},{counts[at]}").join(" ")
}

test "sites are added up in common bands" with scenarios {
  with_tool(() => {
    expected = """
      Age   Female  Male
      0–4    1,204     6
      5–17       9     5
      18+        9     8
      All    1,222    19

      * partly estimated, ** mostly estimated

      Whipple's index  Female        Male
      North            not measured  not measured
      South            not measured  not measured

      """
    expect run_command("north south --text --bands 0,5,18") == CommandResult { stdout: expected }
    expect run_command("south north --text --bands 0,5,18") == CommandResult { stdout: expected }
  })
}

test "estimated figures are marked" with scenarios {
  with_tool(() => {
    // South's 0-4 slopes as 240, 240, 240, 213 and 187, which puts 771 of its 1,200 under three.
    expect run_command("north south --text --bands 0,3 -k 3").stdout.starts_with("""
      Age  Female  Male
      0–2   **775     6
      3+    **447    13
      """)
  })
}

test "an open band thins out, and so does a wide one that reaches 89" with scenarios {
  with_tool(() => {
    camp = tallies_of("A: f,0-59,500 f,60+,900 m,0-59,400 m,60-99,450")
    expected = csv_of([
      "0,59,500,400,counted,counted",
      "60,69,500,250,mostly estimated,mostly estimated",
      "70,79,300,150,mostly estimated,mostly estimated",
      "80,,100,50,mostly estimated,mostly estimated",
    ])
    expect run_command("--csv --bands 0,60,70,80", input: camp)
      == CommandResult { stdout: expected }
  })
}

test "four people set no slope and five do, whatever the threshold" with scenarios {
  with_tool(() => {
    camp = tallies_of("North: f,17,4 f,18-59,4200 f,60,1 m,17,5 m,18-59,4200")
    expected = csv_of([
      "0,24,704,212,mostly estimated,mostly estimated",
      "25,49,2500,2691,mostly estimated,mostly estimated",
      "50,,1001,1302,mostly estimated,mostly estimated",
    ])
    expect run_command("--csv --bands 0,25,50{each("", " -k 1", " -k 100")}", input: camp)
      == CommandResult { stdout: expected }
  })
}

test "heaping is reported for each site and sex" with scenarios {
  with_tool(() => {
    camp = tallies_of("A: f,28,5 f,30,40 f,32,5 m,28,12 m,30,6 m,32,12")
    ran = run_command("--text", input: camp)
    expect ran.stdout.contains("400 very rough, smoothed")
      and ran.stdout.contains("100 highly accurate\n")
  })
}

test "a heaping index doesn't give away a count that's below the threshold" with scenarios {
  with_tool(() => {
    // Of 30 people, an index of 17 would say that one gave a round age, and 483 that one didn't.
    camp = tallies_of("A: f,0,9 f,30,1 f,32,29 m,0,9 m,30,29 m,32,1")
    ran = run_command("--text", input: camp)
    expect ran.stdout.lines().last()
      == "A                withheld for privacy  withheld for privacy, smoothed"
  })
}

test "an index can be withheld, low, or rough without being smoothed" with scenarios {
  with_tool(() => {
    camp = tallies_of("""
      A: f,28,1 f,30,29 f,32,1 m,28,15 m,30,1 m,32,15
      B: f,28,45 f,30,10 f,32,45 m,28,36 m,30,27 m,32,37
      """)
    expected = """
      Age  Female  Male
      0+      131   131
      All     131   131

      * partly estimated, ** mostly estimated

      Whipple's index  Female                          Male
      A                withheld for privacy, smoothed  withheld for privacy
      B                50 few round ages               135 rough

      """
    expect run_command("--text --bands 0", input: camp) == CommandResult { stdout: expected }
  })
}

test "a youth center isn't called rough, or given people outside its ages" with scenarios {
  with_tool(() => {
    camp = tallies_of("Youth: {year_by_year("f", 15, [40; 11])} {year_by_year("m", 15, [40; 11])}")
    expected = """
      Age   Female  Male
      0–17     120   120
      18+      320   320
      All      440   440

      * partly estimated, ** mostly estimated

      Whipple's index  Female        Male
      Youth            not measured  not measured

      """
    expect run_command("--text --bands 0,15,18,26", input: camp)
      == CommandResult { stdout: expected }
  })
}

test "a desk for the elderly loses nobody to a younger band" with scenarios {
  with_tool(() => {
    camp = tallies_of("""
      Elders: {year_by_year("f", 60, [50; 5])} f,65+,300
      Gate: f,0-17,500 f,18-59,400
      Elders: {year_by_year("m", 60, [50; 5])} m,65+,300
      Gate: m,0-17,500 m,18-59,400
      """)
    expected = """
      Age    Female   Male
      0–17      500    500
      18–59     400    400
      60+       550    550
      All     1,450  1,450

      * partly estimated, ** mostly estimated

      Whipple's index  Female        Male
      Elders           not measured  not measured
      Gate             not measured  not measured

      """
    expect run_command("--text --bands 0,18,60", input: camp) == CommandResult { stdout: expected }
  })
}

test "heaps inside a site's ages are smoothed, and rows of nobody don't widen those ages"
    with scenarios {
  with_tool(() => {
    camp = tallies_of("""
      Desk: f,0-23,0
      Desk: {year_by_year("f", 25, [70, 20, 20, 20, 20, 70, 20, 20, 20, 20, 70, 20, 20])}
      Desk: {year_by_year("m", 25, [70, 20, 20, 20, 20, 70, 20, 20, 20, 20, 70, 20, 0])}
      """)
    expected = """
      Age    Female  Male
      0–29     *170  *170
      30–34    *150  *130
      35+       *90    90
      All       410   390

      * partly estimated, ** mostly estimated

      Whipple's index  Female                    Male
      Desk             233 very rough, smoothed  233 very rough, smoothed

      """
    expect run_command("--text --bands 0,30,35", input: camp) == CommandResult { stdout: expected }
  })
}

test "a site's ages are its own for each sex, and run across any gap" with scenarios {
  with_tool(() => {
    camp = tallies_of("""
      Desk: f,25,70 f,26,25 f,27,15 f,28+,100
      Desk: m,25,70 m,26,25 m,27,15 m,28+,100
      Desk: f,0-17,200
      Gate: m,0-17,200
      """)
    expected = """
      Age   Female  Male
      0–24    *224   200
      25+     *186   210
      All      410   410

      * partly estimated, ** mostly estimated

      Whipple's index  Female                    Male
      Desk             318 very rough, smoothed  not measured
      Gate             not measured              not measured

      """
    expect run_command("--text --bands 0,25", input: camp) == CommandResult { stdout: expected }
  })
}
