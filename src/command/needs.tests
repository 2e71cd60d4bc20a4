// What --needs works out, and what it refuses.
import server/scenarios { CommandResult, read_file, run_command, write_file }
import ../main { needs_header, refusal, tallies_of, with_tool }

const chart_with_needs: Str = embed "chart-with-needs.svg"

// Runs the tool with --text on these tallies and these rows of needs.
fn plan(options: Str, camp: Str, needed: [Text]) -> CommandResult {
  write_file("camp.csv", camp)
  write_file("needs.csv", "{needs_header}{needed.join("\n")}\n")
  run_command("camp.csv --needs needs.csv --text {options}".trim())
}

test "needs are worked out from the published bands" with scenarios {
  with_tool(() => {
    camp = tallies_of("""
      North: f,0-4,410 f,5,70 f,6-11,400 f,12-17,300 f,18-59,1100 f,60+,70
      North: m,0-4,390 m,5,80 m,6-11,401 m,12-17,320 m,18-59,900 m,60+,59
      """)
    needed: List<Text> = [
      "Classrooms,all,6-11,1,40",
      "Grain kg,all,0-4,0.3,1",
      "Hygiene kits,female,12-59,1.1,1",
      "grain  KG,All,5+,0.45,1",
    ]
    expected = """
      Age    Female   Male
      0–4       410    390
      5          70     80
      6–11      400    401
      12–17     300    320
      18–59   1,100    900
      60+        70     59
      All     2,350  2,150

      * partly estimated, ** mostly estimated

      Whipple's index  Female        Male
      North            not measured  not measured

      Need          Amount  Basis
      Classrooms        21  counted
      Grain kg       1,905  counted
      Hygiene kits   1,540  counted

      """
    expect plan("--bands 0,18,60", camp, needed) == CommandResult { stdout: expected }
  })
}

test "a need's ages are added to the bands, and kept when small bands are merged" with scenarios {
  with_tool(() => {
    camp = tallies_of("""
      North: f,0-4,30 f,5,3 f,6-9,20 f,10-11,9 f,12-14,12 f,15-19,15
      North: m,0-4,28 m,5,6 m,6-9,22 m,10-11,4 m,12-14,13 m,15-19,16
      """)
    expected = """
      Age    Female  Male
      0–5        33    34
      6–11       29    26
      12–14      12    13
      15+        15    16
      All        89    89

      * partly estimated, ** mostly estimated

      Whipple's index  Female        Male
      North            not measured  not measured

      Need           Amount  Basis
      School places      55  counted

      """
    expect plan("", camp, ["School places,all,6-11,1,1"]) == CommandResult { stdout: expected }
  })
}

test "a need is estimated only where a broad row reaches across a change in its rate"
    with scenarios {
  with_tool(() => {
    camp = tallies_of("""
      North: f,0-5,60 f,6-11,50 f,12-19,70 f,20+,650
      North: m,0-19,200 m,20+,700
      """)
    needed: List<Text> = [
      "Water liters,all,0-5,15,1",
      "Water liters,all,6+,15,1",
      "School places,all,6-11,1,1",
      "Girls' places,f,6-11,1,1",
      "Total,all,0+,1,1",
    ]
    expected = """
      Age    Female  Male
      0–5        60  **60
      6–11       50  **60
      12–19      70  **80
      20+       650   700
      All       830   900

      * partly estimated, ** mostly estimated

      Whipple's index  Female        Male
      North            not measured  not measured

      Need           Amount  Basis
      Water liters   25,950  counted
      School places     110  estimated
      Girls' places      50  counted
      Total           1,730  counted

      """
    expect plan("--bands 0,20", camp, needed) == CommandResult { stdout: expected }
  })
}

test "a need is estimated where guessed ages reach across a change in its rate" with scenarios {
  with_tool(() => {
    camp = tallies_of("""
      North: f,0-57,900 f,58,10 f,59,10 f,60,60 f,61,10 f,62,10 f,63+,40
      North: m,0-57,800 m,58,10 m,59,10 m,60,10 m,61,10 m,62,10 m,63+,30
      """)
    needed: List<Text> = [
      "Blankets,all,60+,2,1",
      "Men's canes,m,60+,1,10",
      "Clinic visits,all,58+,1,1",
    ]
    expected = """
      Age    Female  Male
      0–57      900   800
      58–59     *40    20
      60+      *100    60
      All     1,040   880

      * partly estimated, ** mostly estimated

      Whipple's index  Female                    Male
      North            300 very rough, smoothed  100 highly accurate

      Need           Amount  Basis
      Blankets          320  estimated
      Men's canes         6  counted
      Clinic visits     220  counted

      """
    expect plan("--bands 0", camp, needed) == CommandResult { stdout: expected }
  })
}

test "a need is a range if ages with different rates were merged" with scenarios {
  with_tool(() => {
    camp = tallies_of("""
      North: f,0-5,40 f,6-11,30 f,12-17,20 f,18-59,90 f,60+,8
      North: m,0-5,42 m,6-11,33 m,12-17,4 m,18-59,80 m,60+,7
      """)
    needed: List<Text> = [
      "Primary places,all,6-11,1,1",
      "Secondary places,all,12-17,1,1",
      "Energy kcal,all,0-11,1500,1",
      "Energy kcal,all,12-17,2400,1",
      "Energy kcal,all,18+,2100,1",
      "Wells,all,0-17,1,500",
      "Wells,all,18+,1.2,500",
    ]
    expected = """
      Age    Female  Male
      0–5        40    42
      6–11       30    33
      12–59     110    84
      60+         8     7
      All       188   166

      * partly estimated, ** mostly estimated

      Whipple's index  Female        Male
      North            not measured  not measured

      Need                       Amount  Basis
      Primary places                 63  counted
      Secondary places            0–194  counted
      Energy kcal       656,400–714,600  counted
      Wells                           1  counted

      A range means that ages were merged for privacy.

      """
    expect plan("--bands 0,60", camp, needed) == CommandResult { stdout: expected }
  })
}

test "the largest and smallest amounts are exact" with scenarios {
  with_tool(() => {
    camp = tallies_of("""
      North: f,0+,9999999994
      North: m,0+,5
      """)
    needed: List<Text> = [
      "Most,all,0+,99999.999,1", "Least,all,0+,0.001,1000000", "Nothing,m,0+,0,1",
    ]
    expected = """
      Age         Female  Male
      0+   9,999,999,994     5
      All  9,999,999,994     5

      * partly estimated, ** mostly estimated

      Whipple's index  Female        Male
      North            not measured  not measured

      Need                  Amount  Basis
      Most     999,999,989,900,001  counted
      Least                     10  counted
      Nothing                    0  counted

      """
    expect plan("--bands 0", camp, needed) == CommandResult { stdout: expected }
  })
}

test "a chart with a short and a long name of a need is drawn exactly so" with scenarios {
  with_tool(() => {
    long_name = "Water for drinking cooking and washing in liters a day"
    write_file("needs.csv", "{needs_header}Cots & mats,all,0-9,1,4\n{long_name},all,0+,15,1\n")
    camp = tallies_of("A: f,0-9,100 f,10+,400 m,0-9,50 m,10+,240")
    expect run_command("--bands 0 --needs needs.csv", input: camp)
      == CommandResult { stdout: chart_with_needs }
  })
}

test "a withheld chart gives no needs" with scenarios {
  with_tool(() => {
    expect plan("", tallies_of("North: f,0+,50 m,0+,4"), ["Water,f,0+,15,1"])
      == refusal(3, "the chart is withheld: even with all ages merged, a count is below 5")
  })
}

test "a bad row of needs is named, and exits with 1" with scenarios {
  with_tool(() => {
    camp = tallies_of("North: f,0+,50 m,0+,50")
    expect plan("", camp, ["School places,all,6-11,1,1", "school places,f,11-17,1,1"]) == refusal(
      1,
      "needs.csv: line 3: age 11–17 overlaps age 6–11, which this need already has for the same sex",
    )
    expect plan("", camp, ["Teachers,all,3-5,1,20", "Teachers,all,6-11,1,40"])
      == refusal(1, "needs.csv: line 3: per has to be 20, as it is in this need's earlier rows")
  })
}

test "a file of needs with a stray quote or a missing column is refused" with scenarios {
  with_tool(() => {
    write_file(
      "needs.csv",
      "need,sex,age,amount,per,note\nGrain,all,0-4,0.3,1,\"\nGrain,all,5+,0.45,1,\"\n",
    )
    expect run_command("--needs needs.csv", input: tallies_of("A: f,0+,50 m,0+,4")) == refusal(
      1,
      "needs.csv: line 2: a quoted cell spans lines and has three or more separators: a stray quote may be hiding rows",
    )

    write_file("needs.csv", "need,sex,age,amount\nGrain,all,0+,0.45\n")
    expect run_command("--needs needs.csv", input: tallies_of("A: f,0+,50 m,0+,40"))
      == refusal(1, "needs.csv: line 1: there's no column called per")
  })
}

test "needs that can't be read, or have no rows, exit with 1 and save nothing" with scenarios {
  with_tool(() => {
    write_file("latin", [u8(0xe9)])
    write_file("empty", needs_header)
    options = each("", " -o out", " -k 99")
    expect run_command("north --needs west{options}") == refusal(1, "west: no such file or folder")
    expect run_command("north --needs latin{options}") == refusal(1, "latin: this isn't UTF-8 text")
    expect run_command("north --needs empty{options}")
      == refusal(1, "empty: line 1: there are no needs after the header")
    expect run_command("north --needs south{options}")
      == refusal(1, "south: line 1: there's no column called need")
    expect read_file("out") is none
  })
}
