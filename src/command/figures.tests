// What --csv prints.
import server/scenarios { CommandResult, run_command, write_file }
import ../main { csv_of, large_camp, large_camp_figures, needs_header, tallies_of, with_tool }

test "--csv prints each band's ages in two columns, and its figures in plain digits"
    with scenarios {
  with_tool(() => {
    expect run_command("--csv --bands 0,1,5,18,60", input: large_camp)
      == CommandResult { stdout: large_camp_figures }
  })
}

test "--csv gives the marks in words, and no title" with scenarios {
  with_tool(() => {
    camp = tallies_of("""
      North: f,0-4,40 f,5-9,30 f,10+,90 m,0-4,44 m,5-9,31 m,10+,80
      River: f,0-9,70 m,0-9,20
      """)
    expected = csv_of([
      "0,4,75,54,partly estimated,partly estimated",
      "5,9,65,41,mostly estimated,partly estimated",
      "10,,90,80,counted,counted",
    ])
    expect run_command("--csv --bands 0,5,10 --title May", input: camp)
      == CommandResult { stdout: expected }
  })
}

test "--csv takes the place of --text, and its bands are merged up to the threshold"
    with scenarios {
  with_tool(() => {
    camp = tallies_of("""
      North: f,0-4,12 f,5-9,9 f,10-14,6 f,15-19,11 f,20-24,3
      North: m,0-4,14 m,5-9,20 m,10-14,8 m,15-19,10 m,20-24,2
      """)
    expected = csv_of([
      "0,4,12,14,counted,counted",
      "5,14,15,28,counted,counted",
      "15,,14,12,counted,counted",
    ])
    expect run_command("--csv -k 10 --text", input: camp) == CommandResult { stdout: expected }
  })
}

test "needs cut the CSV's bands, and aren't listed in it" with scenarios {
  with_tool(() => {
    camp = tallies_of("""
      North: f,0-5,60 f,6-11,50 f,12-17,40 f,18+,150
      North: m,0-5,66 m,6-11,45 m,12-17,42 m,18+,120
      """)
    write_file("needs.csv", "{needs_header}Classrooms,all,6-11,1,40\n")
    expected = csv_of([
      "0,5,60,66,counted,counted",
      "6,11,50,45,counted,counted",
      "12,17,40,42,counted,counted",
      "18,,150,120,counted,counted",
    ])
    expect run_command("--csv --bands 0,18 --needs needs.csv", input: camp)
      == CommandResult { stdout: expected }
  })
}
