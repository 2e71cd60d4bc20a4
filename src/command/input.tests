// Which tallies are read, and which are refused.
import server/scenarios { CommandResult, read_file, run_command, write_file }
import ../main { csv_of, refusal, south, tallies_of, with_tool }

const zaatari = "مخيم الزعتري"

test "a spreadsheet's exports of tallies and needs are read" with scenarios {
  with_tool(() => {
    input = "\u{feff}Count; Age ;Note;SEX;Site\r\n30;0–4;x;Female;\"Gate; B\"\r\n;;;;\r\n"
      + "90;5+;;F;\"gate;  b\"\r\n28;0-4;;m;\"Gate; B\"\r\n85;5+;;MALE;\"Gate; B\"\r\n"
    write_file("needs.tsv", "Per\tAmount\tNeed\tAge\tSex\n\t\t\t\t\n4\t1.\tCots, small\t0-4\tALL\n")
    expected = """
      Age  Female  Male
      0–4      30    28
      5+       90    85
      All     120   113

      * partly estimated, ** mostly estimated

      Whipple's index  Female        Male
      Gate; B          not measured  not measured

      Need         Amount  Basis
      Cots, small      15  counted

      """
    expect run_command("--text --bands 0 --needs needs.tsv", input)
      == CommandResult { stdout: expected }
  })
}

test "bad input is named, and exits with 1" with scenarios {
  with_tool(() => {
    expect run_command("west") == refusal(1, "west: no such file or folder")
    expect run_command("", input: tallies_of("A: x,1,1"))
      == refusal(1, "standard input: line 2: the sex has to be female, male, f or m")
    write_file("latin", [u8(0xe9)])
    expect run_command("north latin") == refusal(1, "latin: this isn't UTF-8 text")
  })
}

// Changes one byte of a valid input, or cuts the input off there.
test "damaged input is read or refused" (position: u16, new_byte: u8?) with scenarios {
  var input = copy south.bytes
  index = Int(position) % input.size
  if new_byte is some(byte) { input[index] = byte } else { input.truncate(index) }
  with_tool(() => {
    write_file("damaged", input)
    ran = run_command("north damaged")
    expect ran.exit_code == 0 or (ran.exit_code == 1 and ran.stdout.is_empty())
  })
}

test "ditto marks that would swallow a row are refused" with scenarios {
  with_tool(() => {
    input =
      "site,sex,age,count,note\nA,f,0-4,100,by Ali\nA,m,0-4,100,\"\nA,f,5+,500,\"\nA,m,5+,480,\n"
    problem =
      "a quoted cell spans lines and has three or more separators: a stray quote may be hiding rows"
    expect run_command("--csv --bands 0,5", input)
      == refusal(1, "standard input: line 3: {problem}")

    write_file(
      "needs.csv",
      "need,sex,age,amount,per,note\nGrain,all,0-4,0.3,1,\"\nGrain,all,5+,0.45,1,\"\n",
    )
    expect run_command("north --needs needs.csv") == refusal(1, "needs.csv: line 2: {problem}")
  })
}

test "a note can span lines, or have many commas" with scenarios {
  with_tool(() => {
    input =
      "site,sex,age,count,note\nA,f,0-4,100,\"Ali, Monday\nSara, Friday\"\nA,m,0-4,90,\"\"\"\"\n"
        + "A,f,5+,500,\"blocks 1, 2, 3, 4\"\nA,m,5+,480,\n"
    expected = csv_of(["0,4,100,90,counted,counted", "5,,500,480,counted,counted"])
    expect run_command("--csv --bands 0,5", input) == CommandResult { stdout: expected }
  })
}

test "a summary sheet is refused, and doesn't double the camp" with scenarios {
  with_tool(() => {
    write_file("sites.csv", tallies_of("North: f,0+,50 m,0+,50\nSouth: f,0+,20 m,0+,20"))
    write_file("summary.csv", tallies_of("Grand  TOTAL: f,0+,70 m,0+,70"))
    refused = refusal(
      1,
      "summary.csv: line 2: the site's name looks like a sum: remove those rows or rename the site",
    )
    expect run_command("--text --bands 0 sites.csv summary.csv") == refused
    expect run_command("sites.csv summary.csv -o out") == refused
    expect read_file("out") is none
  })
}

test "a site whose name only starts like a sum is counted" with scenarios {
  with_tool(() => {
    camp = tallies_of("""
      Total Care: f,0+,50 m,0+,50
      Allen Gate: f,0+,20 m,0+,20
      """)
    expected = """
      Age  Female  Male
      0+       70    70
      All      70    70

      * partly estimated, ** mostly estimated

      Whipple's index  Female        Male
      Allen Gate       not measured  not measured
      Total Care       not measured  not measured

      """
    expect run_command("--text --bands 0", input: camp) == CommandResult { stdout: expected }
  })
}

test "an Arabic name with direction marks is published without them" with scenarios {
  with_tool(() => {
    camp = tallies_of("""
      \u{202b}{zaatari}\u{202c}: f,0+,50
      {zaatari}\u{200f}: m,0+,40
      """)
    expected = """
      Age  Female  Male
      0+       50    40
      All      50    40

      * partly estimated, ** mostly estimated

      Whipple's index  Female        Male
      {zaatari}     not measured  not measured

      """
    expect run_command("--text --bands 0", input: camp) == CommandResult { stdout: expected }
    expect run_command("", input: camp).stdout.contains(">{zaatari}<")
  })
}

test "direction marks don't hide that a row was sent twice" with scenarios {
  with_tool(() => {
    camp = tallies_of("""
      {zaatari}: f,0+,50 m,0+,40
      \u{200e}{zaatari}\u{61c}: f,0+,50
      """)
    expect run_command("--text --bands 0", input: camp) == refusal(
      1,
      "standard input: line 4: age 0+ overlaps age 0+, which this site already has for this sex",
    )
  })
}

test "rows that are repeated under another spelling of their site are refused" with scenarios {
  with_tool(() => {
    (one, other) = each(
      ("Kilis", "KİLİS"),
      ("Adıyaman", "ADIYAMAN"),
      ("Μόρια", "ΜΟΡΙΑ"),
      ("Cox's Bazar", "Cox’s Bazar"),
      ("دوميز", "دومیز"),
    )
    camp = tallies_of("""
      {one}: f,0+,100 m,0+,100
      {other}: f,0+,100 m,0+,100
      """)
    expect run_command("--text --bands 0", input: camp) == refusal(
      1,
      "standard input: line 4: age 0+ overlaps age 0+, which this site already has for this sex",
    )
  })
}

test "a site is shown as it was first spelled, and other look-alikes stay apart" with scenarios {
  with_tool(() => {
    spellings = [
      ("Adıyaman", "ADIYAMAN"),
      ("Cox's Bazar", "Cox’s Bazar"),
      ("Mae La-2", "Mae La–2"),
      ("Μόρια", "ΜΟΡΙΑ"),
      ("كركوك دوميز", "کرکوک دومیز"),
      ("Reo", "Reo"),
      ("Réo", "Réo"),
    ]
    lines = spellings.flat_map(((first, second)) => ["{first}: f,0+,10", "{second}: m,0+,20"])
    camp = tallies_of(lines.join("\n"))
    expected = """
      Age  Female  Male
      0+       70   140
      All      70   140

      * partly estimated, ** mostly estimated

      Whipple's index  Female        Male
      Adıyaman         not measured  not measured
      Cox's Bazar      not measured  not measured
      Mae La-2         not measured  not measured
      Reo              not measured  not measured
      Réo              not measured  not measured
      Μόρια            not measured  not measured
      كركوك دوميز      not measured  not measured

      """
    expect run_command("--text --bands 0", input: camp) == CommandResult { stdout: expected }
  })
}
