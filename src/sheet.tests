import random
import ./helpers
import ./needs
import ./tallies

type Kind = of_tallies | of_needs

// A file's cells, header first, and how they're written.
type Sheet { kind: Kind, lines: List<List<Text>>, separator: Text, line_end: Text }

// A valid file, with two columns of notes somewhere among the others.
fn random_sheet(edit rng: random.Rng, kind: Kind) -> Sheet {
  header = if kind is :of_tallies { "site sex age count" } else { "need sex age amount per" }
  var lines: List<List<Text>> = ["{header} note source".words().map(name => "{name}")]
  for age in 0..=rng.below(6) {
    per: List<Text> = if kind is :of_needs { ["1"] } else { [] }
    lines.push(["A", "f", "{age}", "7"] + per + ["", "Ali"])
  }

  var order = List.filled_by(lines[0].size, at => at)
  rng.shuffle(edit order)
  Sheet {
    kind,
    lines: lines.map(cells => order.map(at => cells[at])),
    separator: [",", ";", "\t", "|"][rng.below(4)],
    line_end: ["\n", "\r\n"][rng.below(2)],
  }
}

type Outcome = rows(Int) | stray_quote(line: Int) | other_refusal

fn refusal(line: Int, message: Str) -> Outcome {
  if message.contains("stray quote may be hiding rows") {
    :stray_quote(line)
  } else {
    :other_refusal
  }
}

fn Sheet.read(self, blank_lines: Size = 0) -> Outcome {
  text =
    @line_end.repeat(blank_lines) + @lines.map(cells => cells.join(@separator) + @line_end).join("")
  if @kind is :of_needs {
    found = needs.read_csv(text) catch e { return refusal(e.line, e.problem.message()) }
    return :rows(found.sum(need => need.rations.size))
  }

  var intake = tallies.Intake.new()
  intake.add_csv(text) catch e { return refusal(e.line, e.problem.message()) }
  :rows(intake.sites().sum(site => site.rows(:female).size))
}

test "wherever stray quotes are, every row is read or the file is refused" (seed: u32, kind: Kind) {
  var rng = random.new(seed)
  for _ in 0..20 {
    var written = random_sheet(edit rng, kind)
    width = written.lines[0].size
    usual_column = rng.below(width)
    for _ in 0..=rng.below(4) {
      column = if rng.below(4) > 0 { usual_column } else { rng.below(width) }
      edit text = written.lines[rng.below(written.lines.size)][column]
      text = ["\"", "\"{text}", "{text}\""][rng.below(3)]
    }

    if written.read() is :rows(count) { expect count == written.lines.size - 1 }
  }
}

test "two ditto marks with three separators between them are refused at the first one's row" (
  seed: u32,
  kind: Kind,
) {
  var rng = random.new(seed), written = random_sheet(edit rng, kind)
  width = written.lines[0].size
  first = rng.below(written.lines.size - 1)
  second = first + 1 + rng.below(written.lines.size - first - 1)
  (opening, closing) = (rng.below(width), rng.below(width))
  if (second - first) * (width - 1) + closing - opening < 3 { return }

  written.lines[first][opening] = "\""
  written.lines[second][closing] = "\""
  blank_lines = rng.below(3)
  expect written.read(blank_lines) == :stray_quote(blank_lines + first + 1)
}

test "a quoted note is refused just if it spans lines and has three separators" (
  seed: u32,
  kind: Kind,
) {
  var rng = random.new(seed), written = random_sheet(edit rng, kind)
  column = written.lines[0].find("note") else panic("it has notes")
  at = rng.below(written.lines.size)
  for separators in 0..=4 {
    for line_break in ["", "\n", "\r\n", "\r"] {
      var parts: List<Text> = [line_break, "Ali", "\"\"", "Sara"]
      parts.grow_by(separators, written.separator)
      rng.shuffle(edit parts)
      written.lines[at][column] = "\"{parts.join("")}\""
      is_suspect = separators >= 3 and not line_break.is_empty()
      expect written.read()
        == if is_suspect { :stray_quote(at + 1) } else { :rows(written.lines.size - 1) }
    }
  }
}

test "stray quotes around a whole file are reported, though they hide its separator" {
  text = "\"site;sex;age;count\nA;f;0+;7\"\n".replace(";", each(",", ";", "\t", "|"))
  var intake = tallies.Intake.new()
  expect intake.add_csv(text) fails tallies.BadLine { line: 1, problem: :stray_quote }
}

// Each of these is one character in a name.
const groups: List<Text> = [
  "iıIİ",
  "'\u{2018}\u{2019}",
  "-\u{2010}\u{2011}\u{2012}\u{2013}\u{2014}",
  "\u{64a}\u{6cc}",
  "\u{643}\u{6a9}",
  "αάὰᾶΑΆ",
  "εέὲΕΈ",
  "ηήὴῆΗΉ",
  "ιίϊΐὶῖῒῗΙΊΪ",
  "οόὸΟΌ",
  "υύϋΰὺῦῢῧΥΎΫ",
  "ωώὼῶΩΏ",
  "ϒϓϔ",
]

test "two characters are one in a name just if they're in a group, or differ only in case" {
  var expected_by_key = Map<Text, Text>(), key_by_expected = Map<Text, Text>()
  others = List
    .filled_by(0x2400, code => Char.of(u32(code)) else panic("it's below the surrogates"))
    .filter(c => c is not '\u{1f00}'..='\u{1fff}')  // The next test has the rest of ancient Greek.
    .filter(c => unicode.words("{c}").size == 1 and not unicode.is_default_ignorable(c))
  for c in others + groups.join("").char_list() {
    group = groups.first_where(
      members => members.chars.any(m => unicode.name_key("{m}") == unicode.name_key("{c}"))
    )
    expected = if group is some(members) { members } else { unicode.name_key("x{c}x") }
    key = key_of("x{c}x")
    expect expected_by_key.get_or_insert(key, expected) == expected
    expect key_by_expected.get_or_insert(expected, key) == key
  }
}

test "a letter is the same in either case, and whether or not its accents are typed apart" {
  for code in 0..0x2400 {
    name = "x{Char.of(u32(code)) else panic("it's below the surrogates")}x"
    turkish_capitals = unicode.upper(name.replace("i", "İ"))
    for other in [unicode.upper(name), unicode.lower(name), unicode.nfd(name), turkish_capitals] {
      expect key_of(other) == key_of(name)
    }
  }

  expect key_of("Ἄργος") == key_of("Ἀργος") and key_of("Ἀργος") != key_of("Αργος")
}

// Swaps each character that's in a group for any of that group.
fn respelled(edit rng: random.Rng, name: Str) -> Text {
  var spelled = ""
  for c in name.chars {
    choices = (groups.first_where(members => members.contains("{c}")) else "{c}").char_list()
    spelled.push_char(choices[rng.below(choices.size)])
  }

  if rng.below(2) == 0 { unicode.nfd(spelled) } else { spelled }
}

test "sites, sums and needs are matched in any spelling, and shown in their first" (seed: u32) {
  var rng = random.new(seed)
  names = [
    "Kilis", "Kílis", "Kiliş", "Cox's-2", "Coxs-2", "Cox's 2", "Μόρια", "Ψαΐρα", "كيس", "Reo",
    "Réo", "Йод", "Иод",
  ]
  for one in names {
    for other in names {
      (first, second) = (respelled(edit rng, one), respelled(edit rng, other))
      shown: List<Text> = if one == other { [first] } else { [first, second] }

      var intake = tallies.Intake.new()
      intake.add_csv("site,sex,age,count\n{first},f,7,1\n{second},m,7,1\n")
      expect intake.sites().map(site => site.name).sorted() == shown.sorted()
      expect helpers.needs_in(["{first},f,7,1,1", "{second},m,7,1,1"]).map(need => need.name)
        == shown
    }
  }

  var intake = tallies.Intake.new()
  expect intake.add_csv(
    "site,sex,age,count\n{respelled(edit rng, "All sites")},f,7,1\n"
  ) fails tallies.BadLine { line: 2, problem: :sum_as_site }
}
