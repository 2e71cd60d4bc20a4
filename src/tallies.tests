import random
import unicode
import ./helpers { band, random_camp, row }

const header = "site,sex,age,count\n"

fn sites_in(files: [Text]) -> List<Site> {
  var intake = Intake.new()
  for file in files { intake.add_csv(file) }
  intake.sites()
}

fn problem_in(rows: Str) -> BadLine? {
  _ = sites_in([header + rows]) catch bad_line { return bad_line }
  none
}

test "rows are gathered by site and sex, across files" {
  sites = sites_in([header + "South,f,0-4,3\nNorth,M,7,2\n", header + " SOUTH ,Female,5+,0\n"])
  expect sites.map(site => site.name) == ["North", "South"]
  expect sites[0].rows(:female).is_empty() and sites[0].rows(:male) == [row("7", 2)]
  expect sites[1].rows(:female) == [row("0-4", 3), row("5+", 0)]
}

test "a spreadsheet's export is read" {
  sites = sites_in(["\u{feff}Count; Age ;Note;SEX;Site\r\n12;5–11;x;m;\"Gate; B\"\r\n;;;;\r\n"])
  expect sites.size == 1 and sites[0].name == "Gate; B"
  expect sites[0].rows(:male) == [row("5-11", 12)]
}

test "a bad row is refused with its line" {
  expect problem_in("A,f,1,1\n ,f,2,1") == BadLine { line: 3, problem: :no_site }
  expect problem_in("\"A\nB\",f,2,1") == BadLine { line: 2, problem: :no_site }
  expect problem_in("A,x,2,1") == BadLine { line: 2, problem: :bad_sex }
  expect problem_in("A,f,999,1") == BadLine { line: 2, problem: :bad_age }
  expect problem_in("A,f,2") == BadLine { line: 2, problem: :bad_csv(:wrong_cell_count) }
}

test "a count is a whole number of people" {
  count = each("", "-1", "2.5", "1 000", "10000000001", "99999999999999999999999")
  expect problem_in("A,f,2,{count}") == BadLine { line: 2, problem: :bad_count }
}

test "the counts can't add up to more people than are alive" {
  expect problem_in("A,f,2,10000000000\nB,m,2,0") is none
  expect problem_in("A,f,2,10000000000\nB,m,2,1") == BadLine { line: 3, problem: :too_many_people }
}

test "every column is needed" {
  expect sites_in(["site,age,count\n"]) fails BadLine { line: 1, problem: :missing_column("sex") }
  expect sites_in([""]) fails BadLine { line: 1, problem: :missing_column("site") }
}

test "a site can't count an age twice for one sex" {
  expect problem_in("A,f,0-5,1\nA,m,5-10,1\nB,f,5-10,1\na,f,5-10,1")
    == BadLine { line: 5, problem: :overlap(band("5-10"), band("0-5")) }
}

test "a file that's given twice isn't counted twice" {
  file = header + "A,f,7,1\n"
  expect sites_in([file, file]) fails BadLine { line: 2, problem: :overlap(_, _) }
}

test "a column can't be given twice" {
  second = each("count", " Count")
  expect sites_in(["site,sex,age,count,{second}\nA,f,7,1,2\n"]) fails BadLine {
    line: 1,
    problem: :bad_csv(:duplicate_column),
  }
}

test "a row with only some of its cells filled in is refused, and not skipped" {
  expect problem_in(",,,7") == BadLine { line: 2, problem: :no_site }
  expect problem_in("A,,,") == BadLine { line: 2, problem: :bad_sex }
}

test "names that read differently are different sites" {
  sites =
    sites_in([header + "Gate 1,f,7,1\nGate1,f,7,1\nGate 10,f,7,1\nGâte 1,f,7,1\nGÂTE 1,m,7,1"])
  expect sites.map(site => site.name) == ["Gate 1", "Gate 10", "Gate1", "Gâte 1"]
}

test "a row isn't counted twice because its site's name has a difference that can't be seen" {
  twin = each("North  Road", "North\u{a0}Road", "North Road\u{200b}")
  expect problem_in("North Road,f,7,1\n{twin},f,7,1")
    == BadLine { line: 3, problem: :overlap(band("7"), band("7")) }
}

test "a name that can't be seen is no name" {
  expect problem_in("\u{200b},f,7,1") == BadLine { line: 2, problem: :no_site }
}

// A name in any case, with any run of spaces between its words and invisible characters anywhere.
fn random_spelling(edit rng: random.Rng, name: Str) -> Text {
  spaces = [" ", "\u{a0}", "\u{2009}", "\u{202f}", "\u{3000}"]
  invisible = ["\u{ad}", "\u{200b}", "\u{200c}", "\u{200d}", "\u{2060}", "\u{fe0f}", "\u{feff}"]
  padding = " ".repeat(rng.below(2))
  var spelled = ""
  for c in "{padding}{name}{padding}".chars {
    if rng.below(8) == 0 { spelled.add(invisible[rng.below(invisible.size)]) }
    if c == ' ' {
      for _ in 0..=rng.below(3) { spelled.add(spaces[rng.below(spaces.size)]) }
    } else {
      spelled.push_char(if rng.below(2) == 0 { unicode.upper_char(c) } else { c })
    }
  }

  spelled
}

test "names are one site just when they read the same" (seed: u32) {
  var rng = random.new(seed)
  names = ["Gate 1", "Gate1", "Gate 1 0", "Gate 10", "Gâte 1", "باب الشمال"]
  for one in names {
    for other in names {
      first = "{random_spelling(edit rng, one)},f,7,1\n"
      second = "{random_spelling(edit rng, other)},m,7,1\n"
      expect sites_in([header + first, header + second]).size == if one == other { 1 } else { 2 }
    }
  }
}

const sum_names: List<Text> = [
  "Total", "Totals", "Subtotal", "Grand total", "Sum", "All", "All sites",
]

test "a row is refused under any spelling of a name for a sum, but not under a longer name" (
  seed: u32,
) {
  var rng = random.new(seed)
  for name in sum_names {
    rest = "{["f", "m"][rng.below(2)]},0+,{rng.below(3)}"
    refused = problem_in("North,f,0+,1\n{random_spelling(edit rng, name)},{rest}")
    expect refused is some(bad)
      and bad.line == 3
      and bad.problem.message().contains("looks like a sum")

    for longer in ["{name} Care", "North {name}", "{name}en"] {
      expect problem_in("{random_spelling(edit rng, longer)},{rest}") is none
    }
  }
}

const direction_marks =
  "\u{61c}\u{200e}\u{200f}\u{202a}\u{202b}\u{202c}\u{202d}\u{202e}\u{2066}\u{2067}\u{2068}\u{2069}"

// A name with runs of direction marks anywhere in it.
fn randomly_marked(edit rng: random.Rng, name: Str) -> Text {
  marks = direction_marks.char_list()
  var marked = name.char_list()
  for _ in 0..=rng.below(4) {
    marked.insert(rng.below(marked.size + 1), marks[rng.below(marks.size)])
  }

  marked.map(c => "{c}").join("")
}

type Reading = accepted(List<Site>) | refused(BadLine)

// Reads a row that follows one from North. The site's column isn't the first.
fn reading_of(name: Str, other_cells: Str) -> Reading {
  file = "sex,age,count,site\nf,7,1,North\n{other_cells},\"{name}\""
  :accepted(sites_in([file]) catch bad_line { return :refused(bad_line) })
}

test "direction marks in a site's name never change what's read or refused" (seed: u32) {
  var rng = random.new(seed)
  accepted: List<Text> = ["North", " باب  الشمال ", "درمانگاه\u{200c}ها", "Ga\u{302}te", "South\n"]
  refused: List<Text> = [
    "",
    " ",
    "\u{a0}",
    "\u{200b}",
    "A\nB",
    "A\u{2028}B",
    "A\u{1b}B",
    "Grand total",
  ]
  for name in accepted + refused {
    marked = randomly_marked(edit rng, name)
    expect (reading_of(marked, "m,7,1") is :accepted(_)) == accepted.has(name)
    for other_cells in ["m,7,1", "f,7,1", "x,7,1", ",,"] {
      expect reading_of(marked, other_cells) == reading_of(name, other_cells)
    }
  }
}

test "only direction marks are dropped from a name" {
  for code in 0..0x3000 {
    c = Char.of(u32(code)) else panic("there are no surrogates this low")
    if c == '"' { continue }

    names = if reading_of("Y{c}Z", "m,7,1") is :accepted(sites) {
      sites.map(s => s.name)
    } else {
      []
    }

    if direction_marks.contains("{c}") {
      expect names == ["North", "YZ"]
    } else if c.is_unsafe_to_print() {
      expect names.is_empty()
    } else {
      expect names == ["North", "Y{c}Z"]
    }
  }
}

// One row's cells, spelled in any of the ways that are allowed.
fn random_cells(edit rng: random.Rng, site: Site, sex: Sex, written: Row) -> List<Text> {
  Band { first, last } = written.ages
  age = if last == 130 and rng.below(2) == 0 {
    "{first}+"
  } else if first == last and rng.below(2) == 0 {
    "{first}"
  } else {
    "{first}{["-", "–", " - "][rng.below(3)]}{last}"
  }

  name = [site.name, site.name.upper_ascii(), " {site.name}\u{a0}"][rng.below(3)]
  sex_word = ["{sex.name}", sex.name.upper_ascii(), "{sex.name.first_bytes(1)}"][rng.below(3)]
  [name, sex_word, age, "{written.people}", "a note"]
}

fn random_file(edit rng: random.Rng, lines: [List<Text>]) -> Text {
  separator = [",", ";", "\t", "|"][rng.below(4)]
  line_end = ["\n", "\r\n"][rng.below(2)]
  var order: List<Int> = [0, 1, 2, 3, 4]
  rng.shuffle(edit order)

  columns = ["Site", "sex", "AGE", " count", "note"]
  var file = order.map(at => columns[at]).join(separator)
  for cells in lines {
    if rng.below(20) == 0 { file.add(line_end + separator.repeat(4)) }
    file.add(line_end + order.map(at => cells[at]).join(separator))
  }

  file + line_end.repeat(rng.below(3))
}

test "any camp reads back, however its rows are spelled and dealt out among files" (seed: u32) {
  var rng = random.new(seed), lines = List<List<Text>>()
  camp = random_camp(seed).filter(site => Sex.all.any(sex => not site.rows(sex).is_empty()))
  for site in camp {
    for sex in Sex.all {
      for written in site.rows(sex) { lines.push(random_cells(edit rng, site, sex, written)) }
    }
  }

  rng.shuffle(edit lines)
  cut = rng.below(lines.size + 1)
  sites = sites_in([random_file(edit rng, lines[..cut]), random_file(edit rng, lines[cut..])])
  expect sites.map(site => site.name.lower_ascii()) == camp.map(site => site.name.lower_ascii())
  for at, site in sites {
    for sex in Sex.all {
      expect site.rows(sex).sorted_by(r => r.ages.first)
        == camp[at].rows(sex).sorted_by(r => r.ages.first)
    }
  }
}
