import random
import ./helpers { band, needs_in }
import ./sheet { BadLine }
import ./tallies { Site, bad_row, header, problem_in, sites_in }

test "names that read differently are different sites" {
  sites =
    sites_in([header + "Gate 1,f,7,1\nGate1,f,7,1\nGate 10,f,7,1\nGâte 1,f,7,1\nGÂTE 1,m,7,1"])
  expect sites.map(site => site.name) == ["Gate 1", "Gate 10", "Gate1", "Gâte 1"]
}

test "a row isn't counted twice because its site's name has a difference that can't be seen" {
  twin = each("North  Road", "North\u{a0}Road", "North Road\u{200b}")
  expect problem_in("North Road,f,7,1\n{twin},f,7,1") == bad_row(3, :overlap(band("7"), band("7")))
}

test "a name that can't be seen is no name" {
  expect problem_in("\u{200b},f,7,1") == bad_row(2, :no_site)
}

// A name in any case, with any run of spaces between its words and invisible characters anywhere.
fn random_spelling(edit rng: random.Rng, name: Str) -> Text {
  spaces = [" ", "\u{a0}", "\u{2009}", "\u{202f}", "\u{3000}"]
  invisible = ["\u{ad}", "\u{200b}", "\u{200c}", "\u{200d}", "\u{2060}", "\u{fe0f}", "\u{feff}"]
  padding = " ".repeat(rng.below(2))
  var spelled = ""
  for c in "{padding}{name}{padding}".chars {
    if rng.below(8) == 0 { spelled.add(invisible[rng.below(invisible.size)]) }
    if c == ' ' {
      for _ in 0..=rng.below(3) { spelled.add(spaces[rng.below(spaces.size)]) }
    } else {
      spelled.push_char(if rng.below(2) == 0 { unicode.upper_char(c) } else { c })
    }
  }

  spelled
}

test "names are one site just when they read the same" (seed: u32) {
  var rng = random.new(seed)
  names = ["Gate 1", "Gate1", "Gate 1 0", "Gate 10", "Gâte 1", "باب الشمال"]
  for one in names {
    for other in names {
      first = "{random_spelling(edit rng, one)},f,7,1\n"
      second = "{random_spelling(edit rng, other)},m,7,1\n"
      expect sites_in([header + first, header + second]).size == if one == other { 1 } else { 2 }
    }
  }
}

const sum_names: List<Text> = [
  "Total", "Totals", "Subtotal", "Grand total", "Sum", "All", "All sites",
]

test "a row is refused under any spelling of a name for a sum, but not under a longer name" (
  seed: u32,
) {
  var rng = random.new(seed)
  for name in sum_names {
    rest = "{["f", "m"][rng.below(2)]},0+,{rng.below(3)}"
    refused = problem_in("North,f,0+,1\n{random_spelling(edit rng, name)},{rest}")
    expect refused is some(bad)
      and bad.line == 3
      and bad.problem.message().contains("looks like a sum")

    for longer in ["{name} Care", "North {name}", "{name}en"] {
      expect problem_in("{random_spelling(edit rng, longer)},{rest}") is none
    }
  }
}

// Each of these is one character in a name.
const groups: List<Text> = [
  "iıIİ",
  "'\u{2018}\u{2019}",
  "-\u{2010}\u{2011}\u{2012}\u{2013}\u{2014}",
  "\u{64a}\u{6cc}",
  "\u{643}\u{6a9}",
  "αάὰᾶΑΆ",
  "εέὲΕΈ",
  "ηήὴῆΗΉ",
  "ιίϊΐὶῖῒῗΙΊΪ",
  "οόὸΟΌ",
  "υύϋΰὺῦῢῧΥΎΫ",
  "ωώὼῶΩΏ",
  "ϒϓϔ",
]

test "two characters are one in a name just if they're in a group, or differ only in case" {
  var expected_by_key = Map<Text, Text>(), key_by_expected = Map<Text, Text>()
  others = List
    .filled_by(0x2400, code => Char.of(u32(code)) else panic("it's below the surrogates"))
    .filter(c => c is not '\u{1f00}'..='\u{1fff}')  // The next test has the rest of ancient Greek.
    .filter(c => unicode.words("{c}").size == 1 and not unicode.is_default_ignorable(c))
  for c in others + groups.join("").char_list() {
    group = groups.first_where(
      members => members.chars.any(m => unicode.name_key("{m}") == unicode.name_key("{c}"))
    )
    expected = if group is some(members) { members } else { unicode.name_key("x{c}x") }
    key = key_of("x{c}x")
    expect expected_by_key.get_or_insert(key, expected) == expected
    expect key_by_expected.get_or_insert(expected, key) == key
  }
}

test "a letter is the same in either case, and whether or not its accents are typed apart" {
  for code in 0..0x2400 {
    name = "x{Char.of(u32(code)) else panic("it's below the surrogates")}x"
    turkish_capitals = unicode.upper(name.replace("i", "İ"))
    for other in [unicode.upper(name), unicode.lower(name), unicode.nfd(name), turkish_capitals] {
      expect key_of(other) == key_of(name)
    }
  }

  expect key_of("Ἄργος") == key_of("Ἀργος") and key_of("Ἀργος") != key_of("Αργος")
}

// Swaps each character that's in a group for any of that group.
fn respelled(edit rng: random.Rng, name: Str) -> Text {
  var spelled = ""
  for c in name.chars {
    choices = (groups.first_where(members => members.contains("{c}")) else "{c}").char_list()
    spelled.push_char(choices[rng.below(choices.size)])
  }

  if rng.below(2) == 0 { unicode.nfd(spelled) } else { spelled }
}

test "sites, sums and needs are matched in any spelling, and shown in their first" (seed: u32) {
  var rng = random.new(seed)
  names = [
    "Kilis", "Kílis", "Kiliş", "Cox's-2", "Coxs-2", "Cox's 2", "Μόρια", "Ψαΐρα", "كيس", "Reo",
    "Réo", "Йод", "Иод",
  ]
  for one in names {
    for other in names {
      (first, second) = (respelled(edit rng, one), respelled(edit rng, other))
      shown: List<Text> = if one == other { [first] } else { [first, second] }

      sites = sites_in([header + "{first},f,7,1\n{second},m,7,1\n"])
      expect sites.map(site => site.name).sorted() == shown.sorted()
      expect needs_in(["{first},f,7,1,1", "{second},m,7,1,1"]).map(need => need.name) == shown
    }
  }

  expect problem_in("{respelled(edit rng, "All sites")},f,7,1\n") == bad_row(2, :sum_as_site)
}

const direction_marks =
  "\u{61c}\u{200e}\u{200f}\u{202a}\u{202b}\u{202c}\u{202d}\u{202e}\u{2066}\u{2067}\u{2068}\u{2069}"

// A name with runs of direction marks anywhere in it.
fn randomly_marked(edit rng: random.Rng, name: Str) -> Text {
  marks = direction_marks.char_list()
  var marked = name.char_list()
  for _ in 0..=rng.below(4) {
    marked.insert(rng.below(marked.size + 1), marks[rng.below(marks.size)])
  }

  marked.map(c => "{c}").join("")
}

type Reading = accepted(List<Site>) | refused(BadLine)

// Reads a row that follows one from North. The site's column isn't the first.
fn reading_of(name: Str, other_cells: Str) -> Reading {
  file = "sex,age,count,site\nf,7,1,North\n{other_cells},\"{name}\""
  :accepted(sites_in([file]) catch bad_line { return :refused(bad_line) })
}

test "direction marks in a site's name never change what's read or refused" (seed: u32) {
  var rng = random.new(seed)
  accepted: List<Text> = ["North", " باب  الشمال ", "درمانگاه\u{200c}ها", "Ga\u{302}te", "South\n"]
  refused: List<Text> = [
    "",
    " ",
    "\u{a0}",
    "\u{200b}",
    "A\nB",
    "A\u{2028}B",
    "A\u{1b}B",
    "Grand total",
  ]
  for name in accepted + refused {
    marked = randomly_marked(edit rng, name)
    expect (reading_of(marked, "m,7,1") is :accepted(_)) == accepted.has(name)
    for other_cells in ["m,7,1", "f,7,1", "x,7,1", ",,"] {
      expect reading_of(marked, other_cells) == reading_of(name, other_cells)
    }
  }
}

test "only direction marks are dropped from a name" {
  for code in 0..0x3000 {
    c = Char.of(u32(code)) else panic("there are no surrogates this low")
    if c == '"' { continue }

    names = if reading_of("Y{c}Z", "m,7,1") is :accepted(sites) {
      sites.map(s => s.name)
    } else {
      []
    }

    if direction_marks.contains("{c}") {
      expect names == ["North", "YZ"]
    } else if c.is_unsafe_to_print() {
      expect names.is_empty()
    } else {
      expect names == ["North", "Y{c}Z"]
    }
  }
}
