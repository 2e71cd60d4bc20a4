import random
import ./helpers { Layout, band, random_camp, random_layout, row }
import ./sheet { BadLine }

pub const header = "site,sex,age,count\n"

pub fn sites_in(files: [Text]) -> List<Site> {
  var intake = Intake.new()
  for file in files { intake.add_csv(file) }
  intake.sites()
}

fn problem_in_files(files: [Text]) -> BadLine? {
  _ = sites_in(files) catch bad_line { return bad_line }
  none
}

pub fn problem_in(rows: Str) -> BadLine? { problem_in_files([header + rows]) }

pub fn bad_row(line: Int, problem: Problem) -> BadLine {
  BadLine { line, problem: :bad_row(problem.message()) }
}

test "rows are gathered by site and sex, across files" {
  sites = sites_in([header + "South,f,0-4,3\nNorth,M,7,2\n", header + " SOUTH ,Female,5+,0\n"])
  expect sites.map(site => site.name) == ["North", "South"]
  expect sites[0].rows(:female).is_empty() and sites[0].rows(:male) == [row("7", 2)]
  expect sites[1].rows(:female) == [row("0-4", 3), row("5+", 0)]
}

test "a spreadsheet's export is read" {
  sites = sites_in(["\u{feff}Count; Age ;Note;SEX;Site\r\n12;5–11;x;m;\"Gate; B\"\r\n;;;;\r\n"])
  expect sites.size == 1 and sites[0].name == "Gate; B"
  expect sites[0].rows(:male) == [row("5-11", 12)]
}

test "a bad row is refused with its line" {
  expect problem_in("A,f,1,1\n ,f,2,1") == bad_row(3, :no_site)
  expect problem_in("\"A\nB\",f,2,1") == bad_row(2, :no_site)
  expect problem_in("A,x,2,1") == bad_row(2, :bad_sex)
  expect problem_in("A,f,999,1") == bad_row(2, :bad_age)
  expect problem_in("A,f,2") == BadLine { line: 2, problem: :bad_csv(:wrong_cell_count) }
}

test "a count is a whole number of people" {
  count = each("", "-1", "2.5", "1 000", "10000000001", "99999999999999999999999")
  expect problem_in("A,f,2,{count}") == bad_row(2, :bad_count)
}

test "the counts can't add up to more people than are alive" {
  expect problem_in("A,f,2,10000000000\nB,m,2,0") is none
  expect problem_in("A,f,2,10000000000\nB,m,2,1") == bad_row(3, :too_many_people)
}

test "every column is needed" {
  expect sites_in(["site,age,count\n"]) fails BadLine { line: 1, problem: :missing_column("sex") }
  expect sites_in([""]) fails BadLine { line: 1, problem: :missing_column("site") }
}

test "a site can't count an age twice for one sex" {
  expect problem_in("A,f,0-5,1\nA,m,5-10,1\nB,f,5-10,1\na,f,5-10,1")
    == bad_row(5, :overlap(band("5-10"), band("0-5")))
}

test "a file that's given twice isn't counted twice" {
  file = header + "A,f,7,1\n"
  expect problem_in_files([file, file]) == bad_row(2, :overlap(band("7"), band("7")))
}

test "a column can't be given twice" {
  second = each("count", " Count")
  expect sites_in(["site,sex,age,count,{second}\nA,f,7,1,2\n"]) fails BadLine {
    line: 1,
    problem: :bad_csv(:duplicate_column),
  }
}

test "a row with only some of its cells filled in is refused, and not skipped" {
  expect problem_in(",,,7") == bad_row(2, :no_site)
  expect problem_in("A,,,") == bad_row(2, :bad_sex)
}

// One row's cells, spelled in any of the ways that are allowed.
fn random_cells(edit rng: random.Rng, site: Site, sex: Sex, written: Row) -> List<Text> {
  Band { first, last } = written.ages
  age = if last == 130 and rng.below(2) == 0 {
    "{first}+"
  } else if first == last and rng.below(2) == 0 {
    "{first}"
  } else {
    "{first}{["-", "–", " - "][rng.below(3)]}{last}"
  }

  name = [site.name, site.name.upper_ascii(), " {site.name}\u{a0}"][rng.below(3)]
  sex_word = ["{sex.name}", sex.name.upper_ascii(), "{sex.name.first_bytes(1)}"][rng.below(3)]
  [name, sex_word, age, "{written.people}", "a note"]
}

fn random_file(edit rng: random.Rng, lines: [List<Text>]) -> Text {
  columns: List<Text> = ["Site", "sex", "AGE", " count", "note"]
  layout = random_layout(edit rng, columns.size)
  Layout { separator, line_end, .. } = layout

  var file = layout.reordered(columns).join(separator)
  for cells in lines {
    if rng.below(20) == 0 { file.add(line_end + separator.repeat(4)) }
    file.add(line_end + layout.reordered(cells).join(separator))
  }

  file + line_end.repeat(rng.below(3))
}

test "any camp reads back, however its rows are spelled and dealt out among files" (seed: u32) {
  var rng = random.new(seed), lines = List<List<Text>>()
  camp = random_camp(seed).filter(site => Sex.all.any(sex => not site.rows(sex).is_empty()))
  for site in camp {
    for sex in Sex.all {
      for written in site.rows(sex) { lines.push(random_cells(edit rng, site, sex, written)) }
    }
  }

  rng.shuffle(edit lines)
  cut = rng.below(lines.size + 1)
  sites = sites_in([random_file(edit rng, lines[..cut]), random_file(edit rng, lines[cut..])])
  expect sites.map(site => site.name.lower_ascii()) == camp.map(site => site.name.lower_ascii())
  for at, site in sites {
    for sex in Sex.all {
      expect site.rows(sex).sorted_by(r => r.ages.first)
        == camp[at].rows(sex).sorted_by(r => r.ages.first)
    }
  }
}
