// The intake sites' tallies, and how they're read from CSV.
part proofs/tallies

import csv
import ./ages { Band }
import ./names { Name, without_direction_marks }
import ./sheet { cell }

// More people than are alive. Keeping the total within this keeps all later arithmetic in range.
pub const max_people = 10_000_000_000

pub type People = Int where 0 <= it <= max_people
pub type Sex = female | male
pub data Row { ages: Band, people: People }

// The people whose rows put them inside `span`.
pub spec fn recorded_in(span: Band, rows: [Row]) -> Int {
  rows.sum(row => if span.contains(row.ages) { row.people } else { 0 })
}

// The people whose rows don't put them outside `span`.
pub spec fn reaching_into(span: Band, rows: [Row]) -> Int {
  rows.sum(row => if span.overlaps(row.ages) { row.people } else { 0 })
}

// True if nobody's row leaves it open whether they're inside `span`.
pub spec fn divides_nobody(span: Band, rows: [Row]) -> Bool {
  every row in rows { row.people == 0 or not span.divides(row.ages) }
}

// True if nobody's row has an age outside `span`.
pub spec fn holds_everyone(span: Band, rows: [Row]) -> Bool {
  every row in rows { row.people == 0 or span.contains(row.ages) }
}

// One site's rows for one sex. An age that's in no row has nobody.
pub type Tally { pub readonly rows: List<Row> = [] }
  // No age is counted twice.
  claim every later in 0..@rows.size {
    every earlier in 0..later { not @rows[earlier].ages.overlaps(@rows[later].ages) }
  }

pub fn Tally.new() -> Tally { Tally {} }

pub fn Tally.add(edit self, row: Row) {
  claim fails == (old @rows).any(other => other.ages.overlaps(row.ages))
  claim @rows == if succeeds { old @rows + [row] } else { old @rows }

  if @rows.first_where(other => other.ages.overlaps(row.ages)) is some(other) {
    fail Problem.overlap(row.ages, other.ages)
  }

  @rows.push(row)
}

pub data Site { name: Text, female: Tally = Tally.new(), male: Tally = Tally.new() }

pub fn Site.rows(self, sex: Sex) -> [Row] {
  match sex {
    :female => @female.rows
    :male => @male.rows
  }
}

// What can be wrong with a row of tallies.
pub type Problem =
  | no_site
  | sum_as_site
  | bad_sex
  | bad_age
  | bad_count
  | too_many_people
  | overlap(Band, Band)

pub fn Problem.message(self) -> Text {
  match self {
    :no_site => "the site needs a name, on one line"
    :sum_as_site => "the site's name looks like a sum: remove those rows or rename the site"
    :bad_sex => "the sex has to be female, male, f or m"
    :bad_age => ages.bad_band_message
    :bad_count => "the count has to be a whole number from 0 to {max_people.with_commas()}"
    :too_many_people => "the counts add up to more than {max_people.with_commas()}"
    :overlap(band, earlier) =>
      "age {band.label()} overlaps age {earlier.label()}, which this site already has for this sex"
  }
}

const required_columns: List<Text> = ["site", "sex", "age", "count"]

// The keys of the names that spreadsheets give to a sum over sites.
const sum_keys: List<Text> = [
  "total", "totals", "subtotal", "grand total", "sum", "all", "all sites",
]

// Everything that has been read so far, from any number of files.
pub type Intake { sites_by_key: Map<Text, Site> = Map(), people: People = 0 }
  claim @people == @sites_by_key.values().sum(site => site.people())

  // A sum over sites is never taken for one more site.
  claim every key, _ in @sites_by_key { not sum_keys.has(key) }

spec fn Site.people(self) -> Int {
  @female.rows.sum(row => row.people) + @male.rows.sum(row => row.people)
}

// The rows that have been read for one sex at the site whose name has this key.
spec fn Intake.rows(self, key: Text, sex: Sex) -> [Row] {
  if @sites_by_key.get(key) is some(site) { site.rows(sex) } else { [] }
}

pub fn Intake.new() -> Intake {
  claim result.sites_by_key.is_empty()

  Intake {}
}

// The sites in order of name, whatever the order of the files.
pub fn Intake.sites(self) -> List<Site> {
  // Each site is there once, with all its rows.
  claim is_permutation(result, @sites_by_key.values())

  spec keys = @sites_by_key.keys()
  in_order = @sites_by_key.keys().sorted()
  sites = in_order.map(key => @sites_by_key[key])
  prove identical(keys.map(key => @site_at(key)), @sites_by_key.values())
  prove identical(in_order.map(key => @site_at(key)), sites)
  sites
}

// Adds a file that has the columns site, sex, age and count.
pub fn Intake.add_csv(edit self, text: Str) {
  // No line after the header is dropped or read twice, and the rows from other files are kept.
  claim if succeeds {
    any file: File {
      is_reading_of(text, file) and has_added(old self, self, file.lines)
    }
  }

  var reader = sheet.read_header(text, required_columns)
  spec header = Header { columns: reader.columns() }
  spec separator = reader.separator
  spec table = reader.unread()
  spec var lines = List<Line>()
  while reader.next_row() {
    invariant reader.columns() == header.columns and reader.separator == separator
    invariant lines.size <= table.size and reader.unread() == table[lines.size..]
    invariant csv.has_same_cells(lines.map(line => line.cells), table[..lines.size])
    invariant every line in lines { is_read_from(header, line) }
    invariant every line in lines { sheet.hides_no_row(line.cells, separator) }
    invariant has_added(old self, self, lines)

    spec before = self
    entry = read_line(reader.columns(), reader.cells()) catch e { fail reader.bad_row(e.message()) }
    if entry is some(found) {
      @add(found) catch e { fail reader.bad_row(e.message()) }
    }

    spec line = Line { cells: reader.cells(), entry }
    prove is_read_from(header, line)
    prove has_added(before, self, [line])
    proof additions_join(old self, before, self, lines, line)
    spec lines = lines + [line]
  }

  spec file = File { header, lines }
  prove is_reading_of(text, file)
  prove has_added(old self, self, file.lines)
}

// True if `text` starts as a file of tallies does, even if its rows would be refused.
pub fn has_columns(text: Str) -> Bool { sheet.has_columns(text, required_columns) }

// What one line of a file says. Sites whose names have the same `key` are one site.
type Entry { name: Text, key: Text, sex: Sex, row: Row }
  claim not sum_keys.has(@key)

fn Intake.add(edit self, entry: Entry) {
  // The row joins its own site's rows for its own sex, and no other rows change.
  claim every key: Text {
    every sex: Sex {
      spec is_added = succeeds and key == entry.key and sex == entry.sex
      @rows(key, sex) == (old self).rows(key, sex) + if is_added { [entry.row] } else { [] }
    }
  }

  // It's only refused if it would count an age twice, or there would be too many people.
  claim fails
    == (old @people + entry.row.people > max_people
      or (old self).rows(entry.key, entry.sex).any(other => other.ages.overlaps(entry.row.ages)))

  total = People.of(@people + entry.row.people) else fail Problem.too_many_people
  edit site = @sites_by_key.get_or_insert(entry.key, Site { name: entry.name })
  match entry.sex {
    :female => site.female.add(entry.row)
    :male => site.male.add(entry.row)
  }

  @people = total
}

// Returns none for a line of separators, which is how spreadsheets write an empty row.
fn read_line(columns: [Text], cells: [Text]) -> Entry? {
  // No other line is skipped.
  claim if succeeds {
    (result is none) == every at, text in cells {
      if columns.find("site") == at {
        without_direction_marks(text).is_blank()
      } else {
        text.is_blank()
      }
    }
  }

  if sheet.is_empty_row(columns, cells, "site") { return none }

  name = Name.read(cell(columns, cells, "site")) else fail Problem.no_site
  if sum_keys.has(name.key) { fail Problem.sum_as_site }

  sex = read_sex(cell(columns, cells, "sex")) else fail Problem.bad_sex
  band = Band.read(cell(columns, cells, "age")) else fail Problem.bad_age
  people = read_people(cell(columns, cells, "count")) else fail Problem.bad_count
  Entry { name: name.text, key: name.key, sex, row: Row { ages: band, people } }
}

pub fn read_sex(text: Str) -> Sex? {
  match text.lower_ascii() {
    "female" | "f" => :female
    "male" | "m" => :male
    else => none
  }
}

fn read_people(text: Str) -> People? { People.of(try text.parse_digits(10)) }
