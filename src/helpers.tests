// Short ways to write bands and rows in tests, and random camps and layouts of files.
import random
import ./ages { Band, Bands }
import ./needs { Need }
import ./tallies { People, Row, Site }

pub fn band(text: Str) -> Band { Band.read(text) else panic("the test's band is valid") }

pub fn row(text: Str, people: People) -> Row { Row { ages: band(text), people } }

pub fn bands(starts: Str) -> Bands { ages.read_bands(starts) else panic("the starts rise from 0") }

pub fn single_years() -> Bands {
  List.filled_by(ages.max_age + 1, age => Band { first: age, last: age })
}

// Rows for each age from 0 to 89.
pub fn single_year_rows(people_aged: fn(Int) -> Int) -> List<Row> {
  List.filled_by(90, age => Row { ages: Band { first: age, last: age }, people: people_aged(age) })
}

// Adds one person at each end of life, so that `rows` are well inside their site's ages.
pub fn amid_all_ages(rows: [Row]) -> List<Row> { [row("0", 1)] + rows + [row("130", 1)] }

pub fn site(female: [Row], male: [Row], name: Str = "Gate") -> Site {
  var made = Site { name }
  for each_row in female { made.female.add(each_row) }
  for each_row in male { made.male.add(each_row) }
  made
}

// Rows that leave gaps, in single years or broad bands, and often heaped.
fn random_rows(edit rng: random.Rng) -> List<Row> {
  widest = [1, 1, 3, 40][rng.below(4)]
  most = [2, 8, 300][rng.below(3)]
  heap = [1, 4][rng.below(2)]
  end = rng.below(ages.max_age + 2)
  var rows = List<Row>(), first = 0
  while first < end {
    last = min(first + rng.below(widest), ages.max_age)
    people = rng.below(most) * if first % 5 == 0 { heap } else { 1 }
    if rng.below(8) > 0 { rows.push(Row { ages: Band { first, last }, people }) }
    first = last + 1
  }

  rng.shuffle(edit rows)
  rows
}

pub fn random_camp(seed: u32) -> List<Site> {
  var rng = random.new(seed), sites = List<Site>()
  for at in 0..=rng.below(3) {
    sites.push(site(random_rows(edit rng), random_rows(edit rng), "Gate {at}"))
  }

  sites
}

// Reads rows that are written as "need,sex,age,amount,per".
pub fn needs_in(rows: [Text]) -> List<Need> {
  needs.read_csv("need,sex,age,amount,per\n{rows.join("\n")}")
}

// Needs whose rows leave gaps, and often have the same amount as the row beside them.
pub fn random_needs(seed: u32) -> List<Need> {
  var rng = random.new(~seed), rows = List<Text>()
  for at in 0..=rng.below(3) {
    per = [1, 1, 7, 40, 1_000_000][rng.below(5)]
    widest = [6, 25, 131][rng.below(3)]
    sexes: List<Text> = if rng.below(2) == 0 { ["all"] } else { ["f", "m"] }
    for sex in sexes {
      var first = rng.below(2) * rng.below(20)
      while first <= ages.max_age {
        last = min(first + rng.below(widest), ages.max_age)
        amount = ["0", "0.001", "0.45", "1", "1", "1", "100000"][rng.below(7)]
        rows.push("Need {at},{sex},{first}-{last},{amount},{per}")
        first = last + 1 + rng.below(2) * rng.below(60)
      }
    }
  }

  needs_in(rows)
}

// How a spreadsheet might write a file: the order of its columns, and what ends a cell and a line.
pub data Layout { order: List<Int>, separator: Text, line_end: Text }

pub fn random_layout(edit rng: random.Rng, columns: Size) -> Layout {
  var order = List.filled_by(columns, at => Int(at))
  rng.shuffle(edit order)
  Layout {
    order,
    separator: [",", ";", "\t", "|"][rng.below(4)],
    line_end: ["\n", "\r\n"][rng.below(2)],
  }
}

pub fn Layout.reordered(self, cells: [Text]) -> List<Text> { @order.map(at => cells[at]) }

pub table Scheme | starts: Str {
  five_year      | "0,5,10,15,20,25,30,35,40,45,50,55,60,65,70,75,80"
  planning       | "0,5,12,18,60"
  uneven         | "0,1,2,29,30,31,100,130"
  all_ages       | "0"
}

pub type SmallThreshold = Int where 1 <= it <= 200
