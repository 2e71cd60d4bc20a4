// Short ways to write bands and rows in tests.
import ./ages { Band, Bands }
import ./tallies { People, Row, Site }

pub fn band(text: Str) -> Band { Band.read(text) else panic("the test's band is valid") }

pub fn row(text: Str, people: People) -> Row { Row { ages: band(text), people } }

pub fn bands(starts: Str) -> Bands { ages.read_bands(starts) else panic("the starts rise from 0") }

pub fn single_years() -> Bands {
  List.filled_by(ages.max_age + 1, age => Band { first: age, last: age })
}

// Rows for each age from 0 to 89.
pub fn single_year_rows(people_aged: fn(Int) -> Int) -> List<Row> {
  List.filled_by(90, age => Row { ages: Band { first: age, last: age }, people: people_aged(age) })
}

pub fn site(female: [Row], male: [Row]) -> Site {
  var made = Site { name: "Gate" }
  for each_row in female { made.female.add(each_row) }
  for each_row in male { made.male.add(each_row) }
  made
}
