// How a row's people are likely to be spread over its years. An even spread would put as many
// people in their fifties as in their twenties, when a site only says "18-59".
import ./ages { Band }
import ./tallies { Row }

const full_weight = 1_000_000

// A smaller row may be a few strays from outside the ages that the site takes.
const min_people_for_slope = 5

// Returns a weight for each year of `row`, judging by the other `rows` of its tally.
pub fn year_weights(row: Row, rows: [Row]) -> List<Size> {
  if row.people == 0 or row.ages.is_single_year() {
    even_weights(row.ages)
  } else if row.ages.width() >= row.ages.years_to_fade() {
    fading_weights(row.ages)
  } else {
    sloping_weights(row, rows)
  }
}

pub fn even_weights(band: Band) -> List<Size> { List.filled(band.width(), Size(1)) }

// A straight line that falls to nobody, measured in the middle of each year.
fn fading_weights(band: Band) -> List<Size> {
  List.filled_by(band.width(), year => Size(max(2 * (band.years_to_fade() - year) - 1, 0)))
}

// A row's average, placed in the middle of its ages.
type Point { age: F64, people_per_year: F64 }

fn middle(row: Row) -> Point {
  years = F64(min(row.ages.width(), row.ages.years_to_fade()))
  Point { age: F64(row.ages.first) + years / 2, people_per_year: F64(row.people) / years }
}

// Straight lines from the row's middle to those of the rows next to it. A side with no such row is
// level, and so is one whose row has too few people to go by.
fn sloping_weights(row: Row, rows: [Row]) -> List<Size> {
  own = middle(row)
  sizable = rows.filter(other => other.people >= min_people_for_slope)
  younger = sizable.first_where(other => other.ages.last + 1 == row.ages.first).map(r => middle(r))
  older = sizable.first_where(other => other.ages.first == row.ages.last + 1).map(r => middle(r))
  heights = List.filled_by(row.ages.width(), year => {
    age = F64(row.ages.first + year) + 0.5
    neighbor = if age < own.age { younger } else { older }
    if neighbor is some(other) { height_between(own, other, age) } else { own.people_per_year }
  })

  highest = heights.max_by(height => height) else panic("a band has at least one year")
  heights.map(height => {
    Size((height / highest * F64(full_weight)).round().to_int() else panic("heights are positive"))
  })
}

fn height_between(from: Point, to: Point, age: F64) -> F64 {
  progress = (age - from.age) / (to.age - from.age)
  from.people_per_year + (to.people_per_year - from.people_per_year) * progress
}

// Rows of fewer than five people can come, go or change, and a row's weights stay the same.
pub proof fn small_rows_set_no_slope(row: Row, rows: [Row], changed: [Row]) {
  require rows.filter(other => other.people >= 5) == changed.filter(other => other.people >= 5)
  claim year_weights(row, rows) == year_weights(row, changed)
}
