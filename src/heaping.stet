// Measures how far a tally's ages pile up on those ending in 0 or 5.
import ./ages { Band }
import ./tallies { Row }

// A smaller sample says too little, and its index would say too much about individuals.
const min_sample = 30

// Of the `people` aged 23 to 62, `round` gave an age that ends in 0 or 5.
pub type Heaping { round: Size, people: Size } where round <= people, people >= min_sample

// Leaves out each five-year window that a broad row reaches into. Returns none if too few are left.
pub fn measure(rows: [Row]) -> Heaping? {
  var round = 0, people = 0
  for age in 25..=60 by 5 {
    if not is_in_single_years(rows, window(age)) { continue }
    round += people_within(rows, Band { first: age, last: age })
    people += people_within(rows, window(age))
  }

  if people >= min_sample { Heaping { round, people } } else { none }
}

// The ages that would be rounded to `age`.
fn window(age: Int) -> Band { Band { first: age - 2, last: age + 2 } }

fn is_in_single_years(rows: [Row], band: Band) -> Bool {
  rows.all(row => row.ages.is_single_year() or not row.ages.overlaps(band))
}

fn people_within(rows: [Row], band: Band) -> Int {
  rows.sum(row => if band.contains(row.ages) { row.people } else { 0 })
}

// Whipple's index, which is 100 if no digit is favored and 500 if every age is round.
pub fn Heaping.index(self) -> Int { (500 * @round + @people / 2) / @people }

// The United Nations' scale for the index.
table quality(index: Int) -> Str {
  0..=104   => "highly accurate"
  105..=109 => "fairly accurate"
  110..=124 => "approximate"
  125..=174 => "rough"
  else      => "very rough"
}

// True if the ages are approximate or worse, by more than chance would explain.
pub fn Heaping.is_detected(self) -> Bool {
  // By chance, `5 * round` averages `people` and has a variance of `4 * people`. This asks for two
  // standard deviations.
  excess = i128(5 * @round - @people)
  @index() >= 110 and excess * excess >= i128(16 * @people)
}

pub fn describe(measured: Heaping?) -> Text {
  heaping = measured else return "not measured"
  "{heaping.index()} {quality(heaping.index())}"
}
