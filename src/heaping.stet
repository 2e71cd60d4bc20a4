// Measures how far a tally's ages pile up on those ending in 0 or 5, and finds the guessed ones.
import ./ages { Band }
import ./privacy { Threshold }
import ./tallies { Row, divides_nobody, holds_everyone, reaching_into, recorded_in }

// A smaller sample says too little, and its index would say too much about individuals.
pub const min_sample = 30

// Of the `people` aged 23 to 62, `round` gave an age that ends in 0 or 5.
pub type Heaping { round: Size, people: Size } where round <= people, people >= min_sample

// Leaves out each five-year window that can't be judged. Returns none if too few people are left.
pub fn measure(rows: [Row]) -> Heaping? {
  var round = 0, people = 0
  for age in 25..=60 by 5 {
    if not can_judge(rows, age) { continue }
    round += people_within(rows, Band { first: age, last: age })
    people += people_within(rows, window(age))
  }

  if people >= min_sample { Heaping { round, people } } else { none }
}

// The ages that would be rounded to `age`.
fn window(age: Int) -> Band { Band { first: age - 2, last: age + 2 } }

// True if the tally has a count for each of the five years around `age`, to compare it with.
fn can_judge(rows: [Row], age: Int) -> Bool {
  is_in_single_years(rows, window(age)) and is_within_ages(rows, window(age))
}

// A site may take only some ages, and a tally doesn't say which. So they're taken to run from its
// youngest row to its oldest, not counting rows of nobody.
fn is_within_ages(rows: [Row], band: Band) -> Bool {
  rows.any(row => row.people > 0 and row.ages.first <= band.first)
    and rows.any(row => row.people > 0 and band.last <= row.ages.last)
}

// A broad row of nobody gives the count for each of its years, just as leaving it out would.
fn is_in_single_years(rows: [Row], band: Band) -> Bool {
  rows.all(row => row.ages.is_single_year() or row.people == 0 or not row.ages.overlaps(band))
}

fn people_within(rows: [Row], band: Band) -> Int {
  rows.sum(row => if band.contains(row.ages) { row.people } else { 0 })
}

// Whipple's index, which is 100 if no digit is favored and 500 if every age is round.
pub fn Heaping.index(self) -> Int { (500 * @round + @people / 2) / @people }

// The United Nations' scale for the index, which has no grade for one that's well below 100.
table quality(index: Int) -> Str {
  0..=95    => "few round ages"
  96..=104  => "highly accurate"
  105..=109 => "fairly accurate"
  110..=124 => "approximate"
  125..=174 => "rough"
  else      => "very rough"
}

// Ages are only called accurate if the index is near 100, whichever side it's on.
claim every index: Int {
  (quality(index) == "highly accurate") == (95 < index < 105)
    and if quality(index) == "fairly accurate" { 90 < index < 110 }
}

// True if the ages are approximate or worse, by more than chance would explain.
pub fn Heaping.is_detected(self) -> Bool {
  // By chance, `5 * round` averages `people` and has a variance of `4 * people`. This asks for two
  // standard deviations.
  excess = i128(5 * @round - @people)
  @index() >= 110 and excess * excess >= i128(16 * @people)
}

// True if heaping can be measured, and neither those who gave a round age nor the rest are too few.
pub spec fn has_no_small_count(rows: [Row], threshold: Threshold) -> Bool {
  measure(rows) is some(heaping)
    and heaping.round >= threshold
    and heaping.people - heaping.round >= threshold
}

// All that's published of a tally's heaping. The counts behind the index are a site's own, and may
// be too small to publish. If so, the index is none, since a reader could work back to them.
pub data Finding { index: Int?, is_smoothed: Bool }

pub fn find(rows: [Row], threshold: Threshold) -> Finding? {
  claim (result?.index is not none) == has_no_small_count(rows, threshold)

  heaping = try measure(rows)
  fewest = min(heaping.round, heaping.people - heaping.round)
  Finding {
    index: if fewest >= threshold { heaping.index() } else { none },
    is_smoothed: heaping.is_detected(),
  }
}

pub fn describe(measured: Finding?) -> Text {
  finding = measured else return "not measured"
  action = if finding.is_smoothed { ", smoothed" } else { "" }
  index = finding.index else return "withheld for privacy{action}"
  "{index} {quality(index)}{action}"
}

// How many years a row's people may be from the ages that it gives.
spec fn leeway(row: Row) -> Int {
  age = row.ages.first
  if age == row.ages.last and age % 5 == 0 and 5 <= age <= 125 { 2 } else { 0 }
}

// The people who are inside `span` even if every round age was a guess.
pub spec fn fewest_in(span: Band, rows: [Row]) -> Int {
  rows.sum(row => {
    is_inside =
      span.first <= row.ages.first - leeway(row) and row.ages.last + leeway(row) <= span.last
    if is_inside { row.people } else { 0 }
  })
}

// The people who could be inside `span` if every round age was a guess.
pub spec fn most_in(span: Band, rows: [Row]) -> Int {
  rows.sum(row => {
    is_near =
      row.ages.first - leeway(row) <= span.last and span.first <= row.ages.last + leeway(row)
    if is_near { row.people } else { 0 }
  })
}

// A tally, split into people whose age is believed and people whose age was a guess. Each guessed
// row covers the five years around its round age.
pub data Split { believed: List<Row>, guessed: List<Row> }

pub spec fn Split.is_settled_at(self, span: Band) -> Bool {
  divides_nobody(span, @believed) and divides_nobody(span, @guessed)
}

// True if neither a broad row nor a guessed age leaves it open who's inside `span`.
pub spec fn is_settled_at(span: Band, rows: [Row]) -> Bool {
  opaque
  if split_guesses(rows) returns split { split.is_settled_at(span) }
}

pub fn split_guesses(rows: [Row]) -> Split {
  claim result.believed.sum(row => row.people) + result.guessed.sum(row => row.people)
    == rows.sum(row => row.people)

  // Every age is believed unless heaping was detected.
  claim (measure(rows) is some(heaping) and heaping.is_detected())
    or (result.believed == rows and result.guessed.is_empty())

  // Only a round age is doubted, and only by two years.
  claim every span: Band {
    fewest_in(span, rows) <= recorded_in(span, result.believed) + recorded_in(span, result.guessed)
      and reaching_into(span, result.believed) + reaching_into(span, result.guessed)
        <= most_in(span, rows)
  }

  // Nobody is taken to be younger or older than all the site's people.
  claim every span: Band {
    if holds_everyone(span, rows) {
      holds_everyone(span, result.believed) and holds_everyone(span, result.guessed)
    }
  }

  // Guesses only change a count if they reach across one of its ends.
  claim every span: Band {
    if result.is_settled_at(span) {
      divides_nobody(span, rows)
        and recorded_in(span, result.believed) + recorded_in(span, result.guessed)
          == recorded_in(span, rows)
    }
  }

  is_heaped = measure(rows) is some(heaping) and heaping.is_detected()
  var believed = List<Row>(), guessed = List<Row>()
  for at, row in rows {
    invariant is_heaped or (believed == rows[..at] and guessed.is_empty())
    invariant every span: Band {
      fewest_in(span, rows[..at]) <= recorded_in(span, believed) + recorded_in(span, guessed)
    }

    invariant every span: Band {
      reaching_into(span, believed) + reaching_into(span, guessed) <= most_in(span, rows[..at])
    }

    invariant every span: Band {
      if divides_nobody(span, believed) and divides_nobody(span, guessed) {
        divides_nobody(span, rows[..at])
          and recorded_in(span, believed) + recorded_in(span, guessed)
            == recorded_in(span, rows[..at])
      }
    }

    invariant every span: Band {
      if holds_everyone(span, rows) {
        holds_everyone(span, believed) and holds_everyone(span, guessed)
      }
    }

    guesses = if is_heaped { guesses_in(row, rows) } else { 0 }
    believed.push(Row { ages: row.ages, people: row.people - guesses })
    if guesses > 0 {
      guessed.push(Row { ages: window(row.ages.first), people: guesses })
    }
  }

  Split { believed, guessed }
}

// How many more people a round age has than the average of the four ages around it.
fn guesses_in(row: Row, rows: [Row]) -> Int {
  claim result >= 0 and (result == 0 or leeway(row) == 2)

  age = row.ages.first
  is_round = row.ages.is_single_year() and age % 5 == 0 and 0 < age < ages.max_age
  if not is_round or not can_judge(rows, age) { return 0 }

  neighbors = people_within(rows, window(age)) - row.people
  max(row.people - neighbors.ceil_div(4), 0)
}
