import ./helpers { SmallThreshold, amid_all_ages, random_camp, row, single_year_rows }
import ./tallies { People }

fn index_of(rows: [Row]) -> Int? { measure(rows).map(heaping => heaping.index()) }

fn is_heaped(round: Size, people: Size) -> Bool { Heaping { round, people }.is_detected() }

fn described(round: People, others: People, threshold: Threshold) -> Text {
  describe(find(amid_all_ages([row("30", round), row("31", others)]), threshold))
}

test "the index runs from 100 for no heaping to 500 for only round ages" {
  expect index_of(single_year_rows(age => 10)) == 100
  expect index_of(single_year_rows(age => 200 - 2 * age)) == 100
  expect index_of(single_year_rows(age => if age % 5 == 0 { 20 } else { 10 })) == 167
  expect index_of(amid_all_ages([row("25", 20), row("60", 20)])) == 500
}

test "only ages 23 to 62 are measured" {
  rows = [row("20", 99), row("22", 99), row("23", 10), row("40", 10), row("62", 20), row("63", 99)]
  expect index_of(rows) == 125
}

test "broad rows are never taken for heaping" {
  expect index_of([row("0", 1), row("25-29", 500), row("30+", 500)]) is none

  // The window around 50 is left out, since its last two years are in a broad row.
  rows = [row("0", 1), row("44", 32), row("45", 8), row("50", 99), row("51+", 99)]
  expect index_of(rows) == 100
}

test "fewer than 30 people aren't measured" {
  expect index_of(amid_all_ages([row("30", 29)])) is none
  expect index_of(amid_all_ages([row("30", 30)])) == 500
}

test "heaping is detected from an index of 110" {
  expect not is_heaped(21_800, 100_000)
  expect is_heaped(22_000, 100_000)
  expect not is_heaped(0, 100_000)
  expect is_heaped(tallies.max_people, tallies.max_people)
}

test "heaping that chance could explain isn't detected" {
  expect not is_heaped(27, 100)
  expect is_heaped(28, 100)
}

test "a round age's excess over its neighbors counts as guessed" {
  split = split_guesses([row("28", 9), row("29", 11), row("30", 50), row("31", 12), row("32", 8)])
  expect split.believed.map(row => row.people) == [9, 11, 10, 12, 8]
  expect split.guessed == [row("28-32", 40)]
}

test "nothing counts as guessed unless heaping is detected" {
  rows = single_year_rows(age => if age == 10 { 90 } else { 10 })
  expect split_guesses(rows) == Split { believed: rows, guessed: [] }
}

test "infants, dips, and round ages in or next to a broad row are believed" {
  rows = [
    row("0", 50),
    row("10", 1),
    row("11", 40),
    row("15-19", 50),
    row("20", 50),
    row("30", 500),
    row("130", 9),
  ]
  expect split_guesses(rows).guessed == [row("28-32", 500)]
}

test quality {
  95  => "few round ages"
  96  => "highly accurate"
  104 => "highly accurate"
  105 => "fairly accurate"
  109 => "fairly accurate"
  110 => "approximate"
  124 => "approximate"
  125 => "rough"
  174 => "rough"
  175 => "very rough"
}

test "ages that pile up away from the round ones aren't called accurate" {
  // In 2027, birth years that were guessed to 1990 or 2000 give these ages.
  rows = amid_all_ages([row("27", 300), row("30", 10), row("37", 190)])
  expect describe(find(rows, 5)) == "10 few round ages"
}

test "a high index that chance could explain isn't reported as smoothed" {
  expect described(round: 27, others: 73, threshold: 5) == "135 rough"
  expect described(round: 28, others: 72, threshold: 5) == "140 rough, smoothed"
}

test "an index is shown once both of its counts reach the threshold" {
  expect described(round: 9, others: 31, threshold: 9) == "113 approximate"
  expect described(round: 9, others: 31, threshold: 10) == "withheld for privacy"
  expect described(round: 31, others: 9, threshold: 9) == "388 very rough, smoothed"
  expect described(round: 31, others: 9, threshold: 10) == "withheld for privacy, smoothed"
}

// The people of each single year of age, or none where a broad row leaves that open or the age is
// outside the site's.
fn by_age(rows: [Row]) -> List<Int?> {
  var people: List<Int?> = List.filled(131, some(0))
  for each_row in rows {
    Band { first, last } = each_row.ages
    for age in first..=last {
      people[age] = if first == last or each_row.people == 0 { each_row.people } else { none }
    }
  }

  for age in 0..=130 {
    if people[age] is some(count) and count == 0 { people[age] = none } else { break }
  }

  for age in reverse 0..=130 {
    if people[age] is some(count) and count == 0 { people[age] = none } else { break }
  }

  people
}

// For each round age whose five years all have a count: the age, its people and its neighbors'.
fn round_ages(rows: [Row]) -> List<(Int, Int, Int)> {
  people = by_age(rows)
  var found = List<(Int, Int, Int)>()
  for age in 5..=125 by 5 {
    if people[age - 2..=age + 2] is [some(a), some(b), some(own), some(c), some(d)] {
      found.push((age, own, a + b + c + d))
    }
  }

  found
}

test "any tally's index and guesses are those of a plain count by age" (
  seed: u32,
  threshold: SmallThreshold,
) {
  for rows in random_camp(seed).flat_map(site => [copy site.female.rows, copy site.male.rows]) {
    adults = round_ages(rows).filter(((age, _, _)) => 25 <= age <= 60)
    round = F64(adults.sum(((_, own, _)) => own))
    all = round + F64(adults.sum(((_, _, neighbors)) => neighbors))
    index = (500 * round / all).round()
    is_smoothed = all >= 30 and index >= 110 and 5 * round - all >= 2 * (4 * all).sqrt()
    expect index_of(rows).map(measured => F64(measured))
      == if all >= 30 { some(index) } else { none }

    is_shown = round >= F64(threshold) and all - round >= F64(threshold)
    finding = Finding { index: if is_shown { index_of(rows) } else { none }, is_smoothed }
    expect find(rows, threshold) == if all >= 30 { some(finding) } else { none }

    // A round age keeps at least its neighbors' average.
    var guessed = List<Row>()
    for (age, own, neighbors) in round_ages(rows) {
      excess = (4 * own - neighbors) / 4
      if is_smoothed and excess > 0 { guessed.push(row("{age - 2}-{age + 2}", excess)) }
    }

    expect split_guesses(rows).guessed.sorted_by(r => r.ages.first) == guessed
  }
}

test "a site with as many people of each age that it takes has no heaping, whatever its limits" {
  for youngest in 0..90 {
    for oldest in youngest..90 {
      rows = single_year_rows(age => if youngest <= age <= oldest { 40 } else { 0 })
      has_window = any age in 25..=60 { age % 5 == 0 and youngest + 2 <= age <= oldest - 2 }
      expect describe(find(rows, 5))
        == if has_window { "100 highly accurate" } else { "not measured" }
    }
  }
}

test "one person at each end of a window puts it within the site's ages" {
  expect index_of([row("28", 1), row("30", 38), row("32", 1)]) == 475
  expect index_of([row("29", 1), row("30", 38), row("32", 1)]) is none
  expect index_of([row("28", 1), row("30", 38), row("31", 1)]) is none
}

test "a heap at the edge of a site's ages stays, though those inside are smoothed" {
  rows = [row("10", 90), row("11", 9), row("30", 50), row("69", 9), row("70", 90)]
  expect split_guesses(rows).guessed == [row("28-32", 50)]
}
