import ./helpers { bands, random_camp, row, single_year_rows }

test "rows that fit the common bands are only added up" {
  rows = [row("3", 2), row("0-2", 7), row("5-9", 4), row("12+", 1)]
  expect redistribute(rows, bands("0,5,10")) == [9, 4, 1]
}

test "a row with no neighbors is spread evenly" {
  expect redistribute([row("5-11", 70)], bands("0,5,10,15")) == [0, 50, 20, 0]
  expect redistribute([row("0-14", 10)], bands("0,5,10,15")) == [3, 4, 3, 0]
}

test "a row slopes between its neighbors" {
  // The averages are 30, 20 and 10 a year, so the line passes 22.5 and 17.5 in the two halves.
  rows = [row("0-9", 300), row("10-19", 200), row("20-29", 100)]
  expect redistribute(rows, bands("0,10,15,20")) == [300, 113, 87, 100]
}

test "an open row fades out by 90, and so does a closed one that gets that far" {
  ages = each("60+", "60-89", "60-120")
  expect redistribute([row(ages, 900)], bands("0,60,70,80,90")) == [0, 500, 300, 100, 0]
}

test "a closed row that stops short of 89 doesn't fade" {
  expect redistribute([row("60-88", 290)], bands("0,60,70,80")) == [0, 100, 100, 90]
}

test "a handful of people fade out too" {
  expect redistribute([row("60+", 4)], bands("0,60,75")) == [0, 3, 1]
}

test "a row slopes toward an open neighbor as if that ended at 90" {
  // The line falls from 100 a year at 55 to 25 a year at 75, so the halves weigh 500 and 453.
  expect redistribute([row("50-59", 1000), row("60+", 750)], bands("0,50,55,60"))
    == [0, 525, 475, 750]
}

test "an open row that starts late fades out over ten years" {
  expect redistribute([row("85+", 100)], bands("0,85,90,95")) == [0, 75, 25, 0]
  expect redistribute([row("129+", 5)], bands("0,129,130")) == [0, 3, 2]
}

test "a young population is recovered from five broad bands" {
  // There are 900 newborns, and 10 fewer people for each year of age.
  rows = [
    row("0-4", 4400),
    row("5-11", 5740),
    row("12-17", 4530),
    row("18-59", 21630),
    row("60+", 4650),
  ]
  counts = redistribute(rows, bands("0,10,20,30,40,50,60,70,80"))
  for decade, count in counts {
    truth = 8550 - 1000 * decade
    expect (count - truth).abs() * 10 <= truth
  }
}

test "smoothing takes the spikes out of a heaped site" {
  // There are 100 people of each age, and 60 of them give the nearest round age.
  rows =
    single_year_rows(age => if age < 3 or age > 87 { 100 } else if age % 5 == 0 { 340 } else { 40 })
  expect redistribute(rows, helpers.single_years())[..90].all(count => count == 100)
}

test "any rows keep their total, and stay within their ages or two years of a round one" (
  rows: List<Row>,
) {
  counts = redistribute(rows, helpers.single_years())
  expect counts.sum() == rows.sum(row => row.people)
  for age, count in counts {
    nearest_round = (age + 2) / 5 * 5
    sources = rows.filter(row => row.ages.has(age) or row.ages.label() == "{nearest_round}")
    expect 0 <= count <= sources.sum(row => row.people)
  }
}

test "a row of nobody doesn't stop the round age beside it from being smoothed" {
  rows = [row("53", 5), row("55", 20), row("56", 5), row("60", 50), row("61-69", 0), row("70", 1)]
  expect redistribute(rows, bands("0,60,70")) == [50, 30, 1]
}

test "a row of nobody doesn't bend the row beside it" {
  rows = [row("4", 0), row("5-17", 1300), row("18", 0)]
  expect redistribute(rows, bands("0,10,15")) == [500, 500, 300]
}

test "nobody in any camp is put outside the ages that their site has for their sex" (seed: u32) {
  for rows in random_camp(seed).flat_map(site => [copy site.female.rows, copy site.male.rows]) {
    peopled = rows.filter(row => row.people > 0)
    youngest = peopled.map(row => row.ages.first).min() else continue
    oldest = peopled.map(row => row.ages.last).max() else continue
    for age, count in redistribute(rows, helpers.single_years()) {
      expect count == 0 or youngest <= age <= oldest
    }
  }
}

test "one person doesn't tilt the large row beside them" {
  expect redistribute([row("17", 1), row("18-59", 4200)], bands("0,18,25")) == [1, 700, 3500]
  expect redistribute([row("6-17", 1200), row("18", 1)], bands("0,15,18")) == [900, 300, 1]
}

test "in any camp, a broad row is divided as it would be without the other rows of fewer than five" (
  seed: u32,
) {
  for rows in random_camp(seed).flat_map(site => [copy site.female.rows, copy site.male.rows]) {
    counts = redistribute(rows, helpers.single_years())
    for broad in rows.filter(row => row.people > 0 and not row.ages.is_single_year()) {
      fewer = rows.filter(other => other == broad or other.people >= 5)
      Band { first, last } = broad.ages
      expect counts[first..=last] == redistribute(fewer, helpers.single_years())[first..=last]
    }
  }
}
