import ./helpers { Scheme, SmallThreshold, bands, random_camp, random_needs, row, site }
import ./tallies { Row }

// Checks a figure against the rows as the sites wrote them.
fn check_figure(rows: [Row], band: Band, people: Int, grade: Certainty) {
  inside = rows.filter(row => band.first <= row.ages.first and row.ages.last <= band.last)
  if grade is :counted { expect people == inside.sum(row => row.people) }
  if grade is :partly_estimated { expect 2 * inside.sum(row => row.people) >= people }

  var possible = 0, certain = 0
  for row in rows {
    reach = if row.ages.first == row.ages.last and row.ages.first % 5 == 0 { 2 } else { 0 }
    if row.ages.first - reach <= band.last and band.first <= row.ages.last + reach {
      possible += row.people
    }

    if band.first <= row.ages.first - reach and row.ages.last + reach <= band.last {
      certain += row.people
    }
  }

  expect certain <= people <= possible
  if grade is :mostly_estimated { expect 2 * certain < people }
}

test "any camp's chart keeps the rules" (seed: u32, scheme: Scheme, threshold: SmallThreshold) {
  check_chart(random_camp(seed), scheme, threshold, [])
}

test "it keeps them with any needs too" (seed: u32, scheme: Scheme, threshold: SmallThreshold) {
  check_chart(random_camp(seed), scheme, threshold, random_needs(seed))
}

fn check_chart(sites: [Site], scheme: Scheme, threshold: Threshold, wanted: [Need]) {
  totals = Sex.all.map(sex => sites.sum(site => site.rows(sex).sum(row => row.people)))
  built = build(sites, bands(scheme.starts), threshold, wanted)
  expect (built is none) == totals.any(total => total < threshold)
  chart = built else return

  cohorts = chart.published.cohorts
  expect ages.covers_every_age(cohorts.map(cohort => cohort.ages))
  for sex in Sex.all {
    expect chart.total(sex) == totals[Int(sex)]
    rows = sites.flat_map(site => copy site.rows(sex))
    for at, cohort in cohorts {
      expect cohort.people(sex) >= threshold
      check_figure(rows, cohort.ages, cohort.people(sex), chart.grade(at, sex))
    }
  }
}

test "merging the bands that a row was divided among makes the figure exact again" {
  sites = [site([row("0-4", 9), row("60+", 6)], [row("0-4", 9), row("60+", 6)])]
  chart = build(sites, bands("0,5,60,70,80"), 5) else panic("both sexes have enough")
  expect chart.published.cohorts.map(cohort => cohort.ages.label()) == ["0–4", "5+"]
  expect chart.grade(1, :female) == :counted
}

fn without_empty_rows(rows: [Row]) -> List<Row> { rows.filter(row => row.people > 0) }

// Writes out the ages that have nobody, in rows of up to `widest` years.
fn with_empty_rows(rows: [Row], widest: Int) -> List<Row> {
  var filled = without_empty_rows(rows)
  for first in 0..=ages.max_age {
    for last in reverse first..=min(first + widest - 1, ages.max_age) {
      gap = Band { first, last }
      if not filled.any(row => row.ages.overlaps(gap)) { filled.push(Row { ages: gap, people: 0 }) }
    }
  }

  filled
}

type RowWidth = Int where 1 <= it <= 10

test "a camp's chart is the same whether its empty ages are written out or left out" (
  seed: u32,
  scheme: Scheme,
  widest: RowWidth,
) {
  camp = random_camp(seed)
  terse = camp.map(s => site(without_empty_rows(s.female.rows), without_empty_rows(s.male.rows)))
  full = camp.map(
    s => site(with_empty_rows(s.female.rows, widest), with_empty_rows(s.male.rows, widest))
  )
  expect build(full, bands(scheme.starts), 5) == build(terse, bands(scheme.starts), 5)
}
