import random
import ./helpers { bands, row, site }
import ./tallies { Row }

// Rows that leave gaps, in single years or broad bands, and often heaped.
fn random_rows(edit rng: random.Rng) -> List<Row> {
  widest = [1, 1, 3, 40][rng.below(4)]
  most = [2, 8, 300][rng.below(3)]
  heap = [1, 4][rng.below(2)]
  end = rng.below(ages.max_age + 2)
  var rows = List<Row>(), first = 0
  while first < end {
    last = min(first + rng.below(widest), ages.max_age)
    people = rng.below(most) * if first % 5 == 0 { heap } else { 1 }
    if rng.below(8) > 0 { rows.push(Row { ages: Band { first, last }, people }) }
    first = last + 1
  }

  rng.shuffle(edit rows)
  rows
}

// Checks a figure against the rows as the sites wrote them.
fn check_figure(rows: [Row], band: Band, people: Int, grade: Certainty) {
  inside = rows.filter(row => band.first <= row.ages.first and row.ages.last <= band.last)
  if grade is :counted { expect people == inside.sum(row => row.people) }

  var possible = 0
  for row in rows {
    reach = if row.ages.first == row.ages.last and row.ages.first % 5 == 0 { 2 } else { 0 }
    if row.ages.first - reach <= band.last and band.first <= row.ages.last + reach {
      possible += row.people
    }
  }

  expect people <= possible
}

table Scheme | starts: Str {
  five_year  | "0,5,10,15,20,25,30,35,40,45,50,55,60,65,70,75,80"
  planning   | "0,5,12,18,60"
  uneven     | "0,1,2,29,30,31,100,130"
  all_ages   | "0"
}

type SmallThreshold = Int where 1 <= it <= 200

test "any camp's chart keeps the rules" (seed: u32, scheme: Scheme, threshold: SmallThreshold) {
  var rng = random.new(seed), sites = List<Site>()
  for _ in 0..=rng.below(3) {
    sites.push(site(random_rows(edit rng), random_rows(edit rng)))
  }

  totals = Sex.all.map(sex => sites.sum(site => site.rows(sex).sum(row => row.people)))
  built = build(sites, bands(scheme.starts), threshold)
  expect (built is none) == totals.any(total => total < threshold)
  chart = built else return

  cohorts = chart.published.cohorts
  expect ages.covers_every_age(cohorts.map(cohort => cohort.ages))
  for sex in Sex.all {
    expect chart.total(sex) == totals[Int(sex)]
    rows = sites.flat_map(site => copy site.rows(sex))
    for at, cohort in cohorts {
      expect cohort.people(sex) >= threshold
      check_figure(rows, cohort.ages, cohort.people(sex), chart.grade(at, sex))
    }
  }
}

test "merging the bands that a row was divided among makes the figure exact again" {
  sites = [site([row("0-4", 9), row("60+", 6)], [row("0-4", 9), row("60+", 6)])]
  chart = build(sites, bands("0,5,60,70,80"), 5) else panic("both sexes have enough")
  expect chart.published.cohorts.map(cohort => cohort.ages.label()) == ["0–4", "5+"]
  expect chart.grade(1, :female) == :counted
}
