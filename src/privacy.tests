// Makes five-year cohorts from pairs of female and male counts.
fn cohorts_of(counts: [(Size, Size)]) -> List<Cohort> {
  List.filled_by(counts.size, at => Cohort {
    ages: Band { first: 5 * at, last: 5 * at + 4 },
    years: 5,
    female: counts[at].0,
    male: counts[at].1,
  })
}

fn outcome(counts: [(Size, Size)], cuts: [Age] = []) -> Text {
  published = publish(cohorts_of(counts), 5, cuts) else return "withheld"
  published.cohorts.map(c => "{c.ages.label()}: {c.female}/{c.male}").join(", ")
}

test "a count that's exactly the threshold is published" {
  expect outcome([(5, 5), (9, 5)]) == "0–4: 5/5, 5–9: 9/5"
}

test "a small count of either sex merges the band for both" {
  expect outcome([(4, 50), (1, 50), (50, 4), (50, 1)]) == "0–9: 5/100, 10–19: 100/5"
}

test "an empty band is merged too" { expect outcome([(0, 0), (6, 6)]) == "0–9: 6/6" }

test "small oldest bands join the one before" {
  expect outcome([(9, 9), (8, 8), (2, 1), (1, 0)]) == "0–4: 9/9, 5–19: 11/9"
}

test "the chart is withheld if either sex has too few in all" {
  expect outcome([(2, 90), (2, 90)]) == "withheld"
  expect outcome([(90, 0)]) == "withheld"
  expect outcome([]) == "withheld"
}

// Tries every place for the first cut. Returns none if no merging is safe.
fn most_safe_bands(counts: [(Size, Size)]) -> Int? {
  if counts.is_empty() { return 0 }
  var options = List<Int>()
  for cut in 1..=counts.size {
    is_safe = counts[..cut].sum(pair => pair.0) >= 5 and counts[..cut].sum(pair => pair.1) >= 5
    if is_safe and most_safe_bands(counts[cut..]) is some(rest) { options.push(rest + 1) }
  }

  options.max()
}

type Few = Int where 0 <= it <= 8

test "no other merging keeps more bands, and each holds its own people" (few: [(Few, Few); 8]) {
  counts = few.map(pair => (Size(pair.0), Size(pair.1)))
  parts = cohorts_of(counts)
  published = publish(parts, 5)
  expect published.map(chart => chart.cohorts.size) == most_safe_bands(counts)
  if published is some(chart) {
    for cohort in chart.cohorts {
      inside = parts.filter(part => cohort.ages.has(part.ages.first))
      expect cohort.female == inside.sum(part => part.female)
      expect cohort.male == inside.sum(part => part.male)
      expect cohort.years == cohort.ages.width()
    }
  }
}

test "a small band before a cut joins the one before it, and not the one after" {
  counts: List<(Size, Size)> = [(9, 9), (1, 1), (8, 8)]
  expect outcome(counts) == "0–4: 9/9, 5–14: 9/9"
  expect outcome(counts, [10]) == "0–9: 10/10, 10–14: 8/8"
}

test "a cut is given up if a whole stretch beside it is too small" {
  expect outcome([(9, 9), (1, 1), (8, 8), (7, 7)], [5, 10]) == "0–4: 9/9, 5–14: 9/9, 15–19: 7/7"
  expect outcome([(9, 9), (8, 8), (2, 9), (2, 9)], [10]) == "0–4: 9/9, 5–19: 12/26"
  expect outcome([(2, 90), (2, 90)], [5]) == "withheld"
}

// Joins neighboring groups of bands, from the youngest up, until each group is large enough.
fn joined_until_safe(groups: [List<Cohort>]) -> List<List<Cohort>> {
  var joined = List<List<Cohort>>(), open = List<Cohort>()
  for group in groups {
    open.extend(group)
    if open.sum(c => c.female) >= 5 and open.sum(c => c.male) >= 5 {
      joined.push(replace(edit open, []))
    }
  }

  if not joined.is_empty() { joined[joined.size - 1].extend(open) }
  joined
}

test "whole stretches are merged first, and then the bands inside each" (
  few: [(Few, Few, Bool); 12],
) {
  parts = cohorts_of(few.map(band => (Size(band.0), Size(band.1))))
  var cuts = List<Age>(), stretches = List<List<Cohort>>()
  for at, part in parts {
    if few[at].2 { cuts.push(part.ages.first) }
    if few[at].2 or at == 0 { stretches.push([]) }
    stretches[stretches.size - 1].push(part)
  }

  expected = joined_until_safe(stretches)
    .flat_map(stretch => joined_until_safe(stretch.map(part => [part])))
    .map(group => Cohort {
      ages: Band { first: group[0].ages.first, last: group[group.size - 1].ages.last },
      years: 5 * group.size,
      female: group.sum(part => part.female),
      male: group.sum(part => part.male),
    })

  published = publish(parts, 5, cuts.reversed())
  expect (published is none) == expected.is_empty()
  if published is some(chart) { expect chart.cohorts == expected }
}
