import random
import ./heaping
import ./helpers { Scheme, SmallThreshold, bands, needs_in, random_camp, random_needs, row, site }
import ./pyramid
import ./tallies { Row }

fn outcome(female: [Row], male: [Row], needed: [Text]) -> Text {
  built = pyramid.build([site(female, male)], bands("0"), 5, needs_in(needed))
    else panic("both sexes have enough")
  built.requirements.map(shown => "{shown.amount()} {shown.basis.name}").join(", ")
}

test "a sum is rounded up once, and not for each band or sex" {
  rows = [row("0-9", 10), row("10+", 10)]
  expect outcome(rows, rows, ["A,all,0-9,1,40", "A,all,10+,1,40", "B,all,0+,1.001,40"])
    == "1 counted, 2 counted"
}

test "a sum that's whole isn't rounded up" {
  // In floating point, 1.1 times 50 is just over 55.
  expect outcome([row("0+", 50)], [row("0+", 50)], ["A,f,0+,1.1,1"]) == "55 counted"
}

test "ages that nobody has still count toward a band's low rate" {
  rows = [row("30", 9)]
  expect outcome(rows, rows, ["A,all,0-129,1,1"]) == "0–18 counted"
}

test "a broad row of nobody, or of the other sex, leaves a need counted" {
  female = [row("0-4", 9), row("5-14", 0), row("15+", 9)]
  expect outcome(female, [row("0+", 900)], ["A,f,0-9,1,1"]) == "9 counted"
}

test "a change in only the low rate, or only the high one, makes a need estimated" {
  // Age 10 is merged into 10+, and the row 0-19 reaches across the line below it.
  rows = [row("0-19", 20), row("20+", 20)]
  expect outcome(rows, rows, ["A,all,0-9,1,1", "A,all,10,{each(0, 2)},1", "A,all,11+,1,1"])
    .ends_with(" estimated")
}

// The rate of each age, in thousandths for each `per` people.
fn rates_by_age(need: Need, sex: Sex) -> List<Int> {
  var rates = List.filled(131, 0)
  for ration in need.rations {
    if ration.sex is some(only) and only != sex { continue }
    for age in ration.ages.first..=ration.ages.last { rates[age] += ration.amount }
  }

  rates
}

fn rounded_up(sum: Int, need: Need) -> Int {
  sum / (1000 * need.per) + if sum % (1000 * need.per) > 0 { 1 } else { 0 }
}

fn reaches_across(age: Int, sites: [Site], sex: Sex) -> Bool {
  sites.any(site => {
    (site.rows(sex) + heaping.split_guesses(site.rows(sex)).guessed).any(
      row => row.people > 0 and row.ages.first < age <= row.ages.last
    )
  })
}

// A slow model, which takes the amount from the published figures alone.
fn by_hand(need: Need, cohorts: [Cohort], sites: [Site]) -> Requirement {
  var low = 0, high = 0, basis = Basis.counted
  for sex in Sex.all {
    rates = rates_by_age(need, sex)
    var younger: (Int, Int)? = none
    for cohort in cohorts {
      in_order = rates[cohort.ages.first..=cohort.ages.last].sorted()
      ends = (in_order[0], in_order[in_order.size - 1])
      low += ends.0 * cohort.people(sex)
      high += ends.1 * cohort.people(sex)
      if younger is some(other)
          and other != ends
          and reaches_across(cohort.ages.first, sites, sex) {
        basis = :estimated
      }

      younger = ends
    }
  }

  Requirement { name: need.name, low: rounded_up(low, need), high: rounded_up(high, need), basis }
}

test "anyone can work out the amounts from the needs and the published figures" (
  seed: u32,
  scheme: Scheme,
  threshold: SmallThreshold,
) {
  (camp, wanted) = (random_camp(seed), random_needs(seed))
  built = pyramid.build(camp, bands(scheme.starts), threshold, wanted) else return
  expect built.requirements == wanted.map(need => by_hand(need, built.published.cohorts, camp))
}

test "a counted need covers its people, wherever in their rows their ages are" (
  seed: u32,
  scheme: Scheme,
  threshold: SmallThreshold,
) {
  (camp, wanted) = (random_camp(seed), random_needs(seed))
  built = pyramid.build(camp, bands(scheme.starts), threshold, wanted) else return
  for at, need in wanted {
    var least = 0, most = 0
    for sex in Sex.all {
      rates = rates_by_age(need, sex)
      for row in camp.flat_map(site => copy site.rows(sex)) {
        possible = rates[row.ages.first..=row.ages.last].sorted()
        least += row.people * possible[0]
        most += row.people * possible[possible.size - 1]
      }
    }

    shown = built.requirements[at]
    if shown.basis is :counted {
      expect shown.low <= rounded_up(least, need) and rounded_up(most, need) <= shown.high
    }
  }
}

test "a ration that's the same for everyone is one counted number" (
  seed: u32,
  scheme: Scheme,
  threshold: SmallThreshold,
) {
  var rng = random.new(seed)
  cut = 1 + rng.below(130)
  wanted = needs_in(["Water,all,0-{cut - 1},15,1", "Water,f,{cut}+,15,1", "Water,m,{cut}+,15,1"])
  built = pyramid.build(random_camp(seed), bands(scheme.starts), threshold, wanted) else return
  liters = 15 * (built.total(:female) + built.total(:male))
  expect built.requirements
    == [Requirement { name: "Water", low: liters, high: liters, basis: :counted }]
}
