// Why a counted need covers its people. An estimate may put people on the wrong side of a line
// between two bands, but only where they get the same low and high rate on both sides.
part of planning

spec fn younger_than(end: Int, people: [Age]) -> Int { people.count(age => age < end) }

spec fn given_below(end: Int, need: Need, people: [Age], sex: Sex) -> Int {
  people.sum(age => if age < end { need.rate(sex, age) } else { 0 })
}

pub proof fn sums_cover(need: Need, cohorts: [Cohort], people: [Age], sex: Sex) {
  require cohorts.size > 0, privacy.are_consecutive(cohorts), cohorts[0].ages.first == 0
  require cohorts[cohorts.size - 1].ages.is_open()
  require people.size == cohorts.sum(cohort => cohort.people(sex))
  require every at in 1..cohorts.size {
    if changes_at(at, need, cohorts, sex) {
      spec younger = Band { first: 0, last: cohorts[at - 1].ages.last }
      people.count(age => younger.has(age)) == privacy.people_in(younger, cohorts, sex)
    }
  }

  claim exact_low_sum(need, cohorts, sex)
    <= need.given_to(people, sex)
    <= exact_high_sum(need, cohorts, sex)

  prove every at in 1..cohorts.size {
    if changes_at(at, need, cohorts, sex) {
      younger_than(cohorts[at].ages.first, people) == cohorts[..at].sum(c => c.people(sex))
    }
  } by {
    privacy.youngest_are_whole(cohorts, at - 1)
  }

  sums_cover_up_to(cohorts.size - 1, need, cohorts, people, sex)
  prove younger_than(ages.max_age + 1, people) == people.size
}

proof fn sums_cover_up_to(last: Int, need: Need, cohorts: [Cohort], people: [Age], sex: Sex) {
  require 0 <= last < cohorts.size, privacy.are_consecutive(cohorts), cohorts[0].ages.first == 0
  require every at in 1..cohorts.size {
    if changes_at(at, need, cohorts, sex) {
      younger_than(cohorts[at].ages.first, people) == cohorts[..at].sum(c => c.people(sex))
    }
  }

  spec band = cohorts[last].ages
  spec done = cohorts[..last + 1]
  spec misplaced = younger_than(band.last + 1, people) - done.sum(c => c.people(sex))
  claim exact_low_sum(need, done, sex) + need.rates_in(band, sex).low * misplaced
    <= given_below(band.last + 1, need, people, sex)
  claim given_below(band.last + 1, need, people, sex)
    <= exact_high_sum(need, done, sex) + need.rates_in(band, sex).high * misplaced

  rates_cover(band, need, people, sex)
  if last > 0 { sums_cover_up_to(last - 1, need, cohorts, people, sex) }
}

proof fn rates_cover(band: Band, need: Need, people: [Age], sex: Sex) {
  spec inside = younger_than(band.last + 1, people) - younger_than(band.first, people)
  spec given =
    given_below(band.last + 1, need, people, sex) - given_below(band.first, need, people, sex)
  claim need.rates_in(band, sex).low * inside <= given <= need.rates_in(band, sex).high * inside

  if people.size > 0 { rates_cover(band, need, people[..people.size - 1], sex) }
}
