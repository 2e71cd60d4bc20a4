// Works out how much of each need the camp has, from its published figures.
part proofs/planning

import ./ages { Age, Band }
import ./certainty { Evidence, is_settled_at }
import ./needs { Need }
import ./privacy { Cohort }
import ./tallies { Sex, Site }

pub type Basis = counted | estimated

// What's published of one need. `low` and `high` are the same unless it's a range.
pub data Requirement { name: Text, low: Int, high: Int, basis: Basis }

pub fn Requirement.amount(self) -> Text {
  if @low == @high { @low.with_commas() } else { "{@low.with_commas()}–{@high.with_commas()}" }
}

// The line that follows the table of needs, if there's a range in it.
pub fn range_note(requirements: [Requirement]) -> Text? {
  if requirements.all(shown => shown.low == shown.high) { return none }
  "A range means that ages were merged for privacy."
}

pub spec fn exact_low_sum(need: Need, cohorts: [Cohort], sex: Sex) -> Int {
  cohorts.sum(cohort => need.rates_in(cohort.ages, sex).low * cohort.people(sex))
}

pub spec fn exact_high_sum(need: Need, cohorts: [Cohort], sex: Sex) -> Int {
  cohorts.sum(cohort => need.rates_in(cohort.ages, sex).high * cohort.people(sex))
}

// True if the name and the amount are those that anyone would get from `need` and `cohorts`.
pub spec fn Requirement.follows_from(self, need: Need, cohorts: [Cohort]) -> Bool {
  low = exact_low_sum(need, cohorts, :female) + exact_low_sum(need, cohorts, :male)
  high = exact_high_sum(need, cohorts, :female) + exact_high_sum(need, cohorts, :male)
  @name == need.name and need.rounds_up_to(low, @low) and need.rounds_up_to(high, @high)
}

// True if the cohort `at` and the one before it differ in their low or high rate.
pub spec fn changes_at(at: Int, need: Need, cohorts: [Cohort], sex: Sex) -> Bool {
  0 < at < cohorts.size
    and need.rates_in(cohorts[at - 1].ages, sex) != need.rates_in(cohorts[at].ages, sex)
}

// True if no broad row or guessed age reaches across a line at which the rates change.
pub spec fn is_counted(need: Need, cohorts: [Cohort], sites: [Site], sex: Sex) -> Bool {
  every at in 1..cohorts.size {
    if changes_at(at, need, cohorts, sex) {
      is_settled_at(Band { first: 0, last: cohorts[at - 1].ages.last }, sites, sex)
    }
  }
}

// The sites' rows only decide each basis. An amount that came from them could reveal a small count.
pub fn work_out(wanted: [Need], cohorts: [Cohort], sites: [Site]) -> List<Requirement> {
  claim result.size == wanted.size and every at, need in wanted {
    result[at].follows_from(need, cohorts)
      and (result[at].basis is :counted)
        == (is_counted(need, cohorts, sites, :female) and is_counted(need, cohorts, sites, :male))
  }

  if wanted.is_empty() { return [] }

  female_crossed = crossed_ends(cohorts, sites, :female)
  male_crossed = crossed_ends(cohorts, sites, :male)
  wanted.map(need => {
    is_estimated = changes_at_any(female_crossed, need, cohorts, :female)
      or changes_at_any(male_crossed, need, cohorts, :male)
    Requirement {
      name: need.name,
      low: need.round_up(low_sum(need, cohorts, :female) + low_sum(need, cohorts, :male)),
      high: need.round_up(high_sum(need, cohorts, :female) + high_sum(need, cohorts, :male)),
      basis: if is_estimated { :estimated } else { :counted },
    }
  })
}

fn low_sum(need: Need, cohorts: [Cohort], sex: Sex) -> Int {
  claim result == exact_low_sum(need, cohorts, sex)

  cohorts.sum(cohort => need.rates_in(cohort.ages, sex).low * cohort.people(sex))
}

fn high_sum(need: Need, cohorts: [Cohort], sex: Sex) -> Int {
  claim result == exact_high_sum(need, cohorts, sex)

  cohorts.sum(cohort => need.rates_in(cohort.ages, sex).high * cohort.people(sex))
}

// For each cohort, whether a broad row or a guessed age reaches across the line at its end.
fn crossed_ends(cohorts: [Cohort], sites: [Site], sex: Sex) -> List<Bool> {
  claim result.size == cohorts.size and every at, cohort in cohorts {
    result[at] == not is_settled_at(Band { first: 0, last: cohort.ages.last }, sites, sex)
  }

  evidence = Evidence(sites, sex)
  cohorts.map(cohort => evidence.leaves_open(Band { first: 0, last: cohort.ages.last }))
}

// True if the low or the high rate changes at one of the lines that are crossed.
fn changes_at_any(crossed: [Bool], need: Need, cohorts: [Cohort], sex: Sex) -> Bool {
  any at in 1..cohorts.size {
    crossed[at - 1]
      and need.rates_in(cohorts[at - 1].ages, sex) != need.rates_in(cohorts[at].ages, sex)
  }
}
