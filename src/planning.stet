// Works out how much of each need the camp has, from its published figures.
import ./ages { Band }
import ./certainty { Evidence }
import ./needs { Need }
import ./privacy { Cohort }
import ./tallies { Sex, Site }

pub type Basis = counted | estimated

// What's published of one need. `low` and `high` are the same unless it's a range.
pub data Requirement { name: Text, low: Int, high: Int, basis: Basis }

pub fn Requirement.amount(self) -> Text {
  if @low == @high { @low.with_commas() } else { "{@low.with_commas()}–{@high.with_commas()}" }
}

// The line that follows the table of needs, if there's a range in it.
pub fn range_note(requirements: [Requirement]) -> Text? {
  if requirements.all(shown => shown.low == shown.high) { return none }
  "A range means that ages were merged for privacy."
}

// The sites' rows only decide each basis. An amount that came from them could reveal a small count.
pub fn work_out(wanted: [Need], cohorts: [Cohort], sites: [Site]) -> List<Requirement> {
  if wanted.is_empty() { return [] }

  female_crossed = crossed_ends(cohorts, sites, :female)
  male_crossed = crossed_ends(cohorts, sites, :male)
  wanted.map(need => {
    is_estimated = changes_at_any(female_crossed, need, cohorts, :female)
      or changes_at_any(male_crossed, need, cohorts, :male)
    Requirement {
      name: need.name,
      low: need.round_up(low_sum(need, cohorts, :female) + low_sum(need, cohorts, :male)),
      high: need.round_up(high_sum(need, cohorts, :female) + high_sum(need, cohorts, :male)),
      basis: if is_estimated { :estimated } else { :counted },
    }
  })
}

fn low_sum(need: Need, cohorts: [Cohort], sex: Sex) -> Int {
  cohorts.sum(cohort => need.rates_in(cohort.ages, sex).low * cohort.people(sex))
}

fn high_sum(need: Need, cohorts: [Cohort], sex: Sex) -> Int {
  cohorts.sum(cohort => need.rates_in(cohort.ages, sex).high * cohort.people(sex))
}

// For each cohort, whether a broad row or a guessed age reaches across the line at its end.
fn crossed_ends(cohorts: [Cohort], sites: [Site], sex: Sex) -> List<Bool> {
  evidence = Evidence(sites, sex)
  cohorts.map(cohort => evidence.leaves_open(Band { first: 0, last: cohort.ages.last }))
}

// True if the low or the high rate changes at one of the lines that are crossed.
fn changes_at_any(crossed: [Bool], need: Need, cohorts: [Cohort], sex: Sex) -> Bool {
  any at in 1..cohorts.size {
    crossed[at - 1]
      and need.rates_in(cohorts[at - 1].ages, sex) != need.rates_in(cohorts[at].ages, sex)
  }
}
