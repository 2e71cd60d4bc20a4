// Merges bands until every count is large enough to publish.
import ./ages { Band }
import ./tallies { Sex }

// The smallest count that may be published.
pub type Threshold = Int where it >= 1

// The people in one band of the chart. `years` is how many years of age its bars span.
pub data Cohort { ages: Band, years: Size, female: Size, male: Size }

pub fn Cohort.people(self, sex: Sex) -> Size {
  match sex {
    :female => @female
    :male => @male
  }
}

// Only this module can make one, so what's drawn from it has always been through `publish`.
pub type Published { pub readonly threshold: Threshold, pub readonly cohorts: List<Cohort> }
  // No published count is below the threshold.
  claim every cohort in @cohorts { cohort.female >= @threshold and cohort.male >= @threshold }
  claim @cohorts.size > 0

// Returns none if the chart has to be withheld. Going from the youngest, each band ends as soon as
// it's large enough, which keeps as many bands as possible. A small remainder joins the last band.
pub fn publish(cohorts: [Cohort], threshold: Threshold) -> Published? {
  // The chart is withheld only if even one band for all ages would be too small.
  claim (result is none)
    == (cohorts.sum(c => c.female) < threshold or cohorts.sum(c => c.male) < threshold)

  // Merging loses nobody, and keeps the years that the bars span.
  claim if result is some(published) {
    published.threshold == threshold
      and published.cohorts.sum(c => c.female) == cohorts.sum(c => c.female)
      and published.cohorts.sum(c => c.male) == cohorts.sum(c => c.male)
      and published.cohorts.sum(c => c.years) == cohorts.sum(c => c.years)
  }

  var merged = List<Cohort>(), too_small: Cohort? = none
  for at, cohort in cohorts {
    invariant every done in merged { done.female >= threshold and done.male >= threshold }
    invariant if too_small is some(rest) { rest.female < threshold or rest.male < threshold }
    invariant merged.sum(c => c.female) + (too_small?.female else 0)
      == cohorts[..at].sum(c => c.female)
    invariant merged.sum(c => c.male) + (too_small?.male else 0) == cohorts[..at].sum(c => c.male)
    invariant merged.sum(c => c.years) + (too_small?.years else 0)
      == cohorts[..at].sum(c => c.years)

    candidate = if too_small is some(younger) { join(younger, cohort) } else { cohort }
    if candidate.female >= threshold and candidate.male >= threshold {
      merged.push(candidate)
      too_small = none
    } else {
      too_small = candidate
    }
  }

  last = try merged.pop()
  merged.push(if too_small is some(oldest) { join(last, oldest) } else { last })
  Published { threshold, cohorts: merged }
}

pub fn join(younger: Cohort, older: Cohort) -> Cohort {
  Cohort {
    ages: Band { first: younger.ages.first, last: older.ages.last },
    years: younger.years + older.years,
    female: younger.female + older.female,
    male: younger.male + older.male,
  }
}
