// Merges bands until every count is large enough to publish.
part proofs/privacy

import ./ages { Age, Band, Years }
import ./tallies { People, Sex }

// The smallest count that may be published.
pub type Threshold = Int where it >= 1

// The people in one band of the chart. `years` is how many years of age its bars span.
pub data Cohort { ages: Band, years: Years, female: People, male: People }

pub fn Cohort.people(self, sex: Sex) -> People {
  match sex {
    :female => @female
    :male => @male
  }
}

// The bars are as tall as the label says. An open band's label has no end to compare with.
pub spec fn Cohort.spans_its_ages(self) -> Bool {
  @ages.is_open() or @ages.first + @years == @ages.last + 1
}

// The age that the bars are drawn up to.
pub spec fn Cohort.top(self) -> Int { @ages.first + @years }

// Each band starts the year after the one before it ends, so none overlap or leave a gap.
pub spec fn are_consecutive(cohorts: [Cohort]) -> Bool {
  every at in 1..cohorts.size { cohorts[at].ages.first == cohorts[at - 1].ages.last + 1 }
}

// True if `span` is made of whole cohorts, as one cohort's ages are, or a run of them.
pub spec fn is_whole(span: Band, cohorts: [Cohort]) -> Bool {
  every cohort in cohorts { not span.divides(cohort.ages) }
}

pub spec fn people_in(span: Band, cohorts: [Cohort], sex: Sex) -> Int {
  cohorts.sum(cohort => if span.contains(cohort.ages) { cohort.people(sex) } else { 0 })
}

// Both start at the same age, end at the same age, and are drawn up to the same age.
pub spec fn has_same_ends(merged: [Cohort], parts: [Cohort]) -> Bool {
  if merged.size == 0 or parts.size == 0 { return merged.size == parts.size }
  oldest = merged[merged.size - 1]
  oldest_part = parts[parts.size - 1]
  merged[0].ages.first == parts[0].ages.first
    and oldest.ages.last == oldest_part.ages.last
    and oldest.top() == oldest_part.top()
}

// A merged band, or a run of them, is made of whole parts and has just their people.
pub spec fn keeps_people_in_place(merged: [Cohort], parts: [Cohort]) -> Bool {
  every span: Band {
    if is_whole(span, merged) {
      is_whole(span, parts)
        and every sex: Sex { people_in(span, merged, sex) == people_in(span, parts, sex) }
    }
  }
}

// True if one of the parts inside `merged` has at least as many people per year as it does.
pub spec fn has_denser_part(merged: Cohort, parts: [Cohort], sex: Sex) -> Bool {
  any part in parts {
    merged.ages.contains(part.ages)
      and merged.people(sex) * part.years <= part.people(sex) * merged.years
  }
}

// Only this module can make one, so what's drawn from it has always been through `publish`.
pub type Published { pub readonly threshold: Threshold, pub readonly cohorts: List<Cohort> }
  // No published count is below the threshold.
  claim every cohort in @cohorts { cohort.female >= @threshold and cohort.male >= @threshold }
  claim @cohorts.size > 0
  claim are_consecutive(@cohorts) and every cohort in @cohorts { cohort.spans_its_ages() }

// Returns none if the chart has to be withheld. The whole stretches between `cuts` are merged
// first, by the rule that `merge` has for bands, and then the bands inside each resulting stretch.
pub fn publish(cohorts: [Cohort], threshold: Threshold, cuts: [Age] = []) -> Published? {
  proved require are_consecutive(cohorts) and every cohort in cohorts { cohort.spans_its_ages() }

  // The chart is withheld only if even one band for all ages would be too small.
  claim (result is none)
    == (cohorts.sum(c => c.female) < threshold or cohorts.sum(c => c.male) < threshold)

  // Merging loses nobody, and keeps the years that the bars span.
  claim if result is some(published) {
    published.threshold == threshold
      and published.cohorts.sum(c => c.female) == cohorts.sum(c => c.female)
      and published.cohorts.sum(c => c.male) == cohorts.sum(c => c.male)
      and published.cohorts.sum(c => c.years) == cohorts.sum(c => c.years)
  }

  // It covers the same ages, and moves nobody to another band's.
  claim if result is some(published) {
    has_same_ends(published.cohorts, cohorts) and keeps_people_in_place(published.cohorts, cohorts)
  }

  // Each published count is the sum of the bands that its label covers.
  claim if result is some(published) {
    every band in published.cohorts {
      is_whole(band.ages, cohorts)
        and every sex: Sex { band.people(sex) == people_in(band.ages, cohorts, sex) }
    }
  }

  // However many bands become one, it has no more people per year than the densest of them.
  claim if result is some(published) {
    every band in published.cohorts {
      every sex: Sex { has_denser_part(band, cohorts, sex) }
    }
  }

  var merged = List<Cohort>(), start = 0
  for at, cohort in cohorts {
    invariant 0 <= start <= at
    invariant every done in merged { done.female >= threshold and done.male >= threshold }
    invariant start == 0 or are_enough(cohorts[start..], threshold)
    invariant merged.sum(c => c.female) == cohorts[..start].sum(c => c.female)
    invariant merged.sum(c => c.male) == cohorts[..start].sum(c => c.male)
    invariant merged.sum(c => c.years) == cohorts[..start].sum(c => c.years)
    invariant is_merging(merged, cohorts[..start])

    if cuts.has(cohort.ages.first)
        and are_enough(cohorts[start..at], threshold)
        and are_enough(cohorts[at..], threshold) {
      stretch = try merge(cohorts[start..at], threshold)
      proof take_stretch(merged, stretch, cohorts, start, at)
      merged.append(stretch)
      start = at
    }
  }

  last_stretch = try merge(cohorts[start..], threshold)
  proof take_stretch(merged, last_stretch, cohorts, start, cohorts.size)
  merged.append(last_stretch)
  prove is_merging(merged, cohorts)
  proof each_stands_alone(merged)
  Published { threshold, cohorts: merged }
}

fn are_enough(cohorts: [Cohort], threshold: Threshold) -> Bool {
  cohorts.sum(c => c.female) >= threshold and cohorts.sum(c => c.male) >= threshold
}

// Going from the youngest, each band ends as soon as it's large enough, which keeps as many bands
// as possible. A small remainder joins the last band. Returns none if there's no band for it to
// join.
fn merge(cohorts: [Cohort], threshold: Threshold) -> List<Cohort>? {
  proved require are_consecutive(cohorts) and every cohort in cohorts { cohort.spans_its_ages() }

  claim (result is none)
    == (cohorts.sum(c => c.female) < threshold or cohorts.sum(c => c.male) < threshold)
  claim if result is some(bands) {
    bands.size > 0
      and (every band in bands { band.female >= threshold and band.male >= threshold })
      and bands.sum(c => c.female) == cohorts.sum(c => c.female)
      and bands.sum(c => c.male) == cohorts.sum(c => c.male)
      and bands.sum(c => c.years) == cohorts.sum(c => c.years)
      and is_merging(bands, cohorts)
  }

  var merged = List<Cohort>(), too_small: Cohort? = none
  for at, cohort in cohorts {
    invariant every done in merged { done.female >= threshold and done.male >= threshold }
    invariant if too_small is some(rest) { rest.female < threshold or rest.male < threshold }
    invariant merged.sum(c => c.female) + (too_small?.female else 0)
      == cohorts[..at].sum(c => c.female)
    invariant merged.sum(c => c.male) + (too_small?.male else 0) == cohorts[..at].sum(c => c.male)
    invariant merged.sum(c => c.years) + (too_small?.years else 0)
      == cohorts[..at].sum(c => c.years)
    invariant is_merging(with_rest(merged, too_small), cohorts[..at])

    candidate = if too_small is some(younger) { join(younger, cohort) } else { cohort }
    prove is_merging(merged + [candidate], cohorts[..at + 1]) by {
      take_next(with_rest(merged, too_small), cohorts, at)
      if too_small is some(younger) {
        join_last(merged, younger, cohort, candidate, cohorts[..at + 1])
      }
    }

    if candidate.female >= threshold and candidate.male >= threshold {
      merged.push(candidate)
      too_small = none
    } else {
      too_small = candidate
    }
  }

  last = try merged.pop()
  top_band = if too_small is some(oldest) { join(last, oldest) } else { last }
  prove is_merging(merged + [top_band], cohorts) by {
    if too_small is some(oldest) { join_last(merged, last, oldest, top_band, cohorts) }
  }

  merged.push(top_band)
  merged
}

fn join(younger: Cohort, older: Cohort) -> Cohort {
  Cohort {
    ages: Band { first: younger.ages.first, last: older.ages.last },
    years: younger.years + older.years,
    female: younger.female + older.female,
    male: younger.male + older.male,
  }
}
