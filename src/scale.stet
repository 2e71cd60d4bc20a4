// The horizontal scale. A bar's length is its people per year of age, and its height is its years,
// so its area is its people.
part proofs/scale

import ./ages { Age }
import ./privacy { Cohort, Threshold }
import ./tallies { Sex }

// The length of the whole axis, in hundredths of a pixel.
pub const full_length = 32_000

const max_ticks = 6

// In thousandths of a person per year, since a small group in a wide band has less than one.
type Step = Int where 1 <= it <= 1000 * tallies.max_people
type Ticks = Int where 1 <= it <= max_ticks

// An axis with `ticks` steps.
pub data Scale { step: Step, ticks: Ticks }

// The finest scale with round steps on which every bar fits.
pub fn Scale.fitting(cohorts: [Cohort]) -> Scale {
  claim every cohort in cohorts {
    every sex: Sex { result.bar_length(cohort, sex) <= full_length }
  }

  var longest = 1
  for at, cohort in cohorts {
    invariant longest >= 1
    invariant every done in cohorts[..at] {
      1000 * done.female <= longest * done.years and 1000 * done.male <= longest * done.years
    }

    for sex in Sex.all {
      longest = max(longest, (1000 * cohort.people(sex)).ceil_div(cohort.years))
    }
  }

  var power_of_ten = 1
  loop {
    for digit in [1, 2, 5] {
      step = digit * power_of_ten
      if step * max_ticks >= longest { return Scale { step, ticks: longest.ceil_div(step) } }
    }

    power_of_ten *= 10
  }
}

// In hundredths of a pixel.
pub fn Scale.bar_length(self, cohort: Cohort, sex: Sex) -> Int {
  claim never panics

  // Length times years is proportional to the people, to within the last unit of length.
  claim result * cohort.years * @step * @ticks <= cohort.people(sex) * 1000 * full_length
  claim cohort.people(sex) * 1000 * full_length < (result + 1) * cohort.years * @step * @ticks

  cohort.people(sex) * 1000 * full_length / (cohort.years * @step * @ticks)
}

// On any scale, a published bar is no longer than the longest of the bands that were merged into
// it.
pub proof fn merging_never_inflates(
  scale: Scale,
  parts: [Cohort],
  threshold: Threshold,
  cuts: [Age],
  sex: Sex,
) {
  require privacy.are_consecutive(parts), every part in parts { part.spans_its_ages() }
  claim if privacy.publish(parts, threshold, cuts) returns some(published) {
    every merged in published.cohorts {
      any part in parts {
        merged.ages.contains(part.ages)
          and scale.bar_length(merged, sex) <= scale.bar_length(part, sex)
      }
    }
  }

  prove every one: Cohort {
    every other: Cohort {
      if one.people(sex) * other.years <= other.people(sex) * one.years {
        scale.bar_length(one, sex) <= scale.bar_length(other, sex)
      }
    }
  } by {
    denser_is_longer(scale, one, other, sex)
  }
}

// How far along the axis a tick is, in hundredths of a pixel.
pub fn Scale.tick_length(self, tick: Int) -> Int { tick * full_length / @ticks }

// A bar reaches a tick if it has the tick's people per year, and doesn't pass it unless it has
// more.
pub proof fn ticks_measure_bars(scale: Scale, tick: Int, cohort: Cohort, sex: Sex) {
  require 0 <= tick <= scale.ticks

  spec at_tick = tick * scale.step * cohort.years
  claim if 1000 * cohort.people(sex) >= at_tick {
    scale.bar_length(cohort, sex) >= scale.tick_length(tick)
  }

  claim if 1000 * cohort.people(sex) <= at_tick {
    scale.bar_length(cohort, sex) <= scale.tick_length(tick)
  }
}

type Thousandths = Decimal(3)

// The people per year at a tick.
pub fn Scale.tick_label(self, tick: Int) -> Text {
  Thousandths.units(tick * @step).text().without_trailing_zeros().with_commas()
}
