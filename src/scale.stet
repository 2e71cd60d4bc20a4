// The horizontal scale. A bar's length is its people per year of age, and its height is its years,
// so its area is its people.
import ./ages
import ./privacy { Cohort }
import ./tallies { Sex }

// The length of the whole axis, in hundredths of a pixel.
pub const full_length = 32_000

const max_ticks = 6

// An axis with `ticks` steps. A step is in thousandths of a person per year, since a small group in
// a wide band has less than one.
pub data Scale { step: Int, ticks: Int } where step > 0, ticks > 0

// The finest scale with round steps on which every bar fits.
pub fn Scale.fitting(cohorts: [Cohort]) -> Scale {
  var longest = 1
  for cohort in cohorts {
    for sex in Sex.all {
      longest = max(longest, (1000 * cohort.people(sex)).ceil_div(cohort.years))
    }
  }

  var power_of_ten = 1
  loop {
    for digit in [1, 2, 5] {
      step = digit * power_of_ten
      if step * max_ticks >= longest { return Scale { step, ticks: longest.ceil_div(step) } }
    }

    power_of_ten *= 10
  }
}

// In hundredths of a pixel.
pub fn Scale.bar_length(self, cohort: Cohort, sex: Sex) -> Int {
  require cohort.years > 0

  // Length times years is proportional to the people, to within the last unit of length.
  claim result * cohort.years * @step * @ticks <= cohort.people(sex) * 1000 * full_length
  claim cohort.people(sex) * 1000 * full_length < (result + 1) * cohort.years * @step * @ticks

  cohort.people(sex) * 1000 * full_length / (cohort.years * @step * @ticks)
}

// The bar of two merged bands is never longer than both of theirs.
pub proof fn merging_never_inflates(scale: Scale, younger: Cohort, older: Cohort, sex: Sex) {
  require younger.years > 0, older.years > 0, younger.ages.last < older.ages.first

  // These hold in any chart, and keep the sums in range.
  require younger.years + older.years <= 2 * ages.max_age
  require max(younger.female + older.female, younger.male + older.male) <= tallies.max_people
  claim scale.bar_length(privacy.join(younger, older), sex)
    <= max(scale.bar_length(younger, sex), scale.bar_length(older, sex))
}

// How far along the axis a tick is, in hundredths of a pixel.
pub fn Scale.tick_length(self, tick: Int) -> Int { tick * full_length / @ticks }

type Thousandths = Decimal(3)

// The people per year at a tick.
pub fn Scale.tick_label(self, tick: Int) -> Text {
  Thousandths.units(tick * @step).text().without_trailing_zeros().with_commas()
}
