// The pyramid's figures as CSV, for a spreadsheet. No cell needs quotes, or holds outside text.
import ./pyramid { Pyramid }

// Ages take two columns, since a spreadsheet turns 5-9 into a date.
const header = "first_age,last_age,female,male,female_basis,male_basis\n"

pub fn render(pyramid: Pyramid) -> Text {
  var text: Text = header
  for at in 0..pyramid.published.cohorts.size { text.add(line(pyramid, at)) }
  text
}

fn line(pyramid: Pyramid, at: Size) -> Text {
  cohort = pyramid.published.cohorts[at]
  last_age = if cohort.ages.is_open() { "" } else { "{cohort.ages.last}" }
  female_basis = pyramid.grade(at, :female).meaning
  male_basis = pyramid.grade(at, :male).meaning
  "{cohort.ages.first},{last_age},{cohort.female},{cohort.male},{female_basis},{male_basis}\n"
}
