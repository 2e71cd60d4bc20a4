// The pyramid's figures as CSV, for a spreadsheet. No cell needs quotes, or holds outside text.
import ./pyramid { Pyramid }

// Ages take two columns, since a spreadsheet turns 5-9 into a date.
const header = "first_age,last_age,female,male,female_basis,male_basis\n"

// True if `text` starts as the figures do.
pub fn is_earlier_result(text: Str) -> Bool { text.cut('\n').0 == header.trim() }

pub fn render(pyramid: Pyramid) -> Text {
  // After the header, there's a line for each published band, in order, and nothing else.
  claim result == header.bytes + first_lines(pyramid, pyramid.published.cohorts.size)

  var text: Text = header
  for at in 0..pyramid.published.cohorts.size {
    invariant text == header.bytes + first_lines(pyramid, at)

    text.add(line(pyramid, at))
  }

  text
}

fn line(pyramid: Pyramid, at: Size) -> Text {
  cohort = pyramid.published.cohorts[at]
  last_age = if cohort.ages.is_open() { "" } else { "{cohort.ages.last}" }
  female_basis = pyramid.grade(at, :female).meaning
  male_basis = pyramid.grade(at, :male).meaning
  "{cohort.ages.first},{last_age},{cohort.female},{cohort.male},{female_basis},{male_basis}\n"
}

spec fn first_lines(pyramid: Pyramid, count: Int) -> [u8] {
  at = count - 1
  cohort = pyramid.published.cohorts.get(at) else return []
  first_lines(pyramid, at)
    + "{cohort.ages.first},".bytes
    + (if cohort.ages.last < 130 { "{cohort.ages.last}".bytes } else { [] })
    + ",{cohort.people(:female)},{cohort.people(:male)}".bytes
    + ",{basis(pyramid.grade(at, :female).mark)},{basis(pyramid.grade(at, :male).mark)}\n".bytes
}

// The words for a mark on the chart.
spec fn basis(mark: Str) -> Str {
  match mark {
    "*" => "partly estimated"
    "**" => "mostly estimated"
    else => "counted"
  }
}
