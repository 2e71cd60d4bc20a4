// The pyramid as a plain table, for reading the figures in a terminal.
import unicode
import ./certainty { Certainty }
import ./heaping
import ./planning { Requirement }
import ./pyramid { Pyramid }

const headings: List<Text> = ["Age", "Female", "Male"]

// True if `text` starts as a table does, however wide its columns are.
pub fn is_earlier_result(text: Str) -> Bool {
  first_line = text.cut('\n').0
  first_line.split(' ').filter(word => not word.is_empty()).join(" ") == headings.join(" ")
}

pub fn render(pyramid: Pyramid) -> Text {
  key = Certainty.all
    .filter(grade => grade != :counted)
    .map(grade => "{grade.mark} {grade.meaning}")
  var text = "{counts_table(pyramid)}\n{key.join(", ")}\n\n{heaping_table(pyramid)}"
  if not pyramid.requirements.is_empty() { text.add("\n{needs_table(pyramid.requirements)}") }
  if planning.range_note(pyramid.requirements) is some(note) { text.add("\n{note}\n") }
  text
}

fn counts_table(pyramid: Pyramid) -> Text {
  var rows: List<List<Text>> = [headings]
  for at, cohort in pyramid.published.cohorts {
    rows.push([cohort.ages.label(), pyramid.figure(at, :female), pyramid.figure(at, :male)])
  }

  rows.push(["All", pyramid.total(:female).with_commas(), pyramid.total(:male).with_commas()])
  unicode.format_table(rows, [:left, :right, :right])
}

fn heaping_table(pyramid: Pyramid) -> Text {
  var rows: List<List<Text>> = [["Whipple's index", "Female", "Male"]]
  for site in pyramid.sites {
    rows.push([site.name, heaping.describe(site.female), heaping.describe(site.male)])
  }

  unicode.format_table(rows, [:left, :left, :left])
}

fn needs_table(requirements: [Requirement]) -> Text {
  var rows: List<List<Text>> = [["Need", "Amount", "Basis"]]
  for shown in requirements { rows.push([shown.name, shown.amount(), shown.basis.name]) }
  unicode.format_table(rows, [:left, :right, :left])
}
