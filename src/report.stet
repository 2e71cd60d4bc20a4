// The pyramid as a plain table, for reading the figures in a terminal.
import unicode
import ./heaping
import ./pyramid { Pyramid }

pub fn render(pyramid: Pyramid) -> Text { "{counts_table(pyramid)}\n{heaping_table(pyramid)}" }

fn counts_table(pyramid: Pyramid) -> Text {
  var rows: List<List<Text>> = [["Age", "Female", "Male"]]
  for cohort in pyramid.published.cohorts {
    rows.push([cohort.ages.label(), cohort.female.with_commas(), cohort.male.with_commas()])
  }

  rows.push(["All", pyramid.total(:female).with_commas(), pyramid.total(:male).with_commas()])
  unicode.format_table(rows, [:left, :right, :right])
}

fn heaping_table(pyramid: Pyramid) -> Text {
  var rows: List<List<Text>> = [["Whipple's index", "Female", "Male"]]
  for site in pyramid.sites {
    rows.push([site.name, heaping.describe(site.female), heaping.describe(site.male)])
  }

  unicode.format_table(rows, [:left, :left, :left])
}
