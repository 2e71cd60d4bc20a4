// Says which published figures rest on estimates. It gives only a grade, because the number of
// estimated people in a figure is a count too, and may be too small to publish.
import ./ages { Band }
import ./heaping
import ./tallies { Row, Sex, Site }

pub table Certainty | mark: Str | meaning: Str {
  counted           | ""        | "counted"
  partly_estimated  | "*"       | "partly estimated"
  mostly_estimated  | "**"      | "mostly estimated"
}

// What's known of the ages of one sex: every site's rows, with guessed ages widened to five years.
pub type Evidence { rows: List<Row> }

pub fn Evidence.new(sites: [Site], sex: Sex) -> Evidence {
  var rows = List<Row>()
  for site in sites {
    split = heaping.split_guesses(site.rows(sex))
    rows.extend(split.believed)
    rows.extend(split.guessed)
  }

  Evidence { rows }
}

// Grades the figure `people`, which is published for `band`. It's an estimate if it depends on how
// a row was divided, so merging the bands that a row was divided among makes it exact again.
pub fn Evidence.grade(self, band: Band, people: Size) -> Certainty {
  if not @rows.any(row => is_divided_by(row, band)) { return :counted }

  certain = @rows.sum(row => if band.contains(row.ages) { row.people } else { 0 })
  if 2 * certain >= people { :partly_estimated } else { :mostly_estimated }
}

fn is_divided_by(row: Row, band: Band) -> Bool {
  row.people > 0 and band.overlaps(row.ages) and not band.contains(row.ages)
}
