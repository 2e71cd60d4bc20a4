// Says which published figures rest on estimates. It gives only a grade, because the number of
// estimated people in a figure is a count too, and may be too small to publish.
import ./ages { Band }
import ./heaping
import ./tallies { Row, Sex, Site, divides_nobody }

pub table Certainty | mark: Str | meaning: Str {
  counted           | ""        | "counted"
  partly_estimated  | "*"       | "partly estimated"
  mostly_estimated  | "**"      | "mostly estimated"
}

// What's known of the ages of one sex: every site's rows, with guessed ages widened to five years.
pub type Evidence { rows: List<Row> }

pub spec fn Evidence.settles(self, span: Band) -> Bool { divides_nobody(span, @rows) }

// True if no site's rows leave it open who's inside `span`.
pub spec fn is_settled_at(span: Band, sites: [Site], sex: Sex) -> Bool {
  every site in sites { heaping.is_settled_at(span, site.rows(sex)) }
}

pub fn Evidence.new(sites: [Site], sex: Sex) -> Evidence {
  claim every span: Band { result.settles(span) == is_settled_at(span, sites, sex) }

  var rows = List<Row>()
  for at, site in sites {
    invariant every span: Band {
      divides_nobody(span, rows) == is_settled_at(span, sites[..at], sex)
    }

    split = heaping.split_guesses(site.rows(sex))
    rows.extend(split.believed)
    rows.extend(split.guessed)
  }

  Evidence { rows }
}

// True if a broad row or a guessed age reaches across one of the ends of `span`.
pub fn Evidence.leaves_open(self, span: Band) -> Bool {
  claim result == not @settles(span)

  @rows.any(row => is_divided_by(row, span))
}

// Grades the figure `people`, which is published for `band`. It's an estimate if it depends on how
// a row was divided, so merging the bands that a row was divided among makes it exact again.
pub fn Evidence.grade(self, band: Band, people: Size) -> Certainty {
  claim (result is :counted) == @settles(band)

  if not @leaves_open(band) { return :counted }

  certain = @rows.sum(row => if band.contains(row.ages) { row.people } else { 0 })
  if 2 * certain >= people { :partly_estimated } else { :mostly_estimated }
}

fn is_divided_by(row: Row, band: Band) -> Bool {
  row.people > 0 and band.overlaps(row.ages) and not band.contains(row.ages)
}
