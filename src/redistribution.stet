// Moves one site's people of one sex from its own bands into the common ones.
part proofs/redistribution

import ./ages { Band, Bands }
import ./apportion { apportion }
import ./curve
import ./heaping { fewest_in, is_settled_at, most_in }
import ./tallies { Row, divides_nobody, holds_everyone, reaching_into, recorded_in }

// True if `span` is made of whole bands.
pub spec fn is_run_of(span: Band, bands: [Band]) -> Bool {
  every band in bands { not span.divides(band) }
}

// The people that `counts` has in those of `bands` that are inside `span`.
pub spec fn placed_in(span: Band, counts: [Int], bands: [Band]) -> Int {
  range_list(0, bands.size)
    .sum(at => if span.contains(bands[at]) { counts.get(at) else 0 } else { 0 })
}

// Returns the number of people in each of `bands`, with any heaping smoothed out.
pub fn redistribute(rows: [Row], bands: Bands) -> List<Int> {
  // The site's total is preserved.
  claim result.sum() == rows.sum(row => row.people)
  claim result.size == bands.size and every count in result { count >= 0 }

  // Nobody is moved into or out of any run of bands, except as far as their row allows.
  claim every span: Band {
    if is_run_of(span, bands) {
      fewest_in(span, rows) <= placed_in(span, result, bands) <= most_in(span, rows)
    }
  }

  // Nobody is put in a band that's below the site's youngest age or above its oldest.
  claim every span: Band {
    if is_run_of(span, bands) and holds_everyone(span, rows) {
      placed_in(span, result, bands) == result.sum()
    }
  }

  // A count that needed no estimate is what the site recorded.
  claim every span: Band {
    if is_run_of(span, bands) and is_settled_at(span, rows) {
      divides_nobody(span, rows) and placed_in(span, result, bands) == recorded_in(span, rows)
    }
  }

  split = heaping.split_guesses(rows)
  prove every span: Band { is_settled_at(span, rows) == split.is_settled_at(span) }
  proof nobody_else_reaches(split.believed)
  proof nobody_else_reaches(split.guessed)
  proof everyone_is_recorded(split.believed)
  proof everyone_is_recorded(split.guessed)

  pieces = split.believed + split.guessed
  var counts = List.filled(bands.size, 0)
  for at, row in pieces {
    invariant is_placing(counts, bands, pieces[..at])

    is_guessed = at >= split.believed.size
    weights = if is_guessed {
      curve.even_weights(row.ages)
    } else {
      curve.year_weights(row, split.believed)
    }

    shares = spread(row, weights, bands)
    spec before = counts
    add_counts(edit counts, shares)
    proof place_next(before, shares, counts, bands, pieces[..at], row)
    prove pieces[..at + 1] == pieces[..at] + [row]
  }

  prove is_placing(counts, bands, pieces)
  counts
}

// Divides a row's people among `bands`, given a weight for each of the row's years.
fn spread(row: Row, year_weights: [Size], bands: Bands) -> List<Int> {
  claim result.sum() == row.people
  claim result.size == bands.size and every share in result { share >= 0 }

  // Nobody is put in a band that their row rules out.
  claim every at, band in bands {
    if not band.overlaps(row.ages) { result[at] == 0 }
  }

  apportion(row.people, bands.map(band => weight_within(band, row.ages, year_weights)))
}

fn weight_within(band: Band, row_ages: Band, year_weights: [Size]) -> Size {
  if not band.overlaps(row_ages) { return 0 }
  first = max(band.first, row_ages.first) - row_ages.first
  last = min(band.last, row_ages.last) - row_ages.first
  year_weights[first..=last].sum()
}

pub fn add_counts(edit counts: List<Int>, more: [Int]) {
  require counts.size == more.size
  claim counts.size == more.size
    and every at in 0..more.size { counts[at] == (old counts)[at] + more[at] }
  claim counts.sum() == (old counts).sum() + more.sum()

  for at, count in more { counts[at] += count }
}
