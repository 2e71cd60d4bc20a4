// Moves one site's people of one sex from its own bands into the common ones.
import ./ages { Band, Bands }
import ./apportion { apportion }
import ./curve
import ./heaping
import ./tallies { Row }

// Returns the number of people in each of `bands`, with any heaping smoothed out.
pub fn redistribute(rows: [Row], bands: Bands) -> List<Int> {
  // The site's total is preserved.
  claim result.sum() == rows.sum(row => row.people)
  claim result.size == bands.size and every count in result { count >= 0 }

  split = heaping.split_guesses(rows)
  var counts = List.filled(bands.size, 0)
  for row in split.believed {
    add_counts(edit counts, spread(row, curve.year_weights(row, split.believed), bands))
  }

  for row in split.guessed {
    add_counts(edit counts, spread(row, curve.even_weights(row.ages), bands))
  }

  counts
}

// Divides a row's people among `bands`, given a weight for each of the row's years.
fn spread(row: Row, year_weights: [Size], bands: Bands) -> List<Int> {
  claim result.sum() == row.people
  claim result.size == bands.size and every share in result { share >= 0 }

  // Nobody is put in a band that their row rules out.
  claim every at, band in bands {
    if not band.overlaps(row.ages) { result[at] == 0 }
  }

  apportion(row.people, bands.map(band => weight_within(band, row.ages, year_weights)))
}

fn weight_within(band: Band, row_ages: Band, year_weights: [Size]) -> Size {
  if not band.overlaps(row_ages) { return 0 }
  first = max(band.first, row_ages.first) - row_ages.first
  last = min(band.last, row_ages.last) - row_ages.first
  year_weights[first..=last].sum()
}

pub fn add_counts(edit counts: List<Int>, more: [Int]) {
  require counts.size == more.size
  claim counts.size == more.size
    and every at in 0..more.size { counts[at] == (old counts)[at] + more[at] }
  claim counts.sum() == (old counts).sum() + more.sum()

  for at, count in more { counts[at] += count }
}
