// Why adding up the rows' shares keeps everyone within their own row's ages.
part of redistribution

// True if `counts` has just the people of `rows`, each in a band that their row allows.
spec fn is_placing(counts: [Int], bands: [Band], rows: [Row]) -> Bool {
  counts.size == bands.size
    and (every count in counts { count >= 0 })
    and counts.sum() == rows.sum(row => row.people)
    and every span: Band {
      if is_run_of(span, bands) {
        recorded_in(span, rows) <= placed_in(span, counts, bands) <= reaching_into(span, rows)
      }
    }
}

proof fn place_next(
  before: [Int],
  shares: [Int],
  after: [Int],
  bands: [Band],
  rows: [Row],
  row: Row,
) {
  require before.size == bands.size, shares.size == bands.size, after.size == bands.size
  require every at in 0..bands.size { after[at] == before[at] + shares[at] }
  require shares.sum() == row.people, every share in shares { share >= 0 }
  require every at, band in bands { band.overlaps(row.ages) or shares[at] == 0 }
  require is_placing(before, bands, rows)
  claim is_placing(after, bands, rows + [row])

  placings_add(before, shares, after, bands)
  prove every span: Band {
    if is_run_of(span, bands) {
      recorded_in(span, [row]) <= placed_in(span, shares, bands) <= reaching_into(span, [row])
    }
  } by {
    place_one(span, shares, bands, row)
  }
}

proof fn place_one(span: Band, shares: [Int], bands: [Band], row: Row) {
  require shares.size == bands.size, is_run_of(span, bands)
  require shares.sum() == row.people, every share in shares { share >= 0 }
  require every at, band in bands { band.overlaps(row.ages) or shares[at] == 0 }
  claim 0 <= placed_in(span, shares, bands) <= row.people
  claim if span.contains(row.ages) { placed_in(span, shares, bands) == row.people }
  claim if not span.overlaps(row.ages) { placed_in(span, shares, bands) == 0 }
}

pub proof fn placings_add(before: [Int], more: [Int], after: [Int], bands: [Band]) {
  require before.size == bands.size, more.size == bands.size, after.size == bands.size
  require every at in 0..bands.size { after[at] == before[at] + more[at] }
  claim every span: Band {
    placed_in(span, after, bands) == placed_in(span, before, bands) + placed_in(span, more, bands)
  }
}

proof fn nobody_else_reaches(rows: [Row]) {
  claim every span: Band {
    if divides_nobody(span, rows) { reaching_into(span, rows) == recorded_in(span, rows) }
  }
}

proof fn everyone_is_recorded(rows: [Row]) {
  claim every span: Band {
    if holds_everyone(span, rows) {
      recorded_in(span, rows) == rows.sum(row => row.people)
        and reaching_into(span, rows) == rows.sum(row => row.people)
    }
  }
}
