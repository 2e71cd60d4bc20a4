// Carries what's known of the counts in the common bands over to the cohorts that are made of them.
part of pyramid

proof fn cohorts_match_counts(cohorts: [Cohort], bands: [Band], counts: [Int], sex: Sex) {
  require cohorts.size == bands.size, counts.size == bands.size
  require every at, cohort in cohorts {
    cohort.ages == bands[at] and cohort.people(sex) == counts[at]
  }

  claim every span: Band { privacy.is_whole(span, cohorts) == is_run_of(span, bands) }
  claim every span: Band {
    privacy.people_in(span, cohorts, sex) == placed_in(span, counts, bands)
  }
}
