// Carries what's known of the counts in the common bands over to the cohorts that are made of them.
part of pyramid

proof fn cohorts_match_counts(cohorts: [Cohort], bands: [Band], counts: [Int], sex: Sex) {
  require cohorts.size == bands.size, counts.size == bands.size
  require every at, cohort in cohorts {
    cohort.ages == bands[at] and cohort.people(sex) == counts[at]
  }

  claim every span: Band { privacy.is_whole(span, cohorts) == is_run_of(span, bands) }
  claim every span: Band {
    privacy.people_in(span, cohorts, sex) == placed_in(span, counts, bands)
  }
}

proof fn counted_sums_cover(need: Need, pyramid: Pyramid, sites: [Site], people: [Age], sex: Sex) {
  spec shown = pyramid.published.cohorts

  require fits_tallies(people, sites, sex), is_counted(need, shown, sites, sex)
  require shown.sum(cohort => cohort.people(sex)) == recorded(sites, sex)
  require every span: Band {
    if privacy.is_whole(span, shown) and is_settled_at(span, sites, sex) {
      is_exact(privacy.people_in(span, shown, sex), span, sites, sex)
    }
  }

  claim planning.exact_low_sum(need, shown, sex)
    <= need.given_to(people, sex)
    <= planning.exact_high_sum(need, shown, sex)

  prove every at in 1..shown.size {
    privacy.is_whole(Band { first: 0, last: shown[at - 1].ages.last }, shown)
  } by {
    privacy.youngest_are_whole(shown, at - 1)
  }

  planning.sums_cover(need, shown, people, sex)
}
