// Why `publish` keeps its claims. It only ever takes the next band, joins its last two, or takes a
// stretch that was merged in that way.
part of privacy

spec fn with_rest(merged: [Cohort], rest: Cohort?) -> [Cohort] {
  if rest is some(last) { merged + [last] } else { merged }
}

spec fn is_merging(merged: [Cohort], parts: [Cohort]) -> Bool {
  opaque
  are_consecutive(merged)
    and (every cohort in merged { cohort.spans_its_ages() })
    and has_same_ends(merged, parts)
    and keeps_people_in_place(merged, parts)
    and every cohort in merged {
      every sex: Sex { has_denser_part(cohort, parts, sex) }
    }
}

proof fn take_next(merged: [Cohort], parts: [Cohort], at: Int) {
  require 0 <= at < parts.size, are_consecutive(parts), parts[at].spans_its_ages()
  require is_merging(merged, parts[..at])
  claim is_merging(merged + [parts[at]], parts[..at + 1])

  prove keeps_people_in_place(merged + [parts[at]], parts[..at] + [parts[at]])
}

proof fn take_stretch(merged: [Cohort], stretch: [Cohort], parts: [Cohort], start: Int, end: Int) {
  require 0 <= start <= end <= parts.size, are_consecutive(parts)
  require is_merging(merged, parts[..start]), is_merging(stretch, parts[start..end])
  claim is_merging(merged + stretch, parts[..end])

  prove parts[..end] == parts[..start] + parts[start..end]
  prove keeps_people_in_place(merged + stretch, parts[..start] + parts[start..end])
}

proof fn join_last(
  merged: [Cohort],
  younger: Cohort,
  older: Cohort,
  joined: Cohort,
  parts: [Cohort],
) {
  require is_merging(merged + [younger] + [older], parts)
  require joined.ages.first == younger.ages.first and joined.ages.last == older.ages.last
  require joined.years == younger.years + older.years
  require joined.female == younger.female + older.female
    and joined.male == younger.male + older.male
  claim is_merging(merged + [joined], parts)

  spec apart = merged + [younger] + [older]
  prove older.ages.first == younger.ages.last + 1
  prove keeps_people_in_place(merged + [joined], apart)
  prove every sex: Sex { has_denser_part(joined, parts, sex) } by {
    // The joined band's density is between those of its two halves.
    if younger.people(sex) * older.years <= older.people(sex) * younger.years {
      inherit_denser_part(joined, older, parts, sex)
    } else {
      inherit_denser_part(joined, younger, parts, sex)
    }
  }
}

proof fn inherit_denser_part(joined: Cohort, half: Cohort, parts: [Cohort], sex: Sex) {
  require joined.ages.contains(half.ages), has_denser_part(half, parts, sex)
  require joined.people(sex) * half.years <= half.people(sex) * joined.years
  claim has_denser_part(joined, parts, sex)
}

// No other cohort has any of a cohort's ages.
pub proof fn each_stands_alone(cohorts: [Cohort]) {
  require are_consecutive(cohorts)
  claim every cohort in cohorts {
    is_whole(cohort.ages, cohorts)
      and every sex: Sex { people_in(cohort.ages, cohorts, sex) == cohort.people(sex) }
  }

  ages_rise(cohorts)
}

// The ages from 0 to the end of a cohort have just that cohort and those before it.
pub proof fn youngest_are_whole(cohorts: [Cohort], last: Int) {
  require are_consecutive(cohorts), 0 <= last < cohorts.size

  spec span = Band { first: 0, last: cohorts[last].ages.last }
  claim is_whole(span, cohorts)
  claim every sex: Sex {
    people_in(span, cohorts, sex) == cohorts[..last + 1].sum(cohort => cohort.people(sex))
  }

  ages_rise(cohorts)
  prove every sex: Sex { people_in(span, cohorts[last + 1..], sex) == 0 }
}

proof fn ages_rise(cohorts: [Cohort]) {
  require are_consecutive(cohorts)
  claim every older in 0..cohorts.size {
    every younger in 0..older { cohorts[younger].ages.last < cohorts[older].ages.first }
  }

  if cohorts.size > 1 { ages_rise(cohorts[..cohorts.size - 1]) }
}
