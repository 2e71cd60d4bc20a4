import ./ages { Years }
import ./helpers { band }
import ./tallies { People }

fn cohort(people: Size, years: Size) -> Cohort {
  Cohort { ages: band("0+"), years, female: 1, male: people }
}

fn labels(people: Size, years: Size) -> Text {
  scale = Scale.fitting([cohort(people, years)])
  List.filled_by(scale.ticks + 1, tick => scale.tick_label(tick)).join(" ")
}

test "the axis has round steps, from a handful of people to billions" {
  expect labels(1500, 5) == "0 50 100 150 200 250 300"
  expect labels(1501, 5) == "0 100 200 300 400"
  expect labels(5, 90) == "0 0.01 0.02 0.03 0.04 0.05 0.06"
  expect labels(tallies.max_people, 1).ends_with(" 10,000,000,000")
}

test "the same people over twice the years make half the length" {
  scale = Scale.fitting([cohort(1500, 5)])
  expect scale.bar_length(cohort(1500, 5), :male) == full_length
  expect scale.bar_length(cohort(1500, 10), :male) == full_length / 2
}

test "the longest bar fits, and fills over half of the axis" (people: People, years: Years) {
  length = Scale.fitting([cohort(people, years)]).bar_length(cohort(max(people, 1), years), :male)
  expect full_length / 2 < length <= full_length
}
