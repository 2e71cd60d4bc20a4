import ./helpers { Scheme, SmallThreshold, bands, random_camp }

// A line's cells, which have at least two spaces between them.
fn cells(line: Str) -> List<Text> {
  line.split_text("  ").filter(cell => not cell.is_empty()).map(cell => "{cell.trim()}")
}

test "any camp's table has its figures, each under its sex" (
  seed: u32,
  scheme: Scheme,
  threshold: SmallThreshold,
) {
  built = pyramid.build(random_camp(seed), bands(scheme.starts), threshold) else return
  cohorts = built.published.cohorts
  var expected: List<List<Text>> = [["Age", "Female", "Male"]]
  for at, cohort in cohorts {
    expected.push([
      cohort.ages.label(),
      "*".repeat(Int(built.grade(at, :female))) + cohort.female.with_commas(),
      "*".repeat(Int(built.grade(at, :male))) + cohort.male.with_commas(),
    ])
  }

  expected.push([
    "All",
    cohorts.sum(c => c.female).with_commas(),
    cohorts.sum(c => c.male).with_commas(),
  ])
  expected.push(["* partly estimated, ** mostly estimated"])
  expected.push(["Whipple's index", "Female", "Male"])
  for site in built.sites {
    expected.push([site.name, heaping.describe(site.female), heaping.describe(site.male)])
  }

  expect render(built).lines().filter(line => not line.is_empty()).map(line => cells(line))
    == expected
}
