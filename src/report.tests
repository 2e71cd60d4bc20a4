import ./helpers {
  Scheme, SmallThreshold, amid_all_ages, bands, random_camp, random_needs, row, site,
}

// A line's cells, which have at least two spaces between them.
fn cells(line: Str) -> List<Text> {
  line.split_text("  ").filter(cell => not cell.is_empty()).map(cell => "{cell.trim()}")
}

test "any camp's table has its figures, each under its sex" (
  seed: u32,
  scheme: Scheme,
  threshold: SmallThreshold,
) {
  built = pyramid.build(random_camp(seed), bands(scheme.starts), threshold) else return
  cohorts = built.published.cohorts
  var expected: List<List<Text>> = [["Age", "Female", "Male"]]
  for at, cohort in cohorts {
    expected.push([
      cohort.ages.label(),
      "*".repeat(Int(built.grade(at, :female))) + cohort.female.with_commas(),
      "*".repeat(Int(built.grade(at, :male))) + cohort.male.with_commas(),
    ])
  }

  expected.push([
    "All",
    cohorts.sum(c => c.female).with_commas(),
    cohorts.sum(c => c.male).with_commas(),
  ])
  expected.push(["* partly estimated, ** mostly estimated"])
  expected.push(["Whipple's index", "Female", "Male"])
  for quality in built.sites {
    expected.push([quality.name, heaping.describe(quality.female), heaping.describe(quality.male)])
  }

  expect is_earlier_result(render(built))
  expect render(built).lines().filter(line => not line.is_empty()).map(line => cells(line))
    == expected
}

test "any camp's table ends with its needs, and explains a range just if there is one" (
  seed: u32,
  scheme: Scheme,
) {
  built = pyramid.build(random_camp(seed), bands(scheme.starts), 5, random_needs(seed)) else return
  var expected: List<List<Text>> = [[], ["Need", "Amount", "Basis"]]
  for shown in built.requirements {
    amount: List<Int> = if shown.high > shown.low { [shown.low, shown.high] } else { [shown.low] }
    expected.push([shown.name, amount.map(n => n.with_commas()).join("–"), "{shown.basis.name}"])
  }

  if built.requirements.any(shown => shown.high > shown.low) {
    expected.extend([[], ["A range means that ages were merged for privacy."]])
  }

  expect render(built).lines().last_items(expected.size).map(line => cells(line)) == expected
}

type Women = Int where 30 <= it <= 150
type HidingThreshold = Int where 2 <= it <= 30

// A reader who knows the total tries every split, and keeps those that would give the same table.
test "the table never singles out a count of round or other ages that's below the threshold" (
  women: Women,
  threshold: HidingThreshold,
) {
  tables = List.filled_by(women + 1, round => {
    camp = [site(amid_all_ages([row("30", round), row("31", women - round)]), [row("0+", 99)])]
    render(pyramid.build(camp, bands("0"), threshold) else panic("both sexes have enough"))
  })

  for round, shown in tables {
    if min(round, women - round) < threshold { expect tables.count(other => other == shown) > 1 }
  }
}
