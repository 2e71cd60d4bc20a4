import ./helpers { amid_all_ages, band, row, site }

fn grade(rows: [Row], ages: Str, people: Size) -> Certainty {
  Evidence.new(rows.map(row => site([row], [])), :female).grade(band(ages), people)
}

test "a figure made of whole rows is counted" {
  expect grade([row("5-7", 4), row("9", 4), row("10+", 4)], "5-9", 8) == :counted
  expect grade([row("60+", 9)], "55+", 9) == :counted
  expect grade([row("5", 9), row("0-17", 0)], "5-9", 9) == :counted
}

test "a figure is mostly estimated once over half of it comes from divided rows" {
  expect grade([row("5", 10), row("0-9", 20)], "5-9", 20) == :partly_estimated
  expect grade([row("5", 10), row("0-9", 22)], "5-9", 21) == :mostly_estimated
}

test "a figure is an estimate even if a divided row gave it nobody" {
  expect grade([row("95", 6), row("60+", 100)], "95+", 6) == :partly_estimated
}

test "guessed round ages make estimates of the bands on both sides" {
  evidence = Evidence.new([site(amid_all_ages([row("30", 100)]), [])], :female)
  expect evidence.grade(band("25-29"), 40) == :mostly_estimated
  expect evidence.grade(band("30-34"), 60) == :mostly_estimated
  expect evidence.grade(band("18-59"), 100) == :counted
}
