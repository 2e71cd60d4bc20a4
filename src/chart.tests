import random
import ./helpers { Scheme, SmallThreshold, bands, needs_in, random_camp, random_needs, row, site }
import ./report
import ./picture { Picture, Rect, Words }
import ./tallies { Row, Site }

fn drawn(female: [Row], male: [Row], title: Str = "Camp") -> Text {
  built =
    pyramid.build([site(female, male)], bands("0,5,10,15,20"), 5) else panic("there are enough")
  render(built, title)
}

// Reads one side's bars back from the SVG, youngest first.
fn bars_in(svg: Str, side: Side) -> List<Rect> {
  Picture.read(svg).bars().filter(bar => bar.fill.starts_with("url(#{side.name}-"))
}

test "bars are back to back, youngest at the bottom, with area in proportion to people" {
  // The 2 girls aged 5-9 merge that band with the next, and 20+ spans the 70 years to 90.
  svg = drawn(
    [row("0-4", 100), row("5-9", 2), row("10-14", 98), row("15-19", 50), row("20+", 700)],
    [row("0-4", 25), row("5-9", 100), row("10-14", 100), row("15-19", 5), row("20+", 70)],
  )
  female = bars_in(svg, :right)
  male = bars_in(svg, :left)
  area_per_person = 112.0
  expect female.map(bar => bar.width * bar.height / area_per_person) == [100.0, 100.0, 50.0, 700.0]
  expect male.map(bar => bar.width * bar.height / area_per_person) == [25.0, 200.0, 5.0, 70.0]
  expect female.all(bar => bar.x == 512) and male.all(bar => bar.x + bar.width == 448)
  for at in 1..4 { expect female[at].y + female[at].height == female[at - 1].y }
  expect male.map(bar => bar.y) == female.map(bar => bar.y)
}

test "estimated bars are striped, and their figures are marked" {
  svg = drawn([row("0-4", 11), row("5-14", 24)], [row("0-4", 13), row("5-9", 14), row("10-14", 15)])
  expect bars_in(svg, :right).map(bar => bar.fill)
    == ["url(#right-counted)", "url(#right-mostly_estimated)", "url(#right-mostly_estimated)"]
  expect bars_in(svg, :left).all(bar => bar.fill == "url(#left-counted)")
  expect svg.contains(">11<") and svg.count(">**12<") == 2
}

test "the picture says nothing about the counts inside a merged band" {
  expect drawn([row("0-4", 9), row("5", 1), row("12", 6)], [row("0-4", 9), row("104", 5)])
    == drawn([row("0-4", 9), row("5", 4), row("19", 3)], [row("0-4", 9), row("6", 2), row("16", 3)])
}

test "the picture doesn't say how many are estimated, or how many are behind an index" {
  // Both have 78 females aged 5+ and an index of 400. Of those 78, 10 or 20 are estimated, and the
  // index is measured on 50 or 55.
  male = [row("0-4", 9), row("70", 5)]
  one = drawn([row("0-9", 20), row("30", 40), row("31", 10), row("70", 18)], male)
  other = drawn([row("0-14", 30), row("30", 44), row("31", 11), row("91", 3)], male)
  expect one == other
  expect [">5+<", ">**10<", ">*78<", ">400 very rough, smoothed<"].all(text => one.contains(text))
}

// Moves people from just below each round age to just above it, wherever both are in one published
// band and within the site's ages. That crosses the line between two five-year bands, and changes
// neither heaping nor any slope.
fn shifted(edit rng: random.Rng, rows: [Row], built: Pyramid) -> List<Row> {
  var moved = copy rows
  if not rows.all(r => r.ages.is_single_year()) { return moved }

  for round in 5..=125 by 5 {
    if not built.published.cohorts.any(c => c.ages.has(round - 2) and c.ages.has(round + 2)) {
      continue
    }

    if not rows.any(r => r.people > 0 and r.ages.first >= round + 2) { continue }

    from = rows.find_where(r => r.ages.first == round - 1) else continue
    to = rows.find_where(r => r.ages.first == round + 2) else continue
    people = rng.below(rows[from].people + 1)
    moved[from].people -= people
    moved[to].people += people
  }

  moved
}

test "moving people inside any camp's merged bands changes neither the picture nor the table" (
  seed: u32,
  threshold: SmallThreshold,
) {
  var rng = random.new(seed), other_camp = List<Site>()
  camp = random_camp(seed)
  five_years = bands(Scheme.five_year.starts)
  one = pyramid.build(camp, five_years, threshold) else return
  for each_site in camp {
    female = shifted(edit rng, each_site.rows(:female), one)
    other_camp.push(site(female, shifted(edit rng, each_site.rows(:male), one), each_site.name))
  }

  // Moving people up can give the oldest ages enough for a band of their own, which is no secret.
  other = pyramid.build(other_camp, five_years, threshold) else panic("it has the same totals")
  if other.published.cohorts.size > one.published.cohorts.size { return }
  expect render(one, "Camp") == render(other, "Camp")
  expect report.render(one) == report.render(other)
}

test "the title can't inject markup" {
  svg = drawn([row("1", 9)], [row("1", 9)], "<script> & \u{1}")
  expect svg.contains("&lt;script&gt; &amp; \u{fffd}") and not svg.contains("<script")
}

test "the notes give the threshold, the top of the open band and each site's heaping" {
  svg = drawn([row("28", 5), row("30", 40), row("32", 5)], [row("0+", 900)])
  expect svg.contains("fewer than 5.") and svg.contains("The band 0+ is drawn up to age 90.")
  expect svg.lines()
    .any(line => line.contains("x=\"660\"") and line.contains(">400 very rough, smoothed<"))
  expect svg.lines().any(line => line.contains("x=\"400\"") and line.contains(">not measured<"))
}

// The words on one side of the ages. A sex's side is the one that has its heading.
fn is_on_side_of(heading: Words, x: F64) -> Bool { (x < 480) == (heading.x < 480) }

fn check_side(picture: Picture, built: Pyramid, sex: Sex) {
  cohorts = built.published.cohorts
  counts = cohorts.map(cohort => if sex is :female { cohort.female } else { cohort.male })
  heading =
    picture.find("{if sex is :female { "Female" } else { "Male" }} {counts.sum().with_commas()}")
  bars = picture.bars().filter(bar => is_on_side_of(heading, bar.x))
  ticks = picture.ticks().filter(tick => is_on_side_of(heading, tick.x))
  year_height = bars[0].height / F64(cohorts[0].years)
  expect bars.size == cohorts.size and ticks.size >= 2

  for at, bar in bars {
    (start, tip) = if heading.x < 480 {
      (bar.x + bar.width, bar.x)
    } else {
      (bar.x, bar.x + bar.width)
    }

    expect bar.height == year_height * F64(cohorts[at].years)
    expect at == 0 or bar.y + bar.height == bars[at - 1].y

    // Level with the bar are its ages, its figure just past its tip, and the other sex's figure.
    [left, middle, right] = picture.words_level_with(bar) else panic("a band has three labels")
    figure = if heading.x < 480 { left } else { right }
    expect middle.text == cohorts[at].ages.label() and middle.x == 480
    expect figure.text == "{"*".repeat(Int(built.grade(at, sex)))}{counts[at].with_commas()}"
    expect 0 < (figure.x - start).abs() - bar.width < 8 and (figure.x - tip).abs() < 8
    expect figure.anchor == if heading.x < 480 { "end" } else { "start" }
    expect picture.key_for(bar).count("*") == figure.text.count("*")

    // Measured against any tick, the bar gives its people per year. A tick is drawn on the pixel
    // before its exact place, and a bar is rounded down to a hundredth of one.
    per_year = F64(counts[at]) / F64(cohorts[at].years)
    expect (ticks[0].x - start).abs() < 0.001 and ticks[0].value == 0
    for tick in ticks[1..] {
      distance = (tick.x - start).abs()
      expect distance * per_year / tick.value < bar.width + 0.011
      expect (distance + 1) * per_year / tick.value > bar.width
    }

    expect bar.width < (ticks[ticks.size - 1].x - start).abs() + 0.001
  }
}

test "any camp's picture reads as its figures" (
  seed: u32,
  scheme: Scheme,
  threshold: SmallThreshold,
) {
  built = pyramid.build(random_camp(seed), bands(scheme.starts), threshold) else return
  picture = Picture.read(render(built, "Camp"))
  for sex in Sex.all { check_side(picture, built, sex) }
  expect picture.is_within_its_page()

  cohorts = built.published.cohorts
  people = cohorts.sum(cohort => cohort.female + cohort.male)
  sites = if built.sites.size == 1 { "1 intake site" } else { "{built.sites.size} intake sites" }
  expect picture.words[1].text == "{people.with_commas()} people from {sites}"

  // The open band's note gives the age that its bar's height reaches.
  top = cohorts.sum(cohort => cohort.years)
  expect picture.words.any(words => words.text.ends_with("+ is drawn up to age {top}."))
  expect picture.words.any(words => words.text.ends_with(" fewer than {threshold}."))

  for quality in built.sites {
    expect picture.cell(quality.name, "Female") == heaping.describe(quality.female)
    expect picture.cell(quality.name, "Male") == heaping.describe(quality.male)
  }
}

test "the axis gives people per year, on both sides" {
  // The longest bar has 100 people in five years.
  picture = Picture.read(drawn([row("0-4", 100), row("5+", 9)], [row("0-4", 25), row("5+", 9)]))
  expect picture.ticks().map(tick => "{tick.value} at {tick.x}").join(", ")
    == "0 at 448, 5 at 368, 10 at 288, 15 at 208, 20 at 128, "
      + "0 at 512, 5 at 592, 10 at 672, 15 at 752, 20 at 832"
}

test "the more of a figure is estimated, the more of its bar is pale" {
  picture = Picture.read(drawn([row("1", 9)], [row("1", 9)]))
  side = each(Side.all)
  stripes = Certainty.all.map(grade => picture.striped_share("{side.name}-{grade.name}"))
  expect stripes[0] == 0 and 0 < stripes[1] < 0.5 and 0.5 < stripes[2] < 1
}

test "the picture has these words and no others" {
  svg = drawn([row("0-9", 20), row("30", 40), row("32", 10)], [row("0-4", 9), row("70", 5)], "East")
  expect Picture.read(svg).words.map(words => words.text.replace("&#39;", "'")).join("|")
    == [
      "East|84 people from 1 intake site|Age|Male 14|Female 70",
      "0|0.5|1|1.5|2|0|0.5|1|1.5|2",
      "5+|5|*60",
      "0–4|9|**10",
      "People per year of age|counted|* partly estimated|** mostly estimated",
      "Reading this chart",
      "Each figure is a number of people, and so is its bar's area. The band 5+ is drawn up to age 90.",
      "Estimates come from dividing a site's broader bands, or from smoothing guessed ages.",
      "For privacy, a band is merged with its neighbors if either sex has fewer than 5.",
      "Ages guessed to round numbers|Male|Female",
      "Gate|not measured|400 very rough, smoothed",
      "This is Whipple's index: 100 if ages ending in 0 or 5 aren't favored, and 500 if no others are given.",
      "Measuring it takes 30 people aged 23 to 62, recorded in single years.",
      "It's withheld unless at least 5 of them gave a round age and at least 5 didn't.",
    ].join("|")
}

test "any camp's needs are just below the key, as they are in the table" (
  seed: u32,
  scheme: Scheme,
  threshold: SmallThreshold,
) {
  wanted = random_needs(seed)
  built = pyramid.build(random_camp(seed), bands(scheme.starts), threshold, wanted) else return
  picture = Picture.read(render(built, "Camp"))
  for sex in Sex.all { check_side(picture, built, sex) }
  expect picture.is_within_its_page()

  printed = report.render(built).lines().filter(line => not line.is_empty()).map(line => "{line}")
  heading = printed.find_where(line => line.starts_with("Need")) else panic("there are needs")
  below_key = picture.lines_between("** mostly estimated", "Reading this chart")[1..]
  expect below_key.map(line => line.map(words => words.text).join(" "))
    == printed[heading..].map(line => line.words().list().join(" "))
  for line in below_key[..=wanted.size] {
    expect line.map(words => (words.x, words.anchor)) == below_key[0].map(w => (w.x, w.anchor))
  }
}

fn drawn_with_needs(needed: [Text]) -> Text {
  camp = [site([row("30", 9_999_999_995)], [row("30", 5)])]
  render(
    pyramid.build(camp, bands("0"), 5, needs_in(needed)) else panic("there are enough"),
    "Camp",
  )
}

test "a long name never runs into its amount" {
  name = "W".repeat(each(2, 16, 17, 30, 42, 43, 60, 200, 5000))
  (amount, shown) = each(("0", "0"), ("100000", "999,990,000,000,000–1,000,000,000,000,000"))
  younger = if amount == "0" { "0" } else { "99999" }
  picture =
    Picture.read(drawn_with_needs(["{name},all,0-9,{younger},1", "{name},all,10+,{amount},1"]))
  [_, figure, _] = picture.lines_between(name, "Reading this chart")[0] else panic("it has 3 cells")
  expect figure.text == shown and figure.anchor == "end"

  // No common font's digits are wider than two thirds of its size.
  figure_start = figure.x - F64(shown.char_count()) * 13 * 2 / 3
  expect picture.furthest_end(name) < picture.clipped_at(name) < figure_start
}

test "a need's name can't inject markup" {
  svg = drawn_with_needs(["<script> & {"x".repeat(each(1, 99))},all,0+,1,1"])
  expect svg.contains("&lt;script&gt; &amp; x") and not svg.contains("<script")
}
