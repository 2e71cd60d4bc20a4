import ./helpers { bands, row, site }
import ./tallies { Row }

fn drawn(female: [Row], male: [Row], title: Str = "Camp") -> Text {
  built =
    pyramid.build([site(female, male)], bands("0,5,10,15,20"), 5) else panic("there are enough")
  render(built, title)
}

data Bar { x: F64, y: F64, width: F64, height: F64, fill: Text }

fn attribute(tag: Str, name: Str) -> Str {
  (tag.cut_text(" {name}=\"").1 else panic("a bar has {name}")).cut('"').0
}

fn number(tag: Str, name: Str) -> F64 {
  attribute(tag, name).to_float() else panic("it's a number")
}

// Reads one side's bars back from the SVG, youngest first, without the legend's three samples.
fn bars_in(svg: Str, side: Side) -> List<Bar> {
  tags = svg.lines().filter(line => line.contains("url(#{side.name}-"))
  tags[..tags.size - 3].reversed().map(tag => Bar {
    x: number(tag, "x"),
    y: number(tag, "y"),
    width: number(tag, "width"),
    height: number(tag, "height"),
    fill: attribute(tag, "fill"),
  })
}

test "bars are back to back, youngest at the bottom, with area in proportion to people" {
  // The 2 girls aged 5-9 merge that band with the next, and 20+ spans the 70 years to 90.
  svg = drawn(
    [row("0-4", 100), row("5-9", 2), row("10-14", 98), row("15-19", 50), row("20+", 700)],
    [row("0-4", 25), row("5-9", 100), row("10-14", 100), row("15-19", 5), row("20+", 70)],
  )
  female = bars_in(svg, :right)
  male = bars_in(svg, :left)
  area_per_person = 112.0
  expect female.map(bar => bar.width * bar.height / area_per_person) == [100.0, 100.0, 50.0, 700.0]
  expect male.map(bar => bar.width * bar.height / area_per_person) == [25.0, 200.0, 5.0, 70.0]
  expect female.all(bar => bar.x == 512) and male.all(bar => bar.x + bar.width == 448)
  for at in 1..4 { expect female[at].y + female[at].height == female[at - 1].y }
  expect male.map(bar => bar.y) == female.map(bar => bar.y)
}

test "estimated bars are striped, and their figures are marked" {
  svg = drawn([row("0-4", 11), row("5-14", 24)], [row("0-4", 13), row("5-9", 14), row("10-14", 15)])
  expect bars_in(svg, :right).map(bar => bar.fill)
    == ["url(#right-counted)", "url(#right-mostly_estimated)", "url(#right-mostly_estimated)"]
  expect bars_in(svg, :left).all(bar => bar.fill == "url(#left-counted)")
  expect svg.contains(">11<") and svg.count(">**12<") == 2
}

test "the picture says nothing about the counts inside a merged band" {
  expect drawn([row("0-4", 9), row("5", 1), row("12", 6)], [row("0-4", 9), row("104", 5)])
    == drawn([row("0-4", 9), row("5", 4), row("19", 3)], [row("0-4", 9), row("6", 2), row("16", 3)])
}

test "the title can't inject markup" {
  svg = drawn([row("1", 9)], [row("1", 9)], "<script> & \u{1}")
  expect svg.contains("&lt;script&gt; &amp; \u{fffd}") and not svg.contains("<script")
}

test "the notes give the threshold, the top of the open band and each site's heaping" {
  svg = drawn([row("30", 40), row("31", 10)], [row("0+", 900)])
  expect svg.contains("fewer than 5.") and svg.contains("The band 0+ is drawn up to age 90.")
  expect svg.lines()
    .any(line => line.contains("x=\"660\"") and line.contains(">400 very rough, smoothed<"))
  expect svg.lines().any(line => line.contains("x=\"400\"") and line.contains(">not measured<"))
}
