// Draws the pyramid as SVG: males on the left, females on the right, and the ages between them.
import markup
import unicode
import ./certainty { Certainty }
import ./heaping
import ./planning { Requirement }
import ./pyramid { Pyramid }
import ./scale { Scale }
import ./tallies { Sex }

// Sizes in pixels.
const page_width = 960
const center = page_width / 2
const margin = 40
const half_gutter = 32
const line_height = 20
const min_year_height = 7
const min_bar_height = 16
const max_digit_width = 9
const column_gap = 20

// The table of needs has names at the margin, then amounts that end here, and then bases.
const need_amount_end = 630
const need_basis_x = 660

const ink = "#22303c"
const soft_ink = "#5b6975"
const rule_color = "#dfe4e8"

// How one sex is drawn. `direction` is the way that its bars grow, and `heaping_x` is where its
// column starts in the table of heaping.
table Side | sex: Sex | heading: Str | direction: Int | anchor: Str | color: Str | tint: Str
    | outline: Str | heaping_x: Int {
  left  | :male   | "Male"   | -1 | "end"   | "#1f6f8b" | "#dcedf3" | "#0f4356" | 400
  right | :female | "Female" | 1  | "start" | "#c8602b" | "#fbe8db" | "#843911" | 660
}

// The position that's `distance` pixels out from where this side's bars start.
fn Side.x(self, distance: Int) -> Int { center + @direction * (half_gutter + distance) }

type Length = Decimal(2)

fn pixels(hundredths: Int) -> Text { Length.units(hundredths).text().without_trailing_zeros() }

// The drawing so far, which reaches down to `y`.
type Page { shapes: Html = "", y: Int = 0 }

pub fn render(pyramid: Pyramid, title: Str) -> Text {
  var page = Page {}
  page.add_heading(pyramid, title)
  page.add_bars(pyramid)
  page.add_legend()
  if not pyramid.requirements.is_empty() { page.add_needs_table(pyramid.requirements) }
  page.add_notes(pyramid)
  page.add_heaping_table(pyramid)

  height = page.y + margin
  patterns = Side.all.flat_map(side => Certainty.all.map(grade => pattern(side, grade)))
  svg: Html = """
    <svg xmlns="http://www.w3.org/2000/svg" width="{page_width}" height="{height}" viewBox="0 0 {page_width} {height}" font-family="Helvetica, Arial, sans-serif">
    <title>{title}</title>
    <defs>
    {patterns}</defs>
    <rect width="{page_width}" height="{height}" fill="#fff"/>
    {page.shapes}</svg>

    """
  svg.xml()
}

// True if `text` starts as a chart does.
pub fn is_earlier_result(text: Str) -> Bool { text.starts_with("<svg") }

// The more of a figure is estimated, the wider its pale stripes are.
fn pattern(side: Side, grade: Certainty) -> Html {
  stripe = match grade {
    :counted => "0"
    :partly_estimated => "1.2"
    :mostly_estimated => "6"
  }

  """
    <pattern id="{side.name}-{grade.name}" width="7" height="7" patternUnits="userSpaceOnUse" patternTransform="rotate({45 * side.direction})"><rect width="7" height="7" fill="{side.color}"/><rect width="{stripe}" height="7" fill="{side.tint}"/></pattern>

    """
}

// An attribute that's none is left out of the SVG.
type Style {
  size: Int = 13,
  color: Str = ink,
  anchor: Str = "start",
  weight: Str? = "normal",
  clip_path: Literal? = none,
  length: Int? = none,  // The text is squeezed or stretched to this many pixels.
}

fn Page.add_text(edit self, x: Int, y: Int, text: Str, style: Style) {
  adjustment: Str? = if style.length is none { none } else { "spacingAndGlyphs" }
  @shapes.add("""
    <text x="{x}" y="{y}" font-size="{style.size}" font-weight="{style.weight}" text-anchor="{style.anchor}" fill="{style.color}" clip-path="{style.clip_path}" textLength="{style.length}" lengthAdjust="{adjustment}">{text}</text>

    """)
}

// `length` is in hundredths of a pixel, and runs outward from `start` in the side's direction.
fn Page.add_bar(
  edit self,
  side: Side,
  grade: Certainty,
  start: Int,
  length: Int,
  top: Int,
  height: Int,
) {
  left = min(100 * start, 100 * start + side.direction * length)
  @shapes.add("""
    <rect x="{pixels(left)}" y="{top}" width="{pixels(length)}" height="{height}" fill="url(#{side.name}-{grade.name})" stroke="{side.outline}" stroke-width="0.75"/>

    """)
}

fn Page.add_rule(edit self, x1: Int, y1: Int, x2: Int, y2: Int) {
  @shapes.add("""
    <line x1="{x1}" y1="{y1}" x2="{x2}" y2="{y2}" stroke="{rule_color}"/>

    """)
}

// The reader's font isn't known, so a letter's width is a guess, in tenths of the font's size. A
// roomy letter is a little wider than average, which allows for some capitals and digits.
table Letter | tenths: Int {
  average    | 5
  roomy      | 6
  widest     | 10
}

// The width in pixels of `count` such letters.
fn Letter.width_of(self, count: Int, size: Int) -> Int { @tenths * size * count / 10 }

// The largest font size, up to `size`, at which `text` is likely to fit in `width` pixels.
fn fitted_size(text: Str, size: Int, width: Int) -> Int {
  (10 * width / (Letter.roomy.tenths * max(unicode.display_width(text), 1))).clamp(1, size)
}

fn Page.add_heading(edit self, pyramid: Pyramid, title: Str) {
  size = fitted_size(title, 26, page_width - 2 * margin)
  @add_text(margin, 52, title, Style { size, weight: "bold" })

  people = pyramid.total(:female) + pyramid.total(:male)
  summary = "{people.with_commas()} people from {pyramid.sites.size.with_noun("intake site", "intake sites")}"
  @add_text(margin, 76, summary, Style { size: 15, color: soft_ink })

  @add_text(center, 116, "Age", Style { color: soft_ink, anchor: "middle" })
  for side in Side.all {
    style = Style { size: 16, color: side.color, anchor: side.anchor, weight: "bold" }
    @add_text(side.x(0), 116, "{side.heading} {pyramid.total(side.sex).with_commas()}", style)
  }

  @y = 130
}

fn Page.add_bars(edit self, pyramid: Pyramid) {
  cohorts = pyramid.published.cohorts
  scale = Scale.fitting(cohorts)
  fewest_years = cohorts.map(cohort => cohort.years).min() else panic("a chart has a band")
  year_height = max(min_year_height, min_bar_height.ceil_div(fewest_years))
  @add_axes(scale, @y + year_height * cohorts.sum(cohort => cohort.years))

  for at, cohort in reverse cohorts {
    height = year_height * cohort.years
    text_y = @y + height / 2 + 4
    @add_text(center, text_y, cohort.ages.label(), Style { anchor: "middle" })
    for side in Side.all {
      length = scale.bar_length(cohort, side.sex)
      @add_bar(side, pyramid.grade(at, side.sex), side.x(0), length, @y, height)
      figure = pyramid.figure(at, side.sex)
      @add_text(side.x(length / 100 + 7), text_y, figure, Style { anchor: side.anchor })
    }

    @y += height
  }

  @y += 40
  @add_text(center, @y, "People per year of age", Style { color: soft_ink, anchor: "middle" })
}

fn Page.add_axes(edit self, scale: Scale, baseline: Int) {
  for side in Side.all {
    for tick in 0..=scale.ticks {
      x = side.x(scale.tick_length(tick) / 100)
      label = scale.tick_label(tick)
      size = fitted_size(label, 12, scale.tick_length(1) / 100)
      @add_rule(x, @y, x, baseline + 5)
      @add_text(x, baseline + 19, label, Style { size, color: soft_ink, anchor: "middle" })
    }
  }
}

fn Page.add_legend(edit self) {
  @y += 36
  for at, grade in Certainty.all {
    x = 232 + 190 * at
    for side in Side.all { @add_bar(side, grade, x, 2000, @y - 13, 18) }
    @add_text(x + 28, @y, "{grade.mark} {grade.meaning}".trim(), Style {})
  }
}

fn Page.add_section(edit self, heading: Str) {
  @y += 24
  @add_rule(margin, @y, page_width - margin, @y)
  @y += 26
  @add_text(margin, @y, heading, Style { weight: "bold" })
}

fn Page.add_note(edit self, note: Str) {
  @y += line_height
  @add_text(margin, @y, note, Style { color: soft_ink })
}

fn Page.add_needs_table(edit self, requirements: [Requirement]) {
  longest =
    requirements.map(shown => shown.amount().char_count()).max() else panic("there's a need")
  name_width = need_amount_end - max_digit_width * longest - column_gap - margin

  @add_section("Need")
  @add_text(need_amount_end, @y, "Amount", Style { anchor: "end", weight: "bold" })
  @add_text(need_basis_x, @y, "Basis", Style { weight: "bold" })

  // A few characters are many times as wide as a letter, and only this keeps those in their column.
  @shapes.add("""
    <clipPath id="need-names"><rect width="{margin + name_width + column_gap / 2}" height="100%"/></clipPath>

    """)
  for shown in requirements {
    @y += line_height
    @add_text(margin, @y, shown.name, need_name_style(shown.name, name_width))
    @add_text(need_amount_end, @y, shown.amount(), Style { anchor: "end" })
    @add_text(need_basis_x, @y, shown.basis.name, Style {})
  }

  if planning.range_note(requirements) is some(note) {
    @y += 6
    @add_note(note)
  }
}

// A fitted size is only a guess, so a name that wide letters could make too long is given a length.
fn need_name_style(name: Str, width: Int) -> Style {
  size = fitted_size(name, 13, width)
  letters = unicode.display_width(name)
  surely_fits = Letter.widest.width_of(letters, size) <= width
  Style {
    size,
    weight: none,
    clip_path: "url(#need-names)",
    length: if surely_fits { none } else { min(Letter.average.width_of(letters, size), width) },
  }
}

fn Page.add_notes(edit self, pyramid: Pyramid) {
  oldest = pyramid.published.cohorts.last() else panic("a chart has a band")
  threshold = pyramid.published.threshold.with_commas()
  @add_section("Reading this chart")
  @add_note(
    "Each figure is a number of people, and so is its bar's area. "
      + "The band {oldest.ages.label()} is drawn up to age {oldest.ages.first + oldest.years}."
  )
  @add_note("Estimates come from dividing a site's broader bands, or from smoothing guessed ages.")
  @add_note(
    "For privacy, a band is merged with its neighbors if either sex has fewer than {threshold}."
  )
}

fn Page.add_heaping_table(edit self, pyramid: Pyramid) {
  name_width = Side.left.heaping_x - column_gap - margin
  @add_section("Ages guessed to round numbers")
  for side in Side.all {
    @add_text(side.heaping_x, @y, side.heading, Style { color: side.color, weight: "bold" })
  }

  for site in pyramid.sites {
    @y += line_height
    @add_text(margin, @y, site.name, Style { size: fitted_size(site.name, 13, name_width) })
    for side in Side.all {
      @add_text(side.heaping_x, @y, heaping.describe(site.heaping(side.sex)), Style {})
    }
  }

  @y += 6
  @add_note(
    "This is Whipple's index: 100 if ages ending in 0 or 5 aren't favored, and 500 if no others are given."
  )
  @add_note(
    "Measuring it takes {heaping.min_sample} people aged 23 to 62, recorded in single years."
  )

  threshold = pyramid.published.threshold.with_commas()
  @add_note(
    "It's withheld unless at least {threshold} of them gave a round age and at least {threshold} didn't."
  )
}
