import ./chart
import ./helpers { Scheme, SmallThreshold, bands, random_camp, random_needs, row, site }
import ./picture { Picture }

// Turns a label such as 7, 5–9 or 60+ into two cells.
fn retyped_ages(label: Str) -> Text {
  if label.strip_suffix("+") is some(first) { return "{first}," }
  (first, last) = label.cut_text("–")
  "{first},{last else first}"
}

fn digits_of(figure: Str) -> Text { figure.replace("*", "").replace(",", "") }

fn basis_of(figure: Str) -> Text {
  ["counted", "partly estimated", "mostly estimated"][figure.count("*")]
}

// What a registrar would type from the chart alone. It has males on the left.
fn retyped(svg: Str) -> Text {
  picture = Picture.read(svg)
  var text = "first_age,last_age,female,male,female_basis,male_basis\n"
  for bar in picture.bars().filter(bar => bar.x < picture.find("Age").x) {
    [male, label, female] =
      picture.words_level_with(bar).map(words => words.text) else panic("a band has three labels")
    text.add("{retyped_ages(label)},{digits_of(female)},{digits_of(male)},")
    text.add("{basis_of(female)},{basis_of(male)}\n")
  }

  text
}

test "any camp's CSV has exactly the bands, figures and marks of its chart" (
  seed: u32,
  scheme: Scheme,
  threshold: SmallThreshold,
  has_needs: Bool,
) {
  wanted = if has_needs { random_needs(seed) } else { [] }
  built = pyramid.build(random_camp(seed), bands(scheme.starts), threshold, wanted) else return
  expect render(built) == retyped(chart.render(built, "Camp"))
}

test "a band of the oldest age alone is still open, and the largest figure is plain digits" {
  camp = [site([row("7", 9_999_999_982), row("130", 5)], [row("7", 6), row("130", 7)])]
  built = pyramid.build(camp, bands("0,130"), 5) else panic("there are enough")
  expect render(built) == """
    first_age,last_age,female,male,female_basis,male_basis
    0,129,9999999982,6,counted,counted
    130,,5,7,counted,counted

    """
}
