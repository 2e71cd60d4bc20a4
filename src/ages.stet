// Bands of ages, as the sites write them and as the chart shows them.

// Older than anyone has lived, so a code for "unknown", such as 999, isn't taken for an age.
pub const max_age = 130

// A band such as 60+ has no end, so it's taken to thin out by this age, or after this many years if
// that's later.
const fade_age = 90
const min_fade_years = 10

pub type Age = Int where 0 <= it <= max_age

// How many years of age a bar spans. An open band that starts at max_age is drawn past it.
pub type Years = Int where 1 <= it <= max_age + min_fade_years

// The ages from `first` to `last`, with both included. An open band, such as 60+, ends at max_age.
pub data Band { first: Age, last: Age } where first <= last

// Reads a band that's written as 7, 5-9 or 60+.
pub fn Band.read(text: Str) -> Band? {
  if text.strip_suffix("+") is some(start) {
    return Band { first: try read_age(start), last: max_age }
  }

  // Word processors turn the hyphen into a dash.
  plain = text.replace("–", "-")
  (start, end) = plain.cut('-')
  first = try read_age(start)
  last = try read_age(end else start)
  if first <= last { Band { first, last } } else { none }
}

// What to tell someone whose band can't be read.
pub const bad_band_message = "the age has to look like 7, 5-9 or 60+, and be at most {max_age}"

fn read_age(text: Str) -> Age? { Age.of(try text.trim().parse_digits(10)) }

pub fn Band.label(self) -> Text {
  if @is_open() { "{@first}+" } else if @is_single_year() { "{@first}" } else { "{@first}–{@last}" }
}

pub fn Band.is_open(self) -> Bool { @last == max_age }

pub fn Band.is_single_year(self) -> Bool { @first == @last }

pub fn Band.width(self) -> Size { @last - @first + 1 }

pub fn Band.has(self, age: Int) -> Bool { @first <= age <= @last }

pub fn Band.contains(self, other: Band) -> Bool {
  claim result == every age in other.first..=other.last { @first <= age <= @last }

  @first <= other.first and other.last <= @last
}

pub fn Band.overlaps(self, other: Band) -> Bool {
  claim result == any age in other.first..=other.last { @first <= age <= @last }

  @first <= other.last and other.first <= @last
}

// True if some of `other` is inside this band, and some is outside.
pub spec fn Band.divides(self, other: Band) -> Bool { @overlaps(other) and not @contains(other) }

// The number of years from the band's start to the age by which hardly anyone is left in it.
pub fn Band.years_to_fade(self) -> Int { max(fade_age - @first, min_fade_years) }

// The common bands that every site's counts are put in. Each age is in exactly one.
pub type Bands = List<Band> where covers_every_age(it)

pub fn covers_every_age(bands: [Band]) -> Bool {
  bands.size > 0
    and bands[0].first == 0
    and bands[bands.size - 1].is_open()
    and every at in 1..bands.size { bands[at].first == bands[at - 1].last + 1 }
}

// Reads the ages at which the bands start, such as "0,5,12,18,60". They have to rise from 0.
pub fn read_bands(text: Str) -> Bands? {
  var starts = List<Age>()
  for word in text.split(',') { starts.push(try read_age(word)) }
  starting_at(starts)
}

// Splits `bands` so that each of `cuts` starts one too.
pub fn cut_at(bands: Bands, cuts: [Age]) -> Bands {
  claim every age: Age {
    result.any(band => band.first == age) == (bands.any(band => band.first == age) or cuts.has(age))
  }

  var starts = bands.map(band => band.first)
  for at, cut in cuts {
    invariant every age: Age {
      starts.has(age) == (bands.any(band => band.first == age) or cuts[..at].has(age))
    }

    starts.push_unique(cut)
  }

  starting_at(starts.sorted()) else panic("the starts rise from 0")
}

fn starting_at(starts: [Age]) -> Bands? {
  claim if result is some(made) {
    made.size == starts.size and every at, band in made { band.first == starts[at] }
  }

  var bands = List<Band>()
  for at, first in starts {
    last = if starts.get(at + 1) is some(next) { next - 1 } else { max_age }
    if last < first { return none }
    bands.push(Band { first, last })
  }

  Bands.of(bands)
}
