// What people of each sex and age need, and how that's read from CSV.
import ./ages { Age, Band }
import ./names { Name }
import ./sheet { cell }
import ./tallies { Sex }

const max_amount = 100_000
const max_per = 1_000_000

// An amount, in thousandths.
pub type Amount = Int where 0 <= it <= 1000 * max_amount

// How many people an amount is for.
pub type Per = Int where 1 <= it <= max_per

// One row of a need. Its sex is none if it's for all.
pub data Ration { sex: Sex?, ages: Band, amount: Amount }

fn Ration.is_for(self, sex: Sex, age: Int) -> Bool {
  @ages.has(age) and (@sex is none or @sex == sex)
}

fn Ration.overlaps(self, other: Ration) -> Bool {
  (@sex is none or other.sex is none or @sex == other.sex) and @ages.overlaps(other.ages)
}

pub type Need {
  pub readonly name: Text,
  pub readonly per: Per,
  pub readonly rations: List<Ration> = [],
}
  // Nobody has two rates.
  claim every later in 0..@rations.size {
    every earlier in 0..later { not @rations[earlier].overlaps(@rations[later]) }
  }

fn Need.add(edit self, ration: Ration) {
  if @rations.first_where(other => other.overlaps(ration)) is some(other) {
    fail Problem.overlap(ration.ages, other.ages)
  }

  @rations.push(ration)
}

// A person's rate. Every rate of a need is over the same `per`, so it's kept as just an amount.
pub fn Need.rate(self, sex: Sex, age: Int) -> Amount {
  claim every ration in @rations {
    if ration.is_for(sex, age) { result == ration.amount }
  }

  claim result == 0 or any ration in @rations { ration.is_for(sex, age) }

  @rations.first_where(ration => ration.is_for(sex, age))?.amount else 0
}

// The sum of the rates of people who have these ages.
pub spec fn Need.given_to(self, people: [Age], sex: Sex) -> Int {
  people.sum(age => @rate(sex, age))
}

// The least and the most that any age in a band gets.
pub data Rates { low: Amount, high: Amount }

pub fn Need.rates_in(self, band: Band, sex: Sex) -> Rates {
  claim never panics
  claim terminates
  claim every age in band.first..=band.last { result.low <= @rate(sex, age) <= result.high }
  claim any age in band.first..=band.last { result.low == @rate(sex, age) }
  claim any age in band.first..=band.last { result.high == @rate(sex, age) }

  var low = @rate(sex, band.first), high = low
  for age in band.first + 1..band.last + 1 {
    rate = @rate(sex, age)
    low = min(low, rate)
    high = max(high, rate)
  }

  Rates { low, high }
}

// Turns a sum of people's rates into a whole number.
pub fn Need.round_up(self, sum: Int) -> Int {
  claim @rounds_up_to(sum, result)

  sum.ceil_div(1000 * @per)
}

pub spec fn Need.rounds_up_to(self, sum: Int, whole: Int) -> Bool {
  (whole - 1) * 1000 * @per < sum <= whole * 1000 * @per
}

// The ages at which a row starts, or that come just after one ends.
pub fn cuts(needs: [Need]) -> List<Age> {
  claim every age: Age {
    result.has(age) == any need in needs {
      any ration in need.rations { age == ration.ages.first or age == ration.ages.last + 1 }
    }
  }

  var found = Set<Age>()
  for need in needs {
    for ration in need.rations {
      found.add(ration.ages.first)
      if not ration.ages.is_open() { found.add(ration.ages.last + 1) }
    }
  }

  found.keys()
}

// What can be wrong with the rows of needs.
pub type Problem =
  | no_rows
  | no_name
  | bad_sex
  | bad_age
  | bad_amount
  | bad_per
  | other_per(Per)
  | overlap(Band, Band)

pub fn Problem.message(self) -> Text {
  match self {
    :no_rows => "there are no needs after the header"
    :no_name => "the need has to have a name, on one line"
    :bad_sex => "the sex has to be female, male, f, m or all"
    :bad_age => ages.bad_band_message
    :bad_amount => "the amount has to be from 0 to {max_amount.with_commas()}, in digits, with at most three after a point"
    :bad_per => "per has to be a whole number from 1 to {max_per.with_commas()}"
    :other_per(earlier) => "per has to be {earlier}, as it is in this need's earlier rows"
    :overlap(band, earlier) => "age {band.label()} overlaps age {earlier.label()}, which this need already has for the same sex"
  }
}

const required_columns: List<Text> = ["need", "sex", "age", "amount", "per"]

// True if `text` starts as a file of needs does, even if its rows would be refused.
pub fn has_columns(text: Str) -> Bool { sheet.has_columns(text, required_columns) }

// Returns the needs in the order in which they first appear, as they're first spelled.
pub fn read_csv(text: Str) -> List<Need> {
  var needs_by_key = Map<Text, Need>()
  var reader = sheet.read_header(text, required_columns)
  while reader.next_row() {
    add_line(edit needs_by_key, reader.columns(), reader.cells()) catch e {
      fail reader.bad_row(e.message())
    }
  }

  if needs_by_key.is_empty() {
    fail sheet.BadLine { line: 1, problem: :bad_row(Problem.no_rows.message()) }
  }

  needs_by_key.values()
}

fn add_line(edit needs_by_key: Map<Text, Need>, columns: [Text], cells: [Text]) {
  if sheet.is_empty_row(columns, cells, "need") { return }

  name = Name.read(cell(columns, cells, "need")) else fail Problem.no_name
  sex = read_sex_or_all(cell(columns, cells, "sex"))
  band = Band.read(cell(columns, cells, "age")) else fail Problem.bad_age
  amount = read_amount(cell(columns, cells, "amount")) else fail Problem.bad_amount
  per = read_per(cell(columns, cells, "per")) else fail Problem.bad_per

  edit need = needs_by_key.get_or_insert(name.key, Need { name: name.text, per })
  if per != need.per { fail Problem.other_per(need.per) }
  need.add(Ration { sex, ages: band, amount })
}

fn read_sex_or_all(text: Str) -> Sex? {
  if text.equals_no_case_ascii("all") { return none }
  sex = tallies.read_sex(text) else fail Problem.bad_sex
  sex
}

fn read_amount(text: Str) -> Amount? {
  (whole, after_point) = text.cut('.')
  fraction = after_point else ""
  if fraction.size > 3 or whole.size + fraction.size == 0 { return none }
  Amount.of(try "{whole}{fraction.pad_end(3, '0')}".parse_digits(10))
}

fn read_per(text: Str) -> Per? { Per.of(try text.parse_digits(10)) }
