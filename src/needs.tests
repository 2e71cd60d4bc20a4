import ./helpers { band }
import ./sheet { BadLine }

const header = "need,sex,age,amount,per\n"

fn problem_in(rows: Str) -> BadLine? {
  _ = read_csv(header + rows) catch bad_line { return bad_line }
  none
}

fn bad_row(line: Int, problem: Problem) -> BadLine {
  BadLine { line, problem: :bad_row(problem.message()) }
}

fn ration(sex: Sex?, ages: Str, amount: Amount) -> Ration {
  Ration { sex, ages: band(ages), amount }
}

test "needs come in the order in which they first appear, as first spelled" {
  read = read_csv(
    header + "Water l,ALL,0-4,7.5,2\nGrain,f,7,1,1\n water\u{a0} L\u{200b},Male,5+,15,02\n"
  )
  expect read.map(need => "{need.name} per {need.per}") == ["Water l per 2", "Grain per 1"]
  expect read[0].rations == [ration(none, "0-4", 7500), ration(:male, "5+", 15_000)]
  expect read[1].rations == [ration(:female, "7", 1000)]
}

test "a spreadsheet's export of needs is read" {
  separator = each(";", "\t", "|")
  file = "\u{feff}Per; Age ;Note;SEX;Need;amount\r\n;;;;\u{200f};\r\n40;6–11;x;all;Rooms, big;1\r\n"
  read = read_csv(file.replace(";", separator))
  expect read.map(need => "{need.name} per {need.per}") == ["Rooms, big per 40"]
  expect read[0].rations == [ration(none, "6-11", 1000)]
}

test "a need's name loses its direction marks, and can be a name for a sum" {
  read = read_csv(header + "\u{202b} ماء\u{202c},f,0+,1,1\nماء\u{200f},m,0+,1,1\nTotal,all,0+,1,1")
  expect read.map(need => need.name) == ["ماء", "Total"]
}

test "a need has a name that can be seen, on one line" {
  name = each("", " ", "\u{200b}", "\u{200f}", "A\nB", "A\u{1b}B")
  expect problem_in("\"{name}\",all,0+,1,1") == bad_row(2, :no_name)
}

test "a bad row of needs is refused with its line" {
  expect problem_in("A,f,1,1,1\n\nA,both,2,1,1") == bad_row(4, :bad_sex)
  expect problem_in("A,,,,") == bad_row(2, :bad_sex)
  expect problem_in("A,f,{each("", "all", "131")},1,1") == bad_row(2, :bad_age)
  expect problem_in("A,f,2,0,3,1") == BadLine { line: 2, problem: :bad_csv(:wrong_cell_count) }
}

test "an amount is read exactly" (amount: Amount) {
  written = "{amount / 1000}.{(amount % 1000).zero_pad(3)}"
  expect read_amount(written) == amount
  expect read_amount(written.without_trailing_zeros()) == amount
}

test "an amount runs from 0 to 100,000, and needs digits on only one side of its point" {
  expect ["0", "100000", "100000.000", "007", ".5", "5."].filter_map(text => read_amount(text))
    == [0, 100_000_000, 100_000_000, 7000, 500, 5000]
}

test "anything else isn't an amount" {
  amount = each(
    "",
    ".",
    "-1",
    "-0",
    "+1",
    "1.-5",
    "1e3",
    "0,3",
    "1,000",
    "1 000",
    "1_000",
    "1. 5",
    "1.2.3",
    "0.0001",
    "1.0000",
    "100000.001",
    "100001",
    "99999999999999999999999",
  )
  expect problem_in("A,f,2,\"{amount}\",1") == bad_row(2, :bad_amount)
}

test "per is a whole number from 1 to a million" {
  expect problem_in("A,f,2,1,1\nB,f,2,1,1000000") is none
  per = each("", "0", "-1", "+1", "1.0", "1000001", "99999999999999999999999")
  expect problem_in("A,f,2,1,{per}") == bad_row(2, :bad_per)
}

test "per is the same in all of a need's rows, whatever their sex" {
  expect problem_in("A,f,3-5,1,20\nB,f,3-5,1,40\na,m,6-11,1,40") == bad_row(4, :other_per(20))
}

test "one need's rows can't overlap for either sex" {
  (one, other) = (each("f", "m", "all"), each("f", "m", "all"))
  is_same_sex = one == other or one == "all" or other == "all"
  overlap = bad_row(4, :overlap(band("11-17"), band("6-11")))
  expect problem_in("A,{one},6-11,0,1\nB,all,0+,1,1\na,{other},11-17,1,1")
    == if is_same_sex { overlap } else { none }
  expect problem_in("A,{one},6-11,1,1\nA,{other},12-17,1,1") is none
}

test "a file of needs has every column, and at least one row" {
  expect read_csv("need,sex,age,amount\nA,f,1,1") fails BadLine {
    line: 1,
    problem: :missing_column("per"),
  }

  expect read_csv("") fails BadLine { line: 1, problem: :missing_column("need") }
  expect problem_in(each("", "\n\n", ",,,,\n")) == bad_row(1, :no_rows)
}

test "each row makes a cut at its first age, and after its last unless that's 130" {
  read = read_csv(header + "A,f,6-11,1,1\nA,m,12,0,1\nB,all,60+,1,1\nC,m,70-130,1,1\nD,f,3-129,1,1")
  expect cuts(read).sorted() == [3, 6, 12, 13, 60, 70, 130]
}
