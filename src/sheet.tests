import random
import ./helpers { Layout, random_layout }
import ./needs
import ./tallies

type Kind = of_tallies | of_needs

// A file's cells, header first, and how they're written.
type Sheet { kind: Kind, lines: List<List<Text>>, layout: Layout }

// A valid file, with two columns of notes somewhere among the others.
fn random_sheet(edit rng: random.Rng, kind: Kind) -> Sheet {
  header = if kind is :of_tallies { "site sex age count" } else { "need sex age amount per" }
  var lines: List<List<Text>> = ["{header} note source".words().map(name => "{name}")]
  for age in 0..=rng.below(6) {
    per: List<Text> = if kind is :of_needs { ["1"] } else { [] }
    lines.push(["A", "f", "{age}", "7"] + per + ["", "Ali"])
  }

  layout = random_layout(edit rng, lines[0].size)
  Sheet { kind, lines: lines.map(cells => layout.reordered(cells)), layout }
}

type Outcome = rows(Int) | stray_quote(line: Int) | other_refusal

fn refusal(bad: BadLine) -> Outcome {
  if bad.problem.message().contains("stray quote may be hiding rows") {
    :stray_quote(bad.line)
  } else {
    :other_refusal
  }
}

fn Sheet.read(self, blank_lines: Size = 0) -> Outcome {
  Layout { separator, line_end, .. } = @layout
  text =
    line_end.repeat(blank_lines) + @lines.map(cells => cells.join(separator) + line_end).join("")
  if @kind is :of_needs {
    found = needs.read_csv(text) catch e { return refusal(e) }
    return :rows(found.sum(need => need.rations.size))
  }

  var intake = tallies.Intake.new()
  intake.add_csv(text) catch e { return refusal(e) }
  :rows(intake.sites().sum(site => site.rows(:female).size))
}

test "wherever stray quotes are, every row is read or the file is refused" (seed: u32, kind: Kind) {
  var rng = random.new(seed)
  for _ in 0..20 {
    var written = random_sheet(edit rng, kind)
    width = written.lines[0].size
    usual_column = rng.below(width)
    for _ in 0..=rng.below(4) {
      column = if rng.below(4) > 0 { usual_column } else { rng.below(width) }
      edit text = written.lines[rng.below(written.lines.size)][column]
      text = ["\"", "\"{text}", "{text}\""][rng.below(3)]
    }

    if written.read() is :rows(count) { expect count == written.lines.size - 1 }
  }
}

test "two ditto marks with three separators between them are refused at the first one's row" (
  seed: u32,
  kind: Kind,
) {
  var rng = random.new(seed), written = random_sheet(edit rng, kind)
  width = written.lines[0].size
  first = rng.below(written.lines.size - 1)
  second = first + 1 + rng.below(written.lines.size - first - 1)
  (opening, closing) = (rng.below(width), rng.below(width))
  if (second - first) * (width - 1) + closing - opening < 3 { return }

  written.lines[first][opening] = "\""
  written.lines[second][closing] = "\""
  blank_lines = rng.below(3)
  expect written.read(blank_lines) == :stray_quote(blank_lines + first + 1)
}

test "a quoted note is refused just if it spans lines and has three separators" (
  seed: u32,
  kind: Kind,
) {
  var rng = random.new(seed), written = random_sheet(edit rng, kind)
  column = written.lines[0].find("note") else panic("it has notes")
  at = rng.below(written.lines.size)
  for separators in 0..=4 {
    for line_break in ["", "\n", "\r\n", "\r"] {
      var parts: List<Text> = [line_break, "Ali", "\"\"", "Sara"]
      parts.grow_by(separators, written.layout.separator)
      rng.shuffle(edit parts)
      written.lines[at][column] = "\"{parts.join("")}\""
      is_suspect = separators >= 3 and not line_break.is_empty()
      expect written.read()
        == if is_suspect { :stray_quote(at + 1) } else { :rows(written.lines.size - 1) }
    }
  }
}

test "stray quotes around a whole file are reported, though they hide its separator" {
  text = "\"site;sex;age;count\nA;f;0+;7\"\n".replace(";", each(",", ";", "\t", "|"))
  var intake = tallies.Intake.new()
  expect intake.add_csv(text) fails BadLine { line: 1, problem: :stray_quote }
}
