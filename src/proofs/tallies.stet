// Helpers for the proofs that reading the files loses no row.
part of tallies

// A file as it was read, for the claim on `add_csv`.
spec data File { header: Header, lines: List<Line> }

// These two can't be `spec`, since their lists are passed to `read_line`, which is ordinary code.
data Header { columns: List<Text> }
data Line { cells: List<Text>, entry: Entry? }

// True if `file` has just the lines that the CSV format finds after the header of `text`, and
// none of them has other rows inside a quoted cell.
spec fn is_reading_of(text: Str, file: File) -> Bool {
  table = csv.table_of(csv.without_bom(text, true), csv.guess_separator(text))
  table.size > 0
    and csv.has_same_cells(file.lines.map(line => line.cells), table[1..])
    and every line in file.lines {
      is_read_from(file.header, line) and sheet.hides_no_row(line.cells, csv.guess_separator(text))
    }
}

spec fn is_read_from(header: Header, line: Line) -> Bool {
  opaque
  read_line(header.columns, line.cells) returns entry and entry == line.entry
}

// True if `after` is `before` with just the rows of `lines` added, each to its own site and sex.
spec fn has_added(before: Intake, after: Intake, lines: [Line]) -> Bool {
  every key: Text {
    every sex: Sex {
      after.rows(key, sex)
        == before.rows(key, sex) + lines.flat_map(line => row_for(key, sex, line))
    }
  }
}

spec fn row_for(key: Text, sex: Sex, line: Line) -> [Row] {
  if line.entry is some(entry) and entry.key == key and entry.sex == sex { [entry.row] } else { [] }
}

spec fn Intake.site_at(self, key: Text) -> Site { @sites_by_key.get(key) else Site { name: "" } }

proof fn additions_join(first: Intake, second: Intake, third: Intake, lines: [Line], line: Line) {
  require has_added(first, second, lines), has_added(second, third, [line])
  claim has_added(first, third, lines + [line])
}
