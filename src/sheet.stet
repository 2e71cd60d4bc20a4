// How columns, rows and cells are read from the CSV files that spreadsheets write.
import csv
import unicode
import ./names { without_direction_marks }

pub data MissingColumn { name: Text }
pub data StrayQuote { line: Int }

const separators: List<csv.Separator> = [',', ';', '\t', '|']

// True if `text` starts with a header that has these columns, even if its rows would be refused.
pub fn has_columns(text: Str, required: [Text]) -> Bool {
  _ = read_header(text, csv.guess_separator(text), required) catch _ { return false }
  true
}

// Returns a reader for the lines after the header.
pub fn read_header(text: Str, separator: csv.Separator, required: [Text]) -> csv.Reader {
  from text
  require not required.is_empty()

  claim if succeeds {
    spec table = csv.table_of(csv.without_bom(text, true), separator)
    result.separator_byte() == separator
      and not result.is_exact()
      and table.size > 0
      and csv.table_of(result.remaining(), separator) == table[1..]
  }

  // A stray quote can be in the header too. If that leaves just one cell, it has hidden which
  // separator the file has.
  var from_top = csv.reader(text, separator)
  if next_row(edit from_top, separator) and from_top.row.size == 1 {
    for other in separators { refuse_stray_quote(from_top, other) }
  }

  var reader = csv.named_reader(text, separator)
  reader.rename_columns(name => name.trim().lower_ascii())
  for name in required {
    if not reader.names.has(name) { fail MissingColumn { name } }
  }

  prove reader.names.has(required[0])
  reader
}

// Like `reader.next`, but refuses a row in which a stray quote may be hiding others.
pub fn next_row(edit reader: csv.Reader, separator: csv.Separator) -> Bool {
  claim if succeeds and result { hides_no_row(reader.row, separator) }
  claim reader.names == (old reader).names
    and reader.separator_byte() == (old reader).separator_byte()
    and reader.is_exact() == (old reader).is_exact()

  // No row is skipped.
  claim if succeeds and not reader.is_exact() {
    spec table = csv.table_of((old reader).remaining(), reader.separator_byte())
    result == (table.size > 0)
      and if result {
        csv.has_same_cells([reader.row], table[..1])
          and csv.table_of(reader.remaining(), reader.separator_byte()) == table[1..]
      }
  }

  has_row = reader.next() catch e {
    // Stray quotes in different columns also leave the row with too many cells, or too few.
    if e.kind is :wrong_cell_count { refuse_stray_quote(reader, separator) }
    fail e
  }

  if has_row { refuse_stray_quote(reader, separator) }
  has_row
}

// True if no cell both spans lines and has as many separators as the narrowest row.
pub spec fn hides_no_row(cells: [Text], separator: u8) -> Bool {
  every text in cells {
    text.bytes.count(byte => byte == separator) < 3
      or every byte in text.bytes { byte != '\n' and byte != '\r' }
  }
}

// Two stray quotes, such as ditto marks, make one cell of all that's between them. If that's a row,
// the cell has a row's separators, and the narrowest file has four columns.
fn refuse_stray_quote(reader: csv.Reader, separator: csv.Separator) {
  for text in reader.row {
    spans_lines = text.has('\n') or text.has('\r')
    if spans_lines and text.bytes.count(byte => byte == separator) >= 3 {
      fail StrayQuote { line: reader.line }
    }
  }
}

// True for a line of separators, which is how spreadsheets write an empty row.
pub fn is_empty_row(columns: [Text], cells: [Text], name_column: Str) -> Bool {
  name_at = position_of(columns, name_column)
  (every at, text in cells { at == name_at or text.is_blank() })
    and without_direction_marks(cells[name_at]).is_blank()
}

pub fn cell(columns: [Text], cells: [Text], column: Str) -> Str {
  from cells

  unicode.trim(cells[position_of(columns, column)])
}

fn position_of(columns: [Text], column: Str) -> Size {
  columns.find(column) else panic("the header was checked")
}
