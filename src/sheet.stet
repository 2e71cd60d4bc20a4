// How columns, rows and cells are read from the CSV files that spreadsheets write.
import csv
import unicode
import ./names { without_direction_marks }

// What can be wrong with a line of any file. What makes a row bad depends on the kind of file, so
// the module that reads that kind gives the message.
pub type Problem =
  | bad_csv(csv.ErrorKind)
  | stray_quote
  | missing_column(Text)
  | bad_row(message: Text)

pub fn Problem.message(self) -> Text {
  match self {
    :bad_csv(kind) => "{kind.message()}"
    :stray_quote =>
      "a quoted cell spans lines and has three or more separators: a stray quote may be hiding rows"
    :missing_column(name) => "there's no column called {name}"
    :bad_row(message) => message
  }
}

pub data BadLine { line: Int, problem: Problem }

fn bad_csv(e: csv.ParseError) -> BadLine { BadLine { line: e.line, problem: :bad_csv(e.kind) } }

const separators: List<csv.Separator> = [',', ';', '\t', '|']

// Reads the rows after a file's header. It keeps the separator, which `rows` only shows to proofs.
pub type Reader { rows: csv.Reader, pub readonly separator: csv.Separator }
  claim @rows.separator_byte() == @separator and not @rows.is_exact()

// The cells of each row that's still to be read.
pub spec fn Reader.unread(self) -> [[[u8]]] { csv.table_of(@rows.remaining(), @separator) }

// True if `text` starts with a header that has these columns, even if its rows would be refused.
pub fn has_columns(text: Str, required: [Text]) -> Bool {
  _ = read_header(text, required) catch _ { return false }
  true
}

pub fn read_header(text: Str, required: [Text]) -> Reader {
  from text
  require not required.is_empty()

  claim if succeeds {
    spec table = csv.table_of(csv.without_bom(text, true), result.separator)
    result.separator == csv.guess_separator(text)
      and table.size > 0
      and result.unread() == table[1..]
  }

  separator = csv.guess_separator(text)

  // A stray quote can be in the header too. If that leaves just one cell, it has hidden which
  // separator the file has.
  var from_top = Reader { rows: csv.reader(text, separator), separator }
  if from_top.next_row() and from_top.cells().size == 1 {
    for other in separators { refuse_stray_quote(from_top.rows, other) }
  }

  var rows = csv.named_reader(text, separator) catch e { fail bad_csv(e) }
  rows.rename_columns(name => name.trim().lower_ascii()) catch e { fail bad_csv(e) }
  for name in required {
    if not rows.names.has(name) { fail BadLine { line: 1, problem: :missing_column(name) } }
  }

  prove rows.names.has(required[0])
  Reader { rows, separator }
}

// Returns false if no rows are left, and refuses one in which a stray quote may be hiding others.
pub fn Reader.next_row(edit self) -> Bool {
  claim if succeeds and result { hides_no_row(@cells(), @separator) }
  claim @columns() == (old self).columns() and @separator == old @separator

  // No row is skipped.
  claim if succeeds {
    spec table = (old self).unread()
    result == (table.size > 0)
      and if result {
        csv.has_same_cells([@rows.row], table[..1]) and @unread() == table[1..]
      }
  }

  has_row = @rows.next() catch e {
    // Stray quotes in different columns also leave the row with too many cells, or too few.
    if e.kind is :wrong_cell_count { refuse_stray_quote(@rows, @separator) }
    fail bad_csv(e)
  }

  if has_row { refuse_stray_quote(@rows, @separator) }
  has_row
}

pub fn Reader.columns(self) -> [Text] { @rows.names }

// The cells of the row that was just read.
pub fn Reader.cells(self) -> [Text] { @rows.row }

// The failure that refuses that row.
pub fn Reader.bad_row(self, message: Str) -> BadLine {
  BadLine { line: @rows.line, problem: :bad_row(message) }
}

// True if no cell both spans lines and has as many separators as the narrowest row.
pub spec fn hides_no_row(cells: [Text], separator: u8) -> Bool {
  every text in cells {
    text.bytes.count(byte => byte == separator) < 3
      or every byte in text.bytes { byte != '\n' and byte != '\r' }
  }
}

// Two stray quotes, such as ditto marks, make one cell of all that's between them. If that's a row,
// the cell has a row's separators, and the narrowest file has four columns.
fn refuse_stray_quote(reader: csv.Reader, separator: csv.Separator) {
  for text in reader.row {
    spans_lines = text.has('\n') or text.has('\r')
    if spans_lines and text.bytes.count(byte => byte == separator) >= 3 {
      fail BadLine { line: reader.line, problem: :stray_quote }
    }
  }
}

// True for a line of separators, which is how spreadsheets write an empty row.
pub fn is_empty_row(columns: [Text], cells: [Text], name_column: Str) -> Bool {
  name_at = position_of(columns, name_column)
  (every at, text in cells { at == name_at or text.is_blank() })
    and without_direction_marks(cells[name_at]).is_blank()
}

pub fn cell(columns: [Text], cells: [Text], column: Str) -> Str {
  from cells

  unicode.trim(cells[position_of(columns, column)])
}

fn position_of(columns: [Text], column: Str) -> Size {
  columns.find(column) else panic("the header was checked")
}
