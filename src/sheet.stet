// How columns, cells and names are read from the CSV files that spreadsheets write.
import csv
import unicode

pub data MissingColumn { name: Text }

// True if `text` starts with a header that has these columns, even if its rows would be refused.
pub fn has_header(text: Str, required: [Text]) -> Bool {
  _ = read_header(text, required) catch _ { return false }
  true
}

// Returns a reader for the lines after the header.
pub fn read_header(text: Str, required: [Text]) -> csv.Reader {
  from text
  require not required.is_empty()

  claim if succeeds {
    spec separator = csv.guess_separator(text)
    spec table = csv.table_of(csv.without_bom(text, true), separator)
    result.separator_byte() == separator
      and not result.is_exact()
      and table.size > 0
      and csv.table_of(result.remaining(), separator) == table[1..]
  }

  var reader = csv.named_reader(text, csv.guess_separator(text))
  reader.rename_columns(name => name.trim().lower_ascii())
  for name in required {
    if not reader.names.has(name) { fail MissingColumn { name } }
  }

  prove reader.names.has(required[0])
  reader
}

// True for a line of separators, which is how spreadsheets write an empty row.
pub fn is_empty_row(columns: [Text], cells: [Text], name_column: Str) -> Bool {
  name_at = position_of(columns, name_column)
  (every at, text in cells { at == name_at or text.is_blank() })
    and without_direction_marks(cells[name_at]).is_blank()
}

// Names that have the same `key` are the same name.
pub data Name { text: Text, key: Text }

// Returns none if the name can't be seen, or can't be printed on one line.
pub fn read_name(columns: [Text], cells: [Text], column: Str) -> Name? {
  unmarked = without_direction_marks(cells[position_of(columns, column)])
  text = unicode.trim(unmarked)
  key = key_of(text)
  if key.is_empty() or text.chars.any(c => c.is_unsafe_to_print()) { return none }
  Name { text, key }
}

pub fn without_direction_marks(name: Str) -> Text {
  unicode.split_where(name, c => is_direction_mark(c)).join("")
}

// Spreadsheets in Arabic, Persian or Urdu put these invisible characters in a cell.
fn is_direction_mark(c: Char) -> Bool {
  c is '\u{61c}' | '\u{200e}' | '\u{200f}' | '\u{202a}'..='\u{202e}' | '\u{2066}'..='\u{2069}'
}

// Names that read the same have the same key, or one site's rows could be counted twice.
fn key_of(name: Str) -> Text {
  visible = unicode.split_where(name, c => unicode.is_default_ignorable(c)).join("")
  unicode.name_key(unicode.words(visible).join(" "))
}

pub fn cell(columns: [Text], cells: [Text], column: Str) -> Str {
  from cells

  unicode.trim(cells[position_of(columns, column)])
}

fn position_of(columns: [Text], column: Str) -> Size {
  columns.find(column) else panic("the header was checked")
}
