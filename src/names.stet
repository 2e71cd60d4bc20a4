// The names of sites and needs, and when two of them are the same.
import unicode

// Names that have the same `key` are the same name.
pub data Name { text: Text, key: Text }

// Returns none if the name can't be seen, or can't be printed on one line.
pub fn Name.read(written: Str) -> Name? {
  unmarked = without_direction_marks(written)
  text = unicode.trim(unmarked)
  key = key_of(text)
  if key.is_empty() or text.chars.any(c => c.is_unsafe_to_print()) { return none }
  Name { text, key }
}

pub fn without_direction_marks(name: Str) -> Text {
  unicode.split_where(name, c => is_direction_mark(c)).join("")
}

// Spreadsheets in Arabic, Persian or Urdu put these invisible characters in a cell.
fn is_direction_mark(c: Char) -> Bool {
  c is '\u{61c}' | '\u{200e}' | '\u{200f}' | '\u{202a}'..='\u{202e}' | '\u{2066}'..='\u{2069}'
}

// Names that read the same have the same key, or one site's rows could be counted twice.
fn key_of(name: Str) -> Text {
  visible = unicode.split_where(name, c => unicode.is_default_ignorable(c)).join("")
  key = unicode.name_key(unicode.words(visible).join(" "))
  if key.is_ascii() { key } else { with_common_spelling(key) }
}

// Evens out what differs between keyboards, or between Turkish or Greek and their capitals.
fn with_common_spelling(lowercase: Str) -> Text {
  var spelled = "", letter = ' '
  for c in unicode.nfd(lowercase).chars {
    common = common_form(c)
    if unicode.category(c) is not :nonspacing_mark { letter = common }
    if not is_ignored_mark(c, letter) { spelled.push_char(common) }
  }

  unicode.nfc(spelled)
}

table common_form(c: Char) -> Char {
  'ı'                      => 'i'
  '\u{2018}' or '\u{2019}' => '\''
  '\u{2010}'..='\u{2014}'  => '-'
  '\u{6cc}'                => '\u{64a}'  // yeh
  '\u{6a9}'                => '\u{643}'  // kaf
  else                     => c
}

fn is_ignored_mark(mark: Char, letter: Char) -> Bool {
  match mark {
    // In lower case, İ is an i with a second dot.
    '\u{307}' => letter == 'i'
    // These are the grave, the acute, the diaeresis and the Greek circumflex.
    '\u{300}' | '\u{301}' | '\u{308}' | '\u{342}' => unicode.script(letter) is :greek
    else => false
  }
}
