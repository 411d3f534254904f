// A text field, and what each key does to it.
import unicode
import ./refusal { Refusal }

pub const max_size = 500  // in characters

pub type Field { pub readonly before: List<Char> }
  claim @before.size <= max_size

// Returns a field that holds `text`, with any decomposed syllables put together.
pub fn Field.new(text: Str) -> Field fails Refusal {
  chars = unicode.nfc(text).char_list()
  if chars.any(char => unicode.category(char) is :control) { fail Refusal.bad_text }
  if chars.size > max_size { fail Refusal.field_full }
  Field { before: chars }
}

pub fn Field.settled_text(self) -> Text { Text.from_chars(@before) }
