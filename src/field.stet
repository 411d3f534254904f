// A text field, and what each key does to it.
import unicode
import ./composer
import ./hangul { Block }
import ./letters { Letter }
import ./refusal { Refusal }

pub const max_size = 500  // in characters, counting the unfinished one

pub type Field {
  pub readonly before: List<Char>,  // the settled text before the cursor
  pub readonly unfinished: Block? = none,
}
  claim @before.size + (if @unfinished is none { 0 } else { 1 }) <= max_size

// Returns a field that holds `text`, with any decomposed syllables put together.
pub fn Field.new(text: Str) -> Field fails Refusal {
  chars = unicode.nfc(text).char_list()
  if chars.any(char => unicode.category(char) is :control) { fail Refusal.bad_text }
  if chars.size > max_size { fail Refusal.field_full }
  Field { before: chars }
}

pub fn Field.settled_text(self) -> Text { Text.from_chars(@before) }

pub fn Field.unfinished_text(self) -> Text {
  if @unfinished is some(block) { "{block.char()}" } else { "" }
}

// What the viewer sees up to the cursor.
pub fn Field.up_to_cursor(self) -> List<Char> {
  if @unfinished is some(block) { @before + [block.char()] } else { @before }
}

fn Field.is_full(self) -> Bool { @up_to_cursor().size >= max_size }

pub spec fn spelled(text: [Char]) -> [Char] { text.flat_map(char => hangul.spelling(char)) }

// ## Typing

// A space, a digit or a punctuation mark.
fn is_symbol(key: Char) -> Bool { key is ' '..='~' and key is not 'a'..='z' | 'A'..='Z' }

pub fn Field.type_key(edit self, key: Char) fails Refusal {
  // Spelled out, the text gains exactly this key.
  claim if succeeds {
    spelled(@up_to_cursor()) == spelled(old @up_to_cursor()) + [key]
  }

  claim if fails { identical(self, old self) }
  claim if (Letter.of(key) is not none or is_symbol(key)) and not old @is_full() { succeeds }

  if Letter.of(key) is some(letter) { return @type_letter(letter) }
  if not is_symbol(key) { fail Refusal.bad_key }
  if @is_full() { fail Refusal.field_full }
  @settle()
  @before.push(key)
}

fn Field.type_letter(edit self, letter: Letter) fails Refusal {
  composed = composer.add_letter(@unfinished, letter)
  starts_block = @unfinished is none or composed.settled is not none
  if starts_block and @is_full() { fail Refusal.field_full }

  if composed.settled is some(block) {
    proof hangul.char_shows_block(block)
    @before.push(block.char())
  }

  if @unfinished is some(block) {
    proof hangul.char_shows_block(block)
  }

  proof hangul.char_shows_block(composed.unfinished)
  @unfinished = composed.unfinished
}

pub fn Field.backspace(edit self) {
  // In an unfinished syllable, it removes the last letter and nothing else.
  claim if old @unfinished is not none {
    spec keys = spelled(old @up_to_cursor())
    @before == old @before and spelled(@up_to_cursor()) == keys[..keys.size - 1]
  }

  // Otherwise it removes a whole character, if there is one.
  claim if old @unfinished is none {
    @up_to_cursor() == (old @before)[..max((old @before).size - 1, 0)]
  }

  if @unfinished is some(block) {
    proof hangul.char_shows_block(block)
    @unfinished = composer.remove_letter(block)
    if @unfinished is some(shorter) {
      proof hangul.char_shows_block(shorter)
    }
  } else {
    _ = @before.pop()
  }
}

// Makes the unfinished syllable part of the settled text.
pub fn Field.settle(edit self) {
  claim @before == old @up_to_cursor() and @unfinished is none

  if @unfinished.take() is some(block) { @before.push(block.char()) }
}
