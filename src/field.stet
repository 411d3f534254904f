// A text field, and what each key does to it.
import unicode
import ./composer
import ./hangul { Block, spelled }
import ./letters { Letter }
import ./refusal { Refusal }

pub const max_size = 500  // in characters, counting the unfinished one

pub type Mode = hangul | latin | cursor | choose

pub type Field {
  pub readonly mode: Mode = :hangul,
  pub readonly before: List<Char>,         // the settled text before the cursor
  pub readonly unfinished: Block? = none,  // which is shown at the cursor
  pub readonly after: List<Char> = [],     // the settled text after the cursor
  pub readonly highlight: Size = 0,        // which of the matches is highlighted, while choosing
}
  claim @before.size + (if @unfinished is none { 0 } else { 1 }) + @after.size <= max_size
  claim @unfinished is none or @mode is :hangul
  claim @highlight == 0 or @mode is :choose

// The text's characters, with any decomposed syllables put together.
pub spec fn composed(text: Str) -> [Char] { unicode.nfc(text).char_list() }

// Why a field can't hold this text, or none if it can.
pub spec fn unfitness(text: Str) -> Refusal? {
  if composed(text).any(char => unicode.category(char) is :control) { return :bad_text }
  if composed(text).size > max_size { :field_full } else { none }
}

// Whether this is a new field for the text, with the cursor at its end.
pub spec fn Field.is_new(self, text: Str) -> Bool {
  @mode is :hangul and @before == composed(text) and @unfinished is none and @after.is_empty()
}

pub fn Field.new(text: Str) -> Field fails Refusal {
  claim if unfitness(text) is some(reason) {
    fails reason
  } else {
    succeeds and result.is_new(text)
  }

  chars = unicode.nfc(text).char_list()
  if chars.any(char => unicode.category(char) is :control) { fail Refusal.bad_text }
  if chars.size > max_size { fail Refusal.field_full }
  Field { before: chars }
}

pub fn Field.settled_text(self) -> Text { Text.from_chars(@before + @after) }

pub fn Field.unfinished_text(self) -> Text {
  if @unfinished is some(block) { "{block.char()}" } else { "" }
}

// What the viewer sees up to the cursor.
pub fn Field.up_to_cursor(self) -> List<Char> {
  if @unfinished is some(block) { @before + [block.char()] } else { @before }
}

fn Field.is_full(self) -> Bool { @up_to_cursor().size + @after.size >= max_size }

// ## Typing

// Spaces, digits and punctuation can be typed with either alphabet.
fn Mode.has_key(self, key: Char) -> Bool {
  is_latin = key is 'a'..='z' | 'A'..='Z'
  is_ascii = key is ' '..='~'
  match self {
    :hangul => Letter.of(key) is not none or (is_ascii and not is_latin)
    :latin => is_ascii
    :cursor | :choose => false
  }
}

// Why the field won't take this key, or none if it will. A full one still takes a letter that joins
// its unfinished syllable.
pub spec fn Field.key_refusal(self, key: Char) -> Refusal? {
  if not @mode.has_key(key) { return :bad_key }
  size = @before.size + (if @unfinished is none { 0 } else { 1 }) + @after.size
  joins = @unfinished is not none
    and Letter.of(key) is some(letter)
    and composer.add_letter(@unfinished, letter).settled is none
  if size < max_size or joins { none } else { :field_full }
}

// Whether this is what `was` becomes when the key is typed. A Hangul letter goes to the composer,
// and any other key settles the syllable.
pub spec fn Field.has_typed(self, was: Field, key: Char) -> Bool {
  if @after != was.after or @mode != was.mode { return false }
  letter = Letter.of(key) else return @before == was.up_to_cursor() + [key] and @unfinished is none
  outcome = composer.add_letter(was.unfinished, letter)
  @unfinished == outcome.unfinished
    and @before
      == if outcome.settled is some(block) { was.before + [block.char()] } else { was.before }
}

pub fn Field.type_key(edit self, key: Char) fails Refusal {
  // Spelled out, the text gains exactly this key, at the cursor.
  claim if succeeds {
    spelled(@up_to_cursor()) == spelled(old @up_to_cursor()) + [key]
  }

  claim if (old self).key_refusal(key) is some(reason) {
    fails reason
  } else {
    succeeds and @has_typed(old self, key)
  }

  claim if fails { identical(self, old self) }

  if not @mode.has_key(key) { fail Refusal.bad_key }
  if Letter.of(key) is some(letter) { return @type_letter(letter) }
  if @is_full() { fail Refusal.field_full }
  @settle()
  @before.push(key)
}

fn Field.type_letter(edit self, letter: Letter) fails Refusal {
  proved require @mode is :hangul

  outcome = composer.add_letter(@unfinished, letter)
  starts_block = @unfinished is none or outcome.settled is not none
  if starts_block and @is_full() { fail Refusal.field_full }

  if outcome.settled is some(block) {
    proof hangul.char_shows_block(block)
    @before.push(block.char())
  }

  if @unfinished is some(block) {
    proof hangul.char_shows_block(block)
  }

  proof hangul.char_shows_block(outcome.unfinished)
  @unfinished = outcome.unfinished
}

// Whether this is what Backspace leaves of `was`. In an unfinished syllable, it removes the last
// letter and nothing else. Otherwise it removes a whole character, if there is one.
pub spec fn Field.has_erased(self, was: Field) -> Bool {
  if @after != was.after or @mode != was.mode { return false }
  if was.unfinished is none {
    return @unfinished is none and @before == was.before[..max(was.before.size - 1, 0)]
  }

  keys = spelled(was.up_to_cursor())
  @before == was.before and spelled(@up_to_cursor()) == keys[..max(keys.size - 1, 0)]
}

pub fn Field.backspace(edit self) fails Refusal {
  claim if old @mode is :choose { fails :wrong_mode } else { succeeds and @has_erased(old self) }
  claim if fails { identical(self, old self) }

  if @mode is :choose { fail Refusal.wrong_mode }
  if @unfinished is some(block) {
    proof hangul.char_shows_block(block)
    @unfinished = composer.remove_letter(block)
    if @unfinished is some(shorter) {
      proof hangul.char_shows_block(shorter)
    }
  } else {
    _ = @before.pop()
  }
}

// Makes the unfinished syllable part of the settled text.
pub fn Field.settle(edit self) {
  claim @before == old @up_to_cursor() and @unfinished is none

  if @unfinished.take() is some(block) { @before.push(block.char()) }
}

// ## Modes and the cursor

// Whether this is `was` in the given mode. No character is lost or doubled, and the cursor stays
// where it was. Asking for the mode that the field is in does nothing, so it doesn't break up a
// syllable.
pub spec fn Field.has_switched(self, was: Field, mode: Mode) -> Bool {
  @mode == mode
    and @up_to_cursor() == was.up_to_cursor()
    and @after == was.after
    and if mode == was.mode { self == was } else { @unfinished is none and @highlight == 0 }
}

pub fn Field.set_mode(edit self, mode: Mode) {
  claim @has_switched(old self, mode)

  if mode == @mode { return }
  @settle()
  @mode = mode
  @highlight = 0
}

pub type Move = left | right | home | end

// Whether this has the text of `was`, with the cursor where the move takes it.
pub spec fn Field.has_moved(self, was: Field, move: Move) -> Bool {
  @mode == was.mode and @before + @after == was.before + was.after and match move {
    :left => @before.size == was.before.size - (if was.before.is_empty() { 0 } else { 1 })
    :right => @after.size == was.after.size - (if was.after.is_empty() { 0 } else { 1 })
    :home => @before.is_empty()
    :end => @after.is_empty()
  }
}

pub fn Field.move_cursor(edit self, move: Move) fails Refusal {
  claim @up_to_cursor() + @after == old @up_to_cursor() + old @after
  claim if old @mode is :cursor {
    succeeds and @has_moved(old self, move)
  } else {
    fails :wrong_mode
  }

  claim if fails { identical(self, old self) }

  if @mode is not :cursor { fail Refusal.wrong_mode }
  text = @before + @after
  cursor = match move {
    :left => max(@before.size - 1, 0)
    :right => min(@before.size + 1, text.size)
    :home => 0
    :end => text.size
  }

  @before = text[..cursor]
  @after = text[cursor..]
}

pub type Direction = up | down

// Whether this is `was` with the highlight moved by one. It stops at the first match and at the
// last.
pub spec fn Field.has_stepped(self, was: Field, direction: Direction, match_count: Int) -> Bool {
  wanted = if direction is :up { was.highlight - 1 } else { was.highlight + 1 }
  is_stopped = if direction is :up { wanted < 0 } else { wanted >= match_count }
  @mode == was.mode
    and @before == was.before
    and @unfinished == was.unfinished
    and @after == was.after
    and @highlight == if is_stopped { was.highlight } else { wanted }
}

pub fn Field.move_highlight(edit self, direction: Direction, match_count: Size) fails Refusal {
  claim if old @mode is :choose {
    succeeds and @has_stepped(old self, direction, match_count)
  } else {
    fails :wrong_mode
  }

  claim if fails { identical(self, old self) }

  if @mode is not :choose { fail Refusal.wrong_mode }
  match direction {
    :up => if @highlight > 0 { @highlight -= 1 }
    :down => if @highlight + 1 < match_count { @highlight += 1 }
  }
}
