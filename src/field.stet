// A text field, and what each key does to it.
import unicode
import ./composer
import ./hangul { Block, spelled }
import ./keypad { Alphabet, PadLetter }
import ./letters { Letter }
import ./refusal { Refusal }

pub const max_size = 500  // in characters, counting the unfinished one

pub type Mode = hangul | latin | cursor | choose

// The alphabet that this mode types, if it types one.
pub fn Mode.alphabet(self) -> Alphabet? {
  match self {
    :hangul => :hangul
    :latin => :latin
    :cursor | :choose => none
  }
}

// The letter that's being pressed on the number pad, and what the field had before its first press.
pub data OpenLetter { letter: PadLetter, before: List<Char>, unfinished: Block? }

// An open letter is in `before` and `unfinished` just as if it had been typed, so closing it is
// only a matter of forgetting `open`. Until then, the text that it pushed into `before` isn't
// settled.
pub type Field {
  pub readonly mode: Mode = :hangul,
  pub readonly alphabet: Alphabet = :hangul,  // that of the last mode that had one
  pub readonly before: List<Char>,            // the text before the cursor
  pub readonly unfinished: Block? = none,     // which is shown at the cursor
  pub readonly after: List<Char> = [],        // the settled text after the cursor
  pub readonly highlight: Size = 0,           // which of the matches is highlighted, while choosing
  pub readonly open: OpenLetter? = none,
  pub readonly kept: OpenLetter? = none,  // while choosing, the letter that was open until then
}
  claim @before.size + (if @unfinished is none { 0 } else { 1 }) + @after.size <= max_size
  claim @mode.alphabet() == @alphabet or @mode is :cursor | :choose
  claim @unfinished is none or @mode is :hangul
  claim @highlight == 0 or @mode is :choose
  claim @kept is none or @mode is :choose
  claim if @open is some(open) {
    @mode.alphabet() == open.letter.alphabet
      and (open.unfinished is none or @mode is :hangul)
      and open.is_typed_as(@before, @unfinished)
  }

// The text's characters, with any decomposed syllables put together.
pub spec fn composed(text: Str) -> [Char] { unicode.nfc(text).char_list() }

// Why a field can't hold this text, or none if it can.
pub spec fn unfitness(text: Str) -> Refusal? {
  if composed(text).any(char => unicode.category(char) is :control) { return :bad_text }
  if composed(text).size > max_size { :field_full } else { none }
}

// The characters that a field would hold for this text.
pub fn fitted(text: Str) -> List<Char> fails Refusal {
  claim if unfitness(text) is some(reason) {
    fails reason
  } else {
    succeeds and result == composed(text)
  }

  chars = unicode.nfc(text).char_list()
  if chars.any(char => unicode.category(char) is :control) { fail Refusal.bad_text }
  if chars.size > max_size { fail Refusal.field_full }
  chars
}

// Whether this is a new field for the text, with the cursor at its end.
pub spec fn Field.is_new(self, text: Str) -> Bool {
  @mode is :hangul
    and @before == composed(text)
    and @unfinished is none
    and @after.is_empty()
    and @open is none
}

pub fn Field.new(text: Str) -> Field fails Refusal {
  claim if unfitness(text) is some(reason) {
    fails reason
  } else {
    succeeds and result.is_new(text)
  }

  Field { before: fitted(text) }
}

// The settled text before the cursor.
pub fn Field.settled(self) -> [Char] {
  if @open is some(open) { open.before } else { @before }
}

pub fn Field.settled_text(self) -> Text { Text.from_chars(@settled() + @after) }

pub fn Field.unfinished_text(self) -> Text {
  claim @settled() + result.char_list() == @up_to_cursor()

  Text.from_chars(@up_to_cursor()[@settled().size..])
}

// What the viewer sees up to the cursor.
pub fn Field.up_to_cursor(self) -> List<Char> { shown(@before, @unfinished) }

// What the viewer saw up to the cursor before the letter's first press.
pub fn OpenLetter.stem(self) -> List<Char> { shown(@before, @unfinished) }

fn shown(before: [Char], unfinished: Block?) -> List<Char> {
  if unfinished is some(block) { before + [block.char()] } else { before }
}

// The letter whose possibilities are among the matches.
pub fn Field.searched_letter(self) -> OpenLetter? { @open else @kept }

fn Field.is_full(self) -> Bool { @up_to_cursor().size + @after.size >= max_size }

// ## Typing

// The mode that a key takes the field back to.
fn Field.typing_mode(self) -> Mode {
  claim result.alphabet() == @alphabet

  match @alphabet {
    :hangul => :hangul
    :latin => :latin
  }
}

// The field as a key finds it, which is back in its typing mode.
pub spec fn Field.resumed(self) -> Field {
  claim result.has_switched(self, @typing_mode())

  Field { ..self, mode: @typing_mode(), highlight: 0, kept: none }
}

// Spaces, digits and punctuation can be typed with either alphabet.
fn has_key(alphabet: Alphabet, key: Char) -> Bool {
  is_latin = key is 'a'..='z' | 'A'..='Z'
  is_ascii = key is ' '..='~'
  match alphabet {
    :hangul => Letter.of(key) is not none or (is_ascii and not is_latin)
    :latin => is_ascii
  }
}

// Why the field won't take this key, or none if it will. A full one still takes a letter that joins
// its unfinished syllable.
pub spec fn Field.key_refusal(self, key: Char) -> Refusal? {
  if not has_key(@alphabet, key) { return :bad_key }
  size = @before.size + (if @unfinished is none { 0 } else { 1 }) + @after.size
  joins = @unfinished is not none
    and Letter.of(key) is some(letter)
    and composer.add_letter(@unfinished, letter).settled is none
  if size < max_size or joins { none } else { :field_full }
}

// The characters that a key settles. A Hangul letter goes to the composer, and any other key
// settles the syllable and itself.
spec fn settled_by(unfinished: Block?, key: Char) -> [Char] {
  letter = Letter.of(key) else return chars_of(unfinished) + [key]
  chars_of(composer.add_letter(unfinished, letter).settled)
}

// The syllable that a key leaves unfinished.
spec fn left_by(unfinished: Block?, key: Char) -> Block? {
  composer.add_letter(unfinished, try Letter.of(key)).unfinished
}

spec fn chars_of(block: Block?) -> [Char] {
  if block is some(present) { [present.char()] } else { [] }
}

// Whether this is what `was` becomes when the key is typed.
pub spec fn Field.has_typed(self, was: Field, key: Char) -> Bool {
  @after == was.after
    and @mode == was.mode
    and @open is none
    and @before == was.before + settled_by(was.unfinished, key)
    and @unfinished == left_by(was.unfinished, key)
}

pub fn Field.type_key(edit self, key: Char) fails Refusal {
  // Spelled out, the text gains exactly this key, at the cursor.
  claim if succeeds {
    spelled(@up_to_cursor()) == spelled(old @up_to_cursor()) + [key]
  }

  claim if (old self).resumed().key_refusal(key) is some(reason) {
    fails reason
  } else {
    succeeds and @has_typed((old self).resumed(), key)
  }

  claim if fails { identical(self, old self) }

  if not has_key(@alphabet, key) { fail Refusal.bad_key }

  var typed = copy self  // so that a key which doesn't fit leaves the mode as it was
  typed.set_mode(@typing_mode())
  typed.insert(key)
  self = typed
}

fn Field.insert(edit self, key: Char) fails Refusal {
  proved require @mode is :hangul or Letter.of(key) is none

  if Letter.of(key) is some(letter) { return @type_letter(letter) }
  if @is_full() { fail Refusal.field_full }
  @settle()
  @before.push(key)
}

fn Field.type_letter(edit self, letter: Letter) fails Refusal {
  proved require @mode is :hangul

  outcome = composer.add_letter(@unfinished, letter)
  starts_block = @unfinished is none or outcome.settled is not none
  if starts_block and @is_full() { fail Refusal.field_full }

  @open = none
  if outcome.settled is some(block) {
    proof hangul.char_shows_block(block)
    @before.push(block.char())
  }

  if @unfinished is some(block) {
    proof hangul.char_shows_block(block)
  }

  proof hangul.char_shows_block(outcome.unfinished)
  @unfinished = outcome.unfinished
}

// Whether this is what Backspace leaves of `was`. In an unfinished syllable, it removes the last
// letter and nothing else. Otherwise it removes a whole character, if there is one. An open letter
// is removed whole, except that ㅝ and ㅞ leave their ㅜ.
pub spec fn Field.has_erased(self, was: Field) -> Bool {
  if @after != was.after or @mode != was.mode or @open is not none { return false }
  if @alphabet != was.alphabet { return false }
  if was.open is some(open) {
    if open.letter.is_pair() {
      return @before == open.before + settled_by(open.unfinished, 'ㅜ')
        and @unfinished == left_by(open.unfinished, 'ㅜ')
    }

    return @before == open.before and @unfinished == open.unfinished
  }

  if was.unfinished is none {
    return @unfinished is none and @before == was.before[..max(was.before.size - 1, 0)]
  }

  keys = spelled(was.up_to_cursor())
  @before == was.before and spelled(@up_to_cursor()) == keys[..max(keys.size - 1, 0)]
}

pub fn Field.backspace(edit self) {
  claim @has_erased(if old @mode is :choose { (old self).resumed() } else { old self })

  if @mode is :choose { @set_mode(@typing_mode()) }
  if @open is some(open) and not open.letter.is_pair() { return @remove_open_letter() }
  @open = none
  if @unfinished is some(block) {
    proof hangul.char_shows_block(block)
    @unfinished = composer.remove_letter(block)
    if @unfinished is some(shorter) {
      proof hangul.char_shows_block(shorter)
    }
  } else {
    _ = @before.pop()
  }
}

// Closes any open letter, and makes the unfinished syllable part of the settled text.
pub fn Field.settle(edit self) {
  claim @before == old @up_to_cursor() and @unfinished is none and @open is none

  @open = none
  if @unfinished.take() is some(block) { @before.push(block.char()) }
}

// ## The number pad

// The text before the cursor once the letter's keys have been typed, one after the other.
spec fn OpenLetter.typed_before(self) -> [Char] {
  once = @before + settled_by(@unfinished, @letter.first)
  second = @letter.second else return once
  once + settled_by(left_by(@unfinished, @letter.first), second)
}

// The syllable that's unfinished by then.
spec fn OpenLetter.typed_unfinished(self) -> Block? {
  once = left_by(@unfinished, @letter.first)
  if @letter.second is some(second) { left_by(once, second) } else { once }
}

spec fn OpenLetter.is_typed_as(self, before: [Char], unfinished: Block?) -> Bool {
  before == @typed_before() and unfinished == @typed_unfinished()
}

// The letter that's open after this press. That's the open one if the press continues it, and
// otherwise a new one, after it. There's none for a digit that's typed at once.
spec fn Field.opened_by(self, digit: Char) -> OpenLetter? {
  if @open is some(open) and open.letter.continued(digit) is some(letter) {
    return OpenLetter { ..open, letter }
  }

  letter = try PadLetter.of(@alphabet, "{digit}")
  OpenLetter { letter, before: @before, unfinished: @unfinished }
}

// Why the field won't take this press, or none if it will.
pub spec fn Field.press_refusal(self, digit: Char) -> Refusal? {
  if digit is not '0'..='9' { return :bad_key }
  open = @opened_by(digit) else return @key_refusal(digit)
  size = open.typed_before().size + chars_of(open.typed_unfinished()).size + @after.size
  if size > max_size { :field_full } else { none }
}

// Whether this is what `was` becomes when the digit is pressed.
pub spec fn Field.has_pressed(self, was: Field, digit: Char) -> Bool {
  open = was.opened_by(digit) else return @has_typed(was, digit)
  @after == was.after
    and @mode == was.mode
    and @open == open
    and open.is_typed_as(@before, @unfinished)
}

pub fn Field.press(edit self, digit: Char) fails Refusal {
  // Settled text is never changed or taken back.
  claim @settled().size >= (old self).settled().size
    and @settled()[..(old self).settled().size] == (old self).settled()
    and @after == old @after

  // The press that goes back to typing adds one character, at the cursor.
  claim if succeeds and old @mode is :cursor | :choose {
    @up_to_cursor().size == old @before.size + 1
      and @up_to_cursor()[..old @before.size] == old @before
  }

  claim if (old self).resumed().press_refusal(digit) is some(reason) {
    fails reason
  } else {
    succeeds and @has_pressed((old self).resumed(), digit)
  }

  claim if fails { identical(self, old self) }

  if digit is not '0'..='9' { fail Refusal.bad_key }

  var pressed = copy self  // so that a letter which doesn't fit leaves the field as it was
  pressed.set_mode(@typing_mode())
  if @open?.letter.continued(digit) is some(letter) {
    pressed.remove_open_letter()
    pressed.type_open_letter(letter)
  } else if PadLetter.of(@alphabet, "{digit}") is some(letter) {
    pressed.type_open_letter(letter)
  } else {
    pressed.type_key(digit)
  }

  self = pressed
}

// Types the letter's keys, and leaves it open.
fn Field.type_open_letter(edit self, letter: PadLetter) fails Refusal {
  proved require @mode.alphabet() == letter.alphabet

  open = OpenLetter { letter, before: @before, unfinished: @unfinished }
  @insert(letter.first)
  if letter.second is some(second) { @insert(second) }
  @open = open
}

fn Field.remove_open_letter(edit self) {
  open = @open.take() else return
  @before = open.before
  @unfinished = open.unfinished
}

// Whether this is `was` with no letter open, and the same text. Dots aren't a letter yet, so they
// stay as they were.
pub spec fn Field.has_closed_letter_unless_dots(self, was: Field) -> Bool {
  if was.open is some(open) and open.letter.is_dots() { return self == was }
  @open is none
    and @mode == was.mode
    and @before == was.before
    and @unfinished == was.unfinished
    and @after == was.after
}

pub fn Field.close_letter_unless_dots(edit self) fails Refusal {
  claim if old @mode is :cursor | :choose {
    fails :wrong_mode
  } else {
    succeeds and @has_closed_letter_unless_dots(old self)
  }

  claim if fails { identical(self, old self) }

  if @mode.alphabet() is none { fail Refusal.wrong_mode }
  if @open is some(open) and not open.letter.is_dots() { @open = none }
}

// ## Modes and the cursor

// Whether this is `was` in the given mode. No character is lost or doubled, and the cursor stays
// where it was. Asking for the mode that the field is in does nothing, so it doesn't break up a
// syllable.
pub spec fn Field.has_switched(self, was: Field, mode: Mode) -> Bool {
  @mode == mode
    and @alphabet == (mode.alphabet() else was.alphabet)
    and @up_to_cursor() == was.up_to_cursor()
    and @after == was.after
    and if mode == was.mode {
      self == was
    } else {
      @unfinished is none
        and @open is none
        and @highlight == 0
        and @kept == if mode is :choose { was.open } else { none }
    }
}

pub fn Field.set_mode(edit self, mode: Mode) {
  claim @has_switched(old self, mode)

  if mode == @mode { return }
  kept = if mode is :choose { copy @open } else { none }
  @settle()
  @mode = mode
  if mode.alphabet() is some(alphabet) { @alphabet = alphabet }
  @kept = kept
  @highlight = 0
}

pub type Move = left | right | home | end

// Whether this has the text of `was`, with the cursor where the move takes it.
pub spec fn Field.has_moved(self, was: Field, move: Move) -> Bool {
  if @mode != was.mode or @alphabet != was.alphabet { return false }
  @before + @after == was.before + was.after and match move {
    :left => @before.size == was.before.size - (if was.before.is_empty() { 0 } else { 1 })
    :right => @after.size == was.after.size - (if was.after.is_empty() { 0 } else { 1 })
    :home => @before.is_empty()
    :end => @after.is_empty()
  }
}

pub fn Field.move_cursor(edit self, move: Move) fails Refusal {
  claim @up_to_cursor() + @after == old @up_to_cursor() + old @after
  claim if old @mode is :cursor {
    succeeds and @has_moved(old self, move)
  } else {
    fails :wrong_mode
  }

  claim if fails { identical(self, old self) }

  if @mode is not :cursor { fail Refusal.wrong_mode }
  text = @before + @after
  cursor = match move {
    :left => max(@before.size - 1, 0)
    :right => min(@before.size + 1, text.size)
    :home => 0
    :end => text.size
  }

  @before = text[..cursor]
  @after = text[cursor..]
}

pub type Direction = up | down

// Whether this is `was` with the highlight moved by one. It stops at the first match and at the
// last.
pub spec fn Field.has_stepped(self, was: Field, direction: Direction, match_count: Int) -> Bool {
  wanted = if direction is :up { was.highlight - 1 } else { was.highlight + 1 }
  is_stopped = if direction is :up { wanted < 0 } else { wanted >= match_count }
  @mode == was.mode
    and @alphabet == was.alphabet
    and @before == was.before
    and @unfinished == was.unfinished
    and @after == was.after
    and @kept == was.kept
    and @highlight == if is_stopped { was.highlight } else { wanted }
}

pub fn Field.move_highlight(edit self, direction: Direction, match_count: Size) fails Refusal {
  claim if old @mode is :choose {
    succeeds and @has_stepped(old self, direction, match_count)
  } else {
    fails :wrong_mode
  }

  claim if fails { identical(self, old self) }

  if @mode is not :choose { fail Refusal.wrong_mode }
  match direction {
    :up => if @highlight > 0 { @highlight -= 1 }
    :down => if @highlight + 1 < match_count { @highlight += 1 }
  }
}
