// A plain version of the field, for drawn_sessions.tests to compare whole sessions with. It has its
// own tables, so that a slip in the program's can't be in both. It's never full.
import ./catalog { Catalog }
import ./matching
import ./protocol { Reply }
import ./simplifying { search_keys }
import ./strokes { strokes_of }

// ## Syllables

const initials = "ㄱㄲㄴㄷㄸㄹㅁㅂㅃㅅㅆㅇㅈㅉㅊㅋㅌㅍㅎ"
const medials = "ㅏ ㅐ ㅑ ㅒ ㅓ ㅔ ㅕ ㅖ ㅗ ㅗㅏ ㅗㅐ ㅗㅣ ㅛ ㅜ ㅜㅓ ㅜㅔ ㅜㅣ ㅠ ㅡ ㅡㅣ ㅣ"
const finals = " ㄱ ㄲ ㄱㅅ ㄴ ㄴㅈ ㄴㅎ ㄷ ㄹ ㄹㄱ ㄹㅁ ㄹㅂ ㄹㅅ ㄹㅌ ㄹㅍ ㄹㅎ ㅁ ㅂ ㅂㅅ ㅅ ㅆ ㅇ ㅈ ㅊ ㅋ ㅌ ㅍ ㅎ"

// Returns the one character that these letters make, if they make one.
fn plain_block(letters: [Char]) -> Char? {
  whole = Text.from_chars(letters)
  if medials.split(' ').list().find(whole) is some(medial) { return Char.of(u32(0x314f + medial)) }
  initial = try initials.char_list().find(try letters.first())
  if letters.size == 1 { return letters[0] }

  for cut in 2..=letters.size {
    medial = medials.split(' ').list().find(Text.from_chars(letters[1..cut])) else continue
    final = finals.split(' ').list().find(Text.from_chars(letters[cut..])) else continue
    return Char.of(u32(0xac00 + 588 * initial + 28 * medial + final))
  }

  none
}

// ## The number pad

// The layout that README.md gives. Each entry is some presses and what they show.
const plain_pads: Map<Text, Text> = Map.of_pairs([
  (
    "hangul",
    "4:ㄱ 44:ㅋ 444:ㄲ 5:ㄴ 55:ㄹ 6:ㄷ 66:ㅌ 666:ㄸ 7:ㅂ 77:ㅍ 777:ㅃ 8:ㅅ 88:ㅎ 888:ㅆ 9:ㅈ 99:ㅊ 999:ㅉ "
      + "0:ㅇ 00:ㅁ 1:ㅣ 12:ㅏ 121:ㅐ 122:ㅑ 1221:ㅒ 21:ㅓ 211:ㅔ 221:ㅕ 2211:ㅖ 23:ㅗ 223:ㅛ 3:ㅡ 32:ㅜ "
      + "322:ㅠ 3221:ㅜㅓ 32211:ㅜㅔ 2:ㆍ 22:ㆍㆍ",
  ),
  (
    "latin",
    "2:a 22:b 222:c 2222:2 3:d 33:e 333:f 3333:3 4:g 44:h 444:i 4444:4 5:j 55:k 555:l 5555:5 "
      + "6:m 66:n 666:o 6666:6 7:p 77:q 777:r 7777:s 77777:7 8:t 88:u 888:v 8888:8 "
      + "9:w 99:x 999:y 9999:z 99999:9",
  ),
])

pub fn plain_pad(mode: Str) -> Map<Text, Text> {
  var pad = Map<Text, Text>()
  for entry in (plain_pads.get(mode) else "").words() {
    (presses, shown) = entry.cut(':')
    pad[presses] = shown else panic("no letter")
  }

  pad
}

// ## The field

pub type PlainField {
  mode: Text = "hangul",
  earlier_modes: List<Text> = [],
  text: List<Char> = [],
  cursor: Int = 0,
  letters: List<Char> = [],
  presses: Text = "",           // those of the open letter, which isn't in `text` or `letters` yet
  kept: List<List<Text>> = [],  // while choosing, what was searched for until then
}

pub fn PlainField.new(text: Str = "") -> PlainField {
  PlainField { text: text.char_list(), cursor: text.char_count() }
}

fn PlainField.insert(edit self, char: Char) {
  @text.insert(@cursor, char)
  @cursor += 1
}

fn PlainField.settle(edit self, count: Int) {
  if count > 0 {
    @insert(plain_block(@letters[..count]) else panic("not a block"))
  }

  @letters.remove_range(0, count)
}

fn PlainField.type_letter(edit self, letter: Char) {
  @letters.push(letter)
  if plain_block(@letters) is not none { return }
  starts_syllable =
    initials.contains("{@letters[@letters.size - 2]}") and medials.contains("{letter}")
  @settle(@letters.size - if starts_syllable { 2 } else { 1 })
}

fn PlainField.open_keys(self) -> Text { plain_pad(@mode).get(@presses) else "" }

fn PlainField.type_keys(edit self, keys: Str) {
  for key in keys.chars {
    if plain_block([key]) is not none {
      @type_letter(key)
    } else {
      @settle(@letters.size)
      @insert(key)
    }
  }
}

fn PlainField.close(edit self) {
  @type_keys(@open_keys())
  @presses = ""
}

// What's shown up to the cursor, with these keys in place of the open letter.
fn PlainField.shown_with(self, keys: Str) -> Text {
  var typed = copy self
  typed.type_keys(keys)
  typed.settle(typed.letters.size)
  Text.from_chars(typed.text[..typed.cursor])
}

fn PlainField.press(edit self, digit: Str) {
  goes_round = @mode == "latin" or not "123".contains(digit)
  if plain_pad(@mode).has(@presses + digit) {
    @presses += digit
  } else if goes_round and @presses.starts_with(digit) {
    @presses = digit
  } else {
    @close()
    if plain_pad(@mode).has(digit) { @presses = digit } else { @type_keys(digit) }
  }
}

fn PlainField.backspace(edit self) {
  if not @presses.is_empty() {
    if @presses.starts_with("3221") { @type_keys("ㅜ") }
    @presses = ""
  } else if @letters.pop() is none and @cursor > 0 {
    @cursor -= 1
    _ = @text.remove(@cursor)
  }
}

fn PlainField.go_back(edit self) {
  last = @earlier_modes.last_where(mode => mode == "hangul" or mode == "latin")
  _ = @run("mode {last else panic("a field starts in Hangul")}")
}

// Returns false if the request is refused, and then nothing has changed.
pub fn PlainField.run(edit self, line: Str) -> Bool {
  match (@mode[..], line.words().list()) {
    (_, ["mode", mode]) => if mode != @mode {
      @kept = if mode == "choose" { @searches() } else { [] }
      @close()
      @settle(@letters.size)
      @earlier_modes.push(@mode)
      @mode = mode
    }
    ("cursor" | "choose", ["type" | "space" | "press", ..]) => {
      var typing = copy self
      typing.go_back()
      if not typing.run(line) { return false }
      self = typing
    }
    ("hangul" | "latin", ["type", key]) if key == "1" or (key == "a") == (@mode == "latin") => {
      @close()
      @type_keys(key)
    }
    ("hangul" | "latin", ["space"]) => {
      @close()
      @type_keys(" ")
    }
    ("hangul" | "latin", ["press", digit]) => @press(digit)
    ("hangul" | "latin", ["next"]) => if not @open_keys().contains("ㆍ") { @close() }
    ("hangul" | "latin" | "cursor", ["backspace"]) => @backspace()
    ("choose", ["backspace"]) => {
      @go_back()
      @backspace()
    }
    ("cursor", ["left"]) => @cursor = max(@cursor - 1, 0)
    ("cursor", ["right"]) => @cursor = min(@cursor + 1, @text.size)
    ("cursor", ["home"]) => @cursor = 0
    ("cursor", ["end"]) => @cursor = @text.size
    ("choose", ["up" | "down"]) => {}  // It keeps no highlight.
    else => return false
  }

  true
}

// ## Its replies

// The texts before the cursor that each group of matches is found by.
fn PlainField.searches(self) -> List<List<Text>> {
  if not @kept.is_empty() { return @kept }
  var shown = List<Text>(), later = List<Text>()
  if not @open_keys().contains("ㆍ") { shown.push(@shown_with(@open_keys())) }
  for presses, keys in plain_pad(@mode) {
    is_later = not @presses.is_empty() and presses.starts_with(@presses) and presses != @presses
    if is_later and not keys.contains("ㆍ") { later.push(@shown_with(keys)) }
  }

  [shown, later]
}

// This takes the matching of one text and one title as given. matching.tests has a version of that.
fn PlainField.matches(self, catalog: Catalog) -> List<Text> {
  rest = search_keys(@text[@cursor..])
  var found = List<Text>()
  for texts in @searches() {
    var from_start = List<Text>(), from_inside = List<Text>()
    for text in texts {
      keys = search_keys(text.char_list())
      for title in catalog.titles {
        strokes = strokes_of(title.text.char_list())
        if not [rest, keys + rest].any(each => matching.matches_anywhere(strokes, each)) {
          continue
        }

        if matching.matches_at(strokes, 0, keys) { from_start.push(title.text) }
        if matching.matches_anywhere(strokes, keys) { from_inside.push(title.text) }
      }
    }

    for part in [from_start, from_inside] {
      for title in catalog.titles {
        if part.has(title.text) { found.push_unique(title.text) }
      }
    }
  }

  found
}

// This leaves out the matches, and is only for a field with no letter open.
pub fn PlainField.expect_typed_text(self, reply: Reply) {
  expect reply.settled == Text.from_chars(@text)
  expect reply.unfinished.char_list().first() == plain_block(@letters)
  expect reply.mode == @mode and reply.cursor == @cursor
}

pub fn PlainField.expect_reply(self, reply: Reply, catalog: Catalog) {
  expect reply.settled == Text.from_chars(@text)
  expect Text.from_chars(@text[..@cursor]) + reply.unfinished == @shown_with(@open_keys())
  expect reply.mode == @mode and reply.cursor == @cursor

  matches = @matches(catalog)
  expect reply.total == matches.size
  expect reply.matches == matches[(reply.skipped else 0)..].first_items(10)
}
