import json
import random
import ./hangul
import ./matching

fn Session.ask(edit self, catalog: Catalog, lines: [Str]) -> Reply {
  var reply = Reply {}
  for line in lines {
    reply = @answer_at_once(protocol.parse_request(line) else panic("not a command"), catalog)
  }

  reply
}

fn episodes(count: Size) -> Catalog {
  Catalog.parse(List.filled_by(count, i => "뉴스 {i}").join("\n"))
}

test "the highlight reaches every match, a page at a time, and stops at the ends" {
  catalog = episodes(23)
  var session = Session.new()
  first = session.ask(catalog, ["open", "type ㄴ", "mode choose", "up"])
  expect first.total == 23 and first.skipped == 0 and first.highlight == 0

  for step in 1..30 {
    reply = session.ask(catalog, ["down"])
    number = min(step, 22)
    expect reply.skipped == number / 10 * 10 and reply.highlight == number % 10
    expect reply.matches.size == if number < 20 { 10 } else { 3 }
    expect reply.matches[number % 10] == "뉴스 {number}"
  }

  expect session.ask(catalog, ["up", "mode choose", "select"]).chosen == "뉴스 21"
}

test "leaving the choice keeps the text, and goes back to the first page" {
  catalog = episodes(23)
  var session = Session.new()
  _ = session.ask(catalog, ["open 늇", "mode choose"])
  for _ in 0..15 { _ = session.ask(catalog, ["down"]) }

  left = session.ask(catalog, ["mode latin"])
  expect left.settled == "늇" and left.highlight is none and left.matches[0] == "뉴스 0"
  expect session.ask(catalog, ["mode choose"]).highlight == 0
}

test "a field that's closed while choosing has no highlight, and shows the first page" {
  catalog = episodes(23)
  var session = Session.new()
  _ = session.ask(catalog, ["open 뉴", "mode choose"])
  for _ in 0..15 { _ = session.ask(catalog, ["down"]) }

  closed = session.ask(catalog, ["close"])
  expect closed.mode == "closed" and closed.settled == "뉴"
  expect closed.highlight is none and closed.skipped is none and closed.matches[0] == "뉴스 0"
}

test "with no matches, there's nothing to highlight or to choose" {
  var session = Session.new()
  reply = session.ask(episodes(3), ["open 가", "mode choose", "down", "select"])
  expect reply.error == "no_match" and reply.settled == "가" and reply.highlight is none
}

test "a title is only chosen in `choose`, and the cursor isn't moved there" {
  catalog = episodes(3)
  var session = Session.new()
  expect session.ask(catalog, ["open 뉴", "select"]).error == "wrong_mode"
  expect session.ask(catalog, ["down"]).error == "wrong_mode"
  expect session.ask(catalog, ["mode choose", "left"]).error == "wrong_mode"
  expect session.ask(catalog, ["type a"]).error == "bad_key"
  expect session.ask(catalog, ["close"]).settled == "뉴"
}

test "invisible marks at a line's ends make no repeated or blank title" {
  catalog = Catalog.parse(
    "\u{feff}무한도전\n런닝맨\n\u{feff}무한도전\n\u{200b}\n \u{3164}\n\u{2060} 런닝맨\u{200b}\n"
      + "\u{feff}도깨비\n대\u{200b}장금"
  )
  var session = Session.new()
  all = session.ask(catalog, ["open"])
  expect all.matches == ["도깨비", "대\u{200b}장금", "런닝맨", "무한도전"] and all.total == 4

  chosen = session.ask(catalog, ["open 도깨", "mode choose", "select"])
  expect chosen.chosen == "도깨비" and chosen.cursor == 3
}

// Everything that Unicode or Python takes for the end of a line.
const line_endings = "\n\u{b}\u{c}\r\u{1c}\u{1d}\u{1e}\u{85}\u{2028}\u{2029}"

test "a reply is one line to any app, and reads back unchanged, whatever text it has" {
  pieces = "{line_endings}\\\"u가‧".char_list()
  text = "가{each(pieces)}{each(pieces)}나"
  catalog = Catalog.parse(text) catch _ { Catalog.parse("가나") }
  var session = Session.new()
  for request in ["open {text}", "press 4", "backspace", "mode choose", "left", "select", "close"] {
    reply = session.ask(catalog, [request])
    line = reply.line()
    expect line.char_list().find_where(char => line_endings.contains("{char}"))
      == line.char_count() - 1
    expect json.decode<Reply>(line) == reply
  }
}

// ## Typing a title

test "a title with a lone vowel stays among the matches while its initials are typed" {
  catalog = Catalog.parse("뉴ㅠ가")
  var session = Session.new()
  for line in ["open", "type ㄴ", "type ㅠ", "type ㄱ", "type ㅏ"] {
    expect session.ask(catalog, [line]).matches == ["뉴ㅠ가"]
  }
}

// The slip leaves 가ㄴ도, and the look at the suggestions leaves 뭏ㅏㄴ. Both have the title's
// keys.
test "a title stays among the matches when the cursor goes inside a syllable that was split" {
  (title, lines) = each(
    (
      "간도",
      ["open", "type ㄱ", "type ㅏ", "type ㄴ", "type ㅏ", "backspace", "type ㄷ", "type ㅗ"],
    ),
    (
      "무한도전",
      ["open", "type ㅁ", "type ㅜ", "type ㅎ", "mode choose", "mode hangul", "type ㅏ", "type ㄴ"],
    ),
  )
  catalog = Catalog.parse("{title}\n런닝맨")
  var session = Session.new()
  expect session.ask(catalog, lines).matches == [title]
  for line in ["mode cursor", "left", "left", "left"] {
    expect session.ask(catalog, [line]).matches == [title]
  }
}

type SyllableCode = Int where 0xac00 <= it <= 0xd7a3
data Piece { code: SyllableCode, is_shortened: Bool, has_space: Bool, has_slip: Bool }
type Pieces = List<Piece> where 1 <= it.size <= 6

fn Piece.char(self) -> Char { Char.of(u32(@code)) else panic("not a character") }

fn title_of(pieces: [Piece]) -> Text {
  words = pieces.map(piece => "{piece.char()}{if piece.has_space { " " } else { "" }}")
  words.join("").trim()
}

// Some syllables are typed as just their initial, and the spaces are left out. The other titles are
// the beginnings and the endings of this one.
test "a title stays on the page at every key, and never moves down it" (pieces: Pieces) {
  title = title_of(pieces)
  var titles = [title] + List.filled_by(pieces.size, i => title_of(pieces[..i]))
  titles += List.filled_by(min(pieces.size, 4), i => title_of(pieces[i..]))
  catalog = Catalog.parse(titles.join("\n"))

  var session = Session.new()
  var place = session.ask(catalog, ["open"]).matches.find(title) else panic("not suggested")
  for piece in pieces {
    keys = hangul.spelling(piece.char())
    for key in keys.first_items(if piece.is_shortened { 1 } else { keys.size }) {
      if piece.has_slip { _ = session.ask(catalog, ["type ㅎ", "backspace"]) }
      reply = session.ask(catalog, ["type {key}"])
      new_place = reply.matches.find(title) else panic("the title was lost")
      expect new_place <= place
      place = new_place
    }
  }

  _ = session.ask(catalog, ["mode choose"])
  for _ in 0..place { _ = session.ask(catalog, ["down"]) }
  expect session.ask(catalog, ["select"]).chosen == title
}

// ## The number pad

fn sample() -> Catalog {
  Catalog.parse("가족 개그 거미 고래 국가 코난 꽃길 한글 권투 CSI BTS".replace(" ", "\n"))
}

fn Session.press(edit self, catalog: Catalog, digits: Str) -> Reply {
  var reply = Reply {}
  for digit in digits.chars { reply = @answer_at_once(:press(digit), catalog) }
  reply
}

// The text, with what's unfinished in brackets, and then the matches.
fn Reply.picture(self) -> Text {
  expect @total == @matches.size and @cursor == @settled.char_count()
  "{@settled}[{@unfinished}] {@matches.join(" ")}".trim()
}

fn opened(catalog: Catalog, line: Str = "open") -> Session {
  var session = Session.new()
  _ = session.ask(catalog, [line])
  session
}

test "a consonant finds the later letters of its key, until it's closed" {
  catalog = sample()
  var session = opened(catalog)
  first = session.press(catalog, "4")
  expect first.picture() == "[ㄱ] 개그 거미 고래 가족 국가 권투 꽃길 한글 코난"
  expect session.press(catalog, "4").picture() == "[ㅋ] 코난 꽃길"
  expect session.press(catalog, "4").picture() == "[ㄲ] 꽃길"
  expect session.press(catalog, "4") == first
  expect session.ask(catalog, ["next"]).picture() == "[ㄱ] 개그 거미 고래 가족 국가 권투 꽃길 한글"
}

test "a vowel finds those that its presses begin" {
  catalog = sample()
  var session = opened(catalog)
  expect session.press(catalog, "43").picture() == "[그] 개그 한글 국가 권투"
  expect session.press(catalog, "2").picture() == "[구] 국가 권투"
  expect session.press(catalog, "2").picture() == "[규] 권투"
  expect session.press(catalog, "1").picture() == "[궈] 권투"
  expect session.ask(catalog, ["backspace"]).picture() == "[구] 국가 권투"
}

test "`next` separates two letters of one key" {
  catalog = sample()
  var session = opened(catalog)
  _ = session.press(catalog, "4324")
  _ = session.ask(catalog, ["next"])
  expect session.press(catalog, "412").picture() == "국[가] 국가"

  session = opened(catalog)
  expect session.press(catalog, "4324412").picture() == "[구카]"
}

test "an open letter settles nothing" {
  catalog = sample()
  var session = opened(catalog)
  expect session.press(catalog, "0125").picture() == "[안]"
  for shown in ["안ㅅ", "않", "안ㅆ"] {
    expect session.press(catalog, "8").picture() == "[{shown}]"
  }

  expect session.ask(catalog, ["backspace"]).picture() == "[안]"
  expect session.press(catalog, "12").picture() == "[아나]"
  expect session.ask(catalog, ["next"]).picture() == "아[나]"
}

test "choosing keeps the list that an open letter had, until that mode is left" {
  catalog = sample()
  var session = opened(catalog)
  expect session.press(catalog, "42").picture() == "[ㄱㆍ] 거미 고래"
  for line in ["mode choose", "mode choose", "press *"] {
    expect session.ask(catalog, [line]).picture() == "ㄱㆍ[] 거미 고래"
  }

  var choosing = copy session
  expect choosing.ask(catalog, ["down", "select"]).chosen == "고래"

  left = session.ask(catalog, each(["mode hangul"], ["mode cursor", "mode choose"], ["close"]))
  expect left.picture() == "ㄱㆍ[] 개그 거미 고래 가족 국가 권투 꽃길 한글"
}

test "Latin letters go round, and 0 and 1 are typed at once" {
  catalog = sample()
  var session = opened(catalog)
  _ = session.ask(catalog, ["mode latin"])
  expect session.press(catalog, "2").picture() == "[a] CSI BTS"
  expect session.press(catalog, "2").picture() == "[b] BTS CSI"
  expect session.press(catalog, "2").picture() == "[c] CSI"
  expect session.press(catalog, "7777").picture() == "c[s] CSI"
  expect session.press(catalog, "1").picture() == "cs1[]"
}

test "`type` closes the letter, unless it's refused" {
  catalog = sample()
  var session = opened(catalog)
  first = session.press(catalog, "4")
  for line in ["press *", "type a"] {
    expect session.ask(catalog, [line]) == Reply { ..first, error: "bad_key" }
  }

  expect session.ask(catalog, ["mode hangul"]) == first
  expect session.press(catalog, "4").unfinished == "ㅋ"
  expect session.ask(catalog, ["type ㅗ"]).picture() == "[코] 코난"
  expect session.ask(catalog, ["mode cursor", "press 4"]).mode == "hangul"
  expect session.ask(catalog, ["mode cursor", "next"]).error == "wrong_mode"
}

test "a full field refuses the press that would add a character" {
  catalog = sample()
  var session = opened(catalog, "open {"가".repeat(499)}")
  expect session.press(catalog, "4126").unfinished == "갇"
  expect session.press(catalog, "6").unfinished == "같"

  refused = session.press(catalog, "6")
  expect refused.error == "field_full" and refused.unfinished == "같"
  expect session.ask(catalog, ["backspace"]).unfinished == "가"
}

test "among the later letters, any match from the start comes first, and then shorter titles" {
  catalog = Catalog.parse("아코\n아까\n코코아\n까치\n아코까\n까아아코\n코아아가")
  var session = opened(catalog)
  expect session.press(catalog, "4").picture()
    == "[ㄱ] 코아아가 까치 코코아 까아아코 아코 아까 아코까"
}

// ## Going back to typing

// The last reply to these requests: its error or else its mode, its text with what's unfinished in
// brackets at the cursor, and its matches.
fn outcome(requests: Str, catalog: Catalog = sample()) -> Text {
  var session = Session.new()
  reply = session.ask(catalog, requests.split(',').map(line => line.trim()))
  expect reply.mode == "choose" or (reply.highlight is none and reply.skipped is none)

  chars = reply.settled.char_list()
  before = Text.from_chars(chars[..reply.cursor])
  after = Text.from_chars(chars[reply.cursor..])
  text = "{before}[{reply.unfinished}]{after}"
  "{reply.error else reply.mode}: {text} {reply.matches.join(" ")}".trim()
}

test "a letter goes back to typing, and starts a new syllable" {
  expect outcome("open, type ㄱ, mode choose, down, type ㅈ") == "hangul: ㄱ[ㅈ] 가족"
  expect outcome("open, type ㄱ, mode cursor, type ㅓ") == "hangul: ㄱ[ㅓ] 거미"
}

test "a press fills the gap at the cursor" {
  var requests = "open 글, mode cursor, home"
  for (digit, shown) in [(8, "ㅅ"), (8, "ㅎ"), (1, "히"), (2, "하"), (5, "한")] {
    requests += ", press {digit}"
    expect outcome(requests) == "hangul: [{shown}]글 한글"
  }
}

test "a press goes back to Latin, by way of both other modes" {
  expect outcome("open, mode latin, type c, mode cursor, mode choose, press 7") == "latin: c[p] CSI"
  expect outcome("open, mode latin, type c, mode choose, mode cursor, press 1") == "latin: c1[]"
}

test "a press doesn't continue the letter whose list was kept" {
  expect outcome("open, press 4, mode choose")
    == "choose: ㄱ[] 개그 거미 고래 가족 국가 권투 꽃길 한글 코난"
  expect outcome("open, press 4, mode choose, press 4") == "hangul: ㄱ[ㄱ] 개그 국가"
  expect outcome("open, press 4, press 2, mode choose, press 1")
    == "hangul: ㄱㆍ[ㅣ] 꽃길 개그 가족 국가"
}

test "Backspace goes back to typing from `choose`, and removes a whole character" {
  choosing = "open, type ㅎ, type ㅏ, type ㄴ, type ㄱ, type ㅗ, mode choose"
  expect outcome(choosing) == "choose: 한고[]"
  expect outcome("{choosing}, backspace") == "hangul: 한[] 한글"
  expect outcome("open c, mode latin, press 7, mode choose, backspace") == "latin: c[] CSI"
}

test "Backspace goes back to typing even with nothing to remove" {
  expect outcome("open 가, mode cursor, home, mode choose, down, backspace")
    == "hangul: []가 가족 국가"
}

test "a space goes back to typing, but in `cursor`, Backspace and `next` don't" {
  spaced = "open 한글, mode cursor, left, space"
  expect outcome(spaced) == "hangul: 한 []글 한글"
  expect outcome("{spaced}, mode cursor, backspace") == "cursor: 한[]글 한글"
  expect outcome("{spaced}, mode cursor, backspace, next") == "wrong_mode: 한[]글 한글"
}

test "after `select` or `open`, the typing mode is Hangul" {
  choosing = "open, mode latin, type b, mode choose"
  expect outcome("{choosing}, select") == "hangul: BTS[] BTS"
  expect outcome("{choosing}, {each("select", "open BTS")}, mode cursor, press 4")
    == "hangul: BTS[ㄱ]"
}

test "a key that's refused doesn't go back to typing, or lose the list or the highlight" {
  start = "가".repeat(499)
  catalog = Catalog.parse("{start}고\n{start}코")
  var session = opened(catalog, "open {start}")
  _ = session.press(catalog, "4")
  shown = session.ask(catalog, each(["mode choose", "down"], ["mode cursor", "left"]))
  expect shown.mode == "cursor" or shown.highlight == 1

  for line in ["type a", "type 漢", "press *"] {
    expect session.ask(catalog, [line]) == Reply { ..shown, error: "bad_key" }
  }

  for line in ["type ㅗ", "space", "press 4"] {
    expect session.ask(catalog, [line]) == Reply { ..shown, error: "field_full" }
  }
}

// ## Bars and dashes

fn programs() -> Catalog {
  Catalog.parse(
    "뉴스ㅣ속보\n무한도전ㅡ특집\nㅣ속보ㅣ오늘 날씨\n긴급 속보\n뉴ㅠ가\n오징어 게임\n고래"
  )
}

fn listed(requests: [Str]) -> List<Text> {
  var session = Session.new()
  reply = session.ask(programs(), requests)
  expect reply.total == reply.matches.size
  reply.matches
}

test "a title's lone ㅣ or ㅡ may be typed or left out" {
  text = each("뉴스속보", "ㄴㅅㅅㅂ", "뉴스|속보", "뉴스ㅣ속보")
  expect listed(["open {text}"]) == ["뉴스ㅣ속보"]
  expect listed(["open 뉴스", "press 8"]) == ["뉴스ㅣ속보"]
  expect listed(["open 무한도전 특집"]) == ["무한도전ㅡ특집"]
  expect outcome("open, type ㄴ, type ㅠ, type ㅅ, type ㅡ, type ㅣ, type ㅅ", programs())
    == "hangul: 뉴[싓] 뉴스ㅣ속보"
}

test "a title matches from its start without the bar that it begins with" {
  expect listed(["open 속보"]) == ["ㅣ속보ㅣ오늘 날씨", "뉴스ㅣ속보", "긴급 속보"]
  expect listed(["open 속보오늘"]) == ["ㅣ속보ㅣ오늘 날씨"]
}

test "other lone vowels have to be typed, and the viewer's own ㅣ isn't ignored" {
  expect listed([each("open ㄴㄱ", "open 긴급ㅣ속보")]).is_empty()
  expect listed(["open ㄴㅠㄱ"]) == ["뉴ㅠ가"]
}

type Part = syllable(SyllableCode) | bar | dash
type Parts = List<(Part, Bool)> where 1 <= it.size <= 8

// A part that's marked is cut short: a syllable to its initial, and a bar or a dash to nothing.
test "a title matches at every key and press, whichever of its bars are entered" (parts: Parts) {
  var title = "", keys = List<Char>()
  for (part, is_short) in parts {
    char = match part {
      :syllable(code) => Char.of(u32(code)) else panic("not a character")
      :bar => 'ㅣ'
      :dash => 'ㅡ'
    }

    title.push_char(char)
    if not is_short {
      keys += hangul.spelling(char)
    } else if part is :syllable(_) {
      keys.push(hangul.spelling(char)[0])
    }
  }

  catalog = Catalog.parse(title)
  pad = plain_pad("hangul")
  var typing = opened(catalog), pressing = opened(catalog)
  for key in keys {
    expect typing.answer_at_once(:type_key(key), catalog).matches == [title]
    presses = pad.keys().first_where(each => pad[each] == "{key}") else panic("not on the pad")
    for digit in presses.chars { expect pressing.press(catalog, "{digit}").matches == [title] }
    expect pressing.ask(catalog, ["next"]).matches == [title]
  }
}

// ## Pausing on the number pad

test "`next` leaves dots open, but `close` doesn't" {
  catalog = programs()
  var session = opened(catalog, "open 오징")
  halfway = session.press(catalog, "02")
  expect halfway.picture() == "오징[ㅇㆍ] 오징어 게임"
  expect session.ask(catalog, ["next"]) == halfway

  var closing = copy session
  expect closing.ask(catalog, ["close"]).settled == "오징ㅇㆍ"
  expect session.press(catalog, "1").picture() == "오징[어] 오징어 게임"
}

test "a vowel can be paused after each dot, but not after ㅣ" {
  expect outcome("open, press 4, press 2, next, press 2, next, press 3", programs())
    == "hangul: [교]"
  expect outcome("open, press 4, press 1, next, press 2", programs()) == "hangul: [기ㆍ]"
}

test "no reply depends on whether the viewer paused while dots were showing" (seed: u64) {
  catalog = sample()
  var rng = random.new(seed), steady = opened(catalog), pausing = opened(catalog)
  for _ in 0..60 {
    line = rng.choice(pad_commands) else panic("no commands")
    reply = steady.ask(catalog, [line])
    expect pausing.ask(catalog, [line]) == reply
    if reply.unfinished.ends_with("ㆍ") {
      expect pausing.ask(catalog, ["next"]) == Reply { ..reply, error: none }
    }
  }
}

// ## A plain version of the field

const initials = "ㄱㄲㄴㄷㄸㄹㅁㅂㅃㅅㅆㅇㅈㅉㅊㅋㅌㅍㅎ"
const medials = "ㅏ ㅐ ㅑ ㅒ ㅓ ㅔ ㅕ ㅖ ㅗ ㅗㅏ ㅗㅐ ㅗㅣ ㅛ ㅜ ㅜㅓ ㅜㅔ ㅜㅣ ㅠ ㅡ ㅡㅣ ㅣ"
const finals = " ㄱ ㄲ ㄱㅅ ㄴ ㄴㅈ ㄴㅎ ㄷ ㄹ ㄹㄱ ㄹㅁ ㄹㅂ ㄹㅅ ㄹㅌ ㄹㅍ ㄹㅎ ㅁ ㅂ ㅂㅅ ㅅ ㅆ ㅇ ㅈ ㅊ ㅋ ㅌ ㅍ ㅎ"

// Returns the one character that these letters make, if they make one.
fn plain_block(letters: [Char]) -> Char? {
  whole = Text.from_chars(letters)
  if medials.split(' ').list().find(whole) is some(medial) { return Char.of(u32(0x314f + medial)) }
  initial = try initials.char_list().find(try letters.first())
  if letters.size == 1 { return letters[0] }

  for cut in 2..=letters.size {
    medial = medials.split(' ').list().find(Text.from_chars(letters[1..cut])) else continue
    final = finals.split(' ').list().find(Text.from_chars(letters[cut..])) else continue
    return Char.of(u32(0xac00 + 588 * initial + 28 * medial + final))
  }

  none
}

type PlainField {
  mode: Text = "hangul",
  earlier_modes: List<Text> = [],
  text: List<Char> = [],
  cursor: Int = 0,
  letters: List<Char> = [],
  presses: Text = "",           // those of the open letter, which isn't in `text` or `letters` yet
  kept: List<List<Text>> = [],  // while choosing, what was searched for until then
}

fn PlainField.insert(edit self, char: Char) {
  @text.insert(@cursor, char)
  @cursor += 1
}

fn PlainField.settle(edit self, count: Int) {
  if count > 0 {
    @insert(plain_block(@letters[..count]) else panic("not a block"))
  }

  @letters.remove_range(0, count)
}

fn PlainField.type_letter(edit self, letter: Char) {
  @letters.push(letter)
  if plain_block(@letters) is not none { return }
  starts_syllable =
    initials.contains("{@letters[@letters.size - 2]}") and medials.contains("{letter}")
  @settle(@letters.size - if starts_syllable { 2 } else { 1 })
}

// From the ticket. Each entry is some presses and what they show.
const plain_pads: Map<Text, Text> = Map.of_pairs([
  (
    "hangul",
    "4:ㄱ 44:ㅋ 444:ㄲ 5:ㄴ 55:ㄹ 6:ㄷ 66:ㅌ 666:ㄸ 7:ㅂ 77:ㅍ 777:ㅃ 8:ㅅ 88:ㅎ 888:ㅆ 9:ㅈ 99:ㅊ 999:ㅉ "
      + "0:ㅇ 00:ㅁ 1:ㅣ 12:ㅏ 121:ㅐ 122:ㅑ 1221:ㅒ 21:ㅓ 211:ㅔ 221:ㅕ 2211:ㅖ 23:ㅗ 223:ㅛ 3:ㅡ 32:ㅜ "
      + "322:ㅠ 3221:ㅜㅓ 32211:ㅜㅔ 2:ㆍ 22:ㆍㆍ",
  ),
  (
    "latin",
    "2:a 22:b 222:c 2222:2 3:d 33:e 333:f 3333:3 4:g 44:h 444:i 4444:4 5:j 55:k 555:l 5555:5 "
      + "6:m 66:n 666:o 6666:6 7:p 77:q 777:r 7777:s 77777:7 8:t 88:u 888:v 8888:8 "
      + "9:w 99:x 999:y 9999:z 99999:9",
  ),
])

fn plain_pad(mode: Str) -> Map<Text, Text> {
  var pad = Map<Text, Text>()
  for entry in (plain_pads.get(mode) else "").words() {
    (presses, shown) = entry.cut(':')
    pad[presses] = shown else panic("no letter")
  }

  pad
}

fn PlainField.open_keys(self) -> Text { plain_pad(@mode).get(@presses) else "" }

fn PlainField.type_keys(edit self, keys: Str) {
  for key in keys.chars {
    if plain_block([key]) is not none {
      @type_letter(key)
    } else {
      @settle(@letters.size)
      @insert(key)
    }
  }
}

fn PlainField.close(edit self) {
  @type_keys(@open_keys())
  @presses = ""
}

// What's shown up to the cursor, with these keys in place of the open letter.
fn PlainField.shown_with(self, keys: Str) -> Text {
  var typed = copy self
  typed.type_keys(keys)
  typed.settle(typed.letters.size)
  Text.from_chars(typed.text[..typed.cursor])
}

fn PlainField.press(edit self, digit: Str) {
  goes_round = @mode == "latin" or not "123".contains(digit)
  if plain_pad(@mode).has(@presses + digit) {
    @presses += digit
  } else if goes_round and @presses.starts_with(digit) {
    @presses = digit
  } else {
    @close()
    if plain_pad(@mode).has(digit) { @presses = digit } else { @type_keys(digit) }
  }
}

fn PlainField.backspace(edit self) {
  if not @presses.is_empty() {
    if @presses.starts_with("3221") { @type_keys("ㅜ") }
    @presses = ""
  } else if @letters.pop() is none and @cursor > 0 {
    @cursor -= 1
    _ = @text.remove(@cursor)
  }
}

fn PlainField.go_back(edit self) {
  last = @earlier_modes.last_where(mode => mode == "hangul" or mode == "latin")
  @run("mode {last else panic("a field starts in Hangul")}")
}

fn PlainField.has_more_than(self, other: PlainField) -> Bool {
  @shown_with(@open_keys()).size > other.shown_with(other.open_keys()).size
}

fn PlainField.run(edit self, line: Str) {
  match (@mode[..], line.words().list()) {
    (_, ["mode", mode]) => if mode != @mode {
      @kept = if mode == "choose" { @searches() } else { [] }
      @close()
      @settle(@letters.size)
      @earlier_modes.push(@mode)
      @mode = mode
    }
    ("cursor" | "choose", ["type" | "space" | "press", ..]) => {
      var typing = copy self
      typing.go_back()
      typing.run(line)
      if typing.has_more_than(self) { self = typing }  // A refused key changes nothing.
    }
    ("hangul" | "latin", ["type", key]) if key == "1" or (key == "a") == (@mode == "latin") => {
      @close()
      @type_keys(key)
    }
    ("hangul" | "latin", ["space"]) => {
      @close()
      @type_keys(" ")
    }
    ("hangul" | "latin", ["press", digit]) => @press(digit)
    ("hangul" | "latin", ["next"]) => if not @open_keys().contains("ㆍ") { @close() }
    ("hangul" | "latin" | "cursor", ["backspace"]) => @backspace()
    ("choose", ["backspace"]) => {
      @go_back()
      @backspace()
    }
    ("cursor", ["left"]) => @cursor = max(@cursor - 1, 0)
    ("cursor", ["right"]) => @cursor = min(@cursor + 1, @text.size)
    ("cursor", ["home"]) => @cursor = 0
    ("cursor", ["end"]) => @cursor = @text.size
    else => {}
  }
}

// The texts before the cursor that each group of matches is found by.
fn PlainField.searches(self) -> List<List<Text>> {
  if not @kept.is_empty() { return @kept }
  var shown = List<Text>(), later = List<Text>()
  if not @open_keys().contains("ㆍ") { shown.push(@shown_with(@open_keys())) }
  for presses, keys in plain_pad(@mode) {
    is_later = not @presses.is_empty() and presses.starts_with(@presses) and presses != @presses
    if is_later and not keys.contains("ㆍ") { later.push(@shown_with(keys)) }
  }

  [shown, later]
}

// This takes the matching of one text and one title as given. matching.tests has a version of that.
fn PlainField.matches(self, catalog: Catalog) -> List<Text> {
  rest = matching.search_keys(@text[@cursor..])
  var found = List<Text>()
  for texts in @searches() {
    var from_start = List<Text>(), from_inside = List<Text>()
    for text in texts {
      keys = matching.search_keys(text.char_list())
      for title in catalog.titles {
        strokes = matching.strokes_of(title.text.char_list())
        if not [rest, keys + rest].any(each => matching.matches_anywhere(strokes, each)) {
          continue
        }

        if matching.matches_at(strokes, 0, keys) { from_start.push(title.text) }
        if matching.matches_anywhere(strokes, keys) { from_inside.push(title.text) }
      }
    }

    for part in [from_start, from_inside] {
      for title in catalog.titles {
        if part.has(title.text) { found.push_unique(title.text) }
      }
    }
  }

  found
}

fn PlainField.expect_reply(self, reply: Reply, catalog: Catalog) {
  expect reply.settled == Text.from_chars(@text)
  expect Text.from_chars(@text[..@cursor]) + reply.unfinished == @shown_with(@open_keys())
  expect reply.mode == @mode and reply.cursor == @cursor

  matches = @matches(catalog)
  expect reply.total == matches.size
  expect reply.matches == matches[(reply.skipped else 0)..].first_items(10)
}

const plain_commands: List<Text> = "ㄱㄹㅅㅂㅎㄸㅏㅗㅣㅡ1a".char_list().map(key => "type {key}") + [
  "space", "backspace", "left", "right", "home", "end", "down",
  "mode hangul", "mode hangul", "mode hangul", "mode latin", "mode cursor", "mode choose",
]

test "a long session agrees with the plain version after every request" (seed: u64) {
  catalog = Catalog.parse("가\n갈고리\n1a")
  var session = Session.new(), plain = PlainField {}, rng = random.new(seed)
  _ = session.ask(catalog, ["open"])
  for _ in 0..200 {
    line = rng.choice(plain_commands) else panic("no commands")
    reply = session.ask(catalog, [line])
    plain.run(line)
    expect reply.settled == Text.from_chars(plain.text)
    expect reply.unfinished.char_list().first() == plain_block(plain.letters)
    expect reply.mode == plain.mode and reply.cursor == plain.cursor
  }
}

const pad_commands: List<Text> = "01112222334444556789".char_list().map(key => "press {key}") + [
  "next", "next", "backspace", "backspace", "backspace", "type ㄱ", "type ㅏ", "type a", "left",
  "down", "mode hangul", "mode hangul", "mode latin", "mode cursor", "mode choose",
]

// The fields are short, so that they have matches. The titles have lone vowels too.
test "sessions on the number pad agree with the plain version after every request" (seed: u64) {
  set_time_limit(120s)
  var rng = random.new(seed)
  pieces = "가거고구규궈궤기그각간까코나너누안ㄱㅋㅏㅓㅠㅣㅣㅡㅢㆍabcgi2".char_list()
  titles = List.filled_by(60, i => {
    Text.from_chars(List.filled_by(1 + i % 5, _ => rng.choice(pieces) else panic("no pieces")))
  })

  catalog = Catalog.parse(titles.join("\n"))
  for _ in 0..12 {
    text = rng.choice(["", "", "ㄱ", "가", "ㅏ", "ㄴ가"]) else panic("no texts")
    var session = opened(catalog, "open {text}")
    var plain = PlainField { text: text.char_list(), cursor: text.char_count() }
    var lines: List<Text> = if rng.below(2) == 0 {
      ["mode cursor", "home", "mode hangul"]
    } else {
      []
    }

    for _ in 0..10 {
      lines.push(rng.choice(pad_commands) else panic("no commands"))
    }

    for line in lines {
      reply = session.ask(catalog, [line])
      plain.run(line)
      plain.expect_reply(reply, catalog)
    }
  }
}

// An initial is closed by its vowel's first press, and any other letter by `next`.
test "a title that's pressed correctly matches at every press, and gives what typing it does" (
  pieces: Pieces,
) {
  title = title_of(pieces)
  catalog = Catalog.parse(title)
  pad = plain_pad("hangul")
  var pressing = opened(catalog), typing = opened(catalog)
  for piece in pieces {
    keys = hangul.spelling(piece.char())
    var letters =
      keys.first_items(if piece.is_shortened { 1 } else { keys.size }).map(key => "{key}")
    if piece.has_space and letters.size > 2 and pad.values().has(letters[1] + letters[2]) {
      letters[1] += letters.remove(2)  // ㅝ and ㅞ can be pressed as one letter or as two.
    }

    for i, letter in letters {
      presses = pad.keys().first_where(each => pad[each] == letter) else panic("not on the pad")
      if piece.has_slip and i == 0 {
        _ = pressing.ask(catalog, ["press 8", "press 8", "backspace"])
      }

      for digit in presses.chars { expect pressing.press(catalog, "{digit}").matches == [title] }
      var typed = Reply {}
      for key in letter.chars { typed = typing.answer_at_once(:type_key(key), catalog) }
      if i > 0 or letters.size == 1 { expect pressing.ask(catalog, ["next"]) == typed }
    }
  }
}
