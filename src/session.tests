// Examples of what an app sends, and what it's told. drawn_titles.tests and drawn_sessions.tests
// try sessions at random, and main.tests tries them over the network.
import json
import ./helpers { App, picture, presses, sample }

const shipped_titles: Str = embed "../titles.txt"

fn episodes(count: Size) -> Catalog {
  Catalog.parse(List.filled_by(count, i => "뉴스 {i}").join("\n"))
}

fn programs() -> Catalog {
  Catalog.parse(
    "뉴스ㅣ속보\n무한도전ㅡ특집\nㅣ속보ㅣ오늘 날씨\n긴급 속보\n뉴ㅠ가\n오징어 게임\n고래"
  )
}

// ## Finding titles

test "a title with a lone vowel stays among the matches while its initials are typed" {
  var app = App(Catalog.parse("뉴ㅠ가"))
  for line in ["open", "type ㄴ", "type ㅠ", "type ㄱ", "type ㅏ"] {
    expect app.ask(line).matches == ["뉴ㅠ가"]
  }
}

// The slip leaves 가ㄴ도, and the look at the suggestions leaves 뭏ㅏㄴ. Both have the title's
// keys.
test "a title stays among the matches when the cursor goes inside a syllable that was split" {
  (title, requests) = each(
    ("간도", "open, type ㄱ, type ㅏ, type ㄴ, type ㅏ, backspace, type ㄷ, type ㅗ"),
    ("무한도전", "open, type ㅁ, type ㅜ, type ㅎ, mode choose, mode hangul, type ㅏ, type ㄴ"),
  )
  var app = App(Catalog.parse("{title}\n런닝맨"))
  expect app.ask(requests).matches == [title]
  for line in ["mode cursor", "left", "left", "left"] { expect app.ask(line).matches == [title] }
}

test "a title's lone ㅣ or ㅡ may be typed or left out" {
  text = each("뉴스속보", "ㄴㅅㅅㅂ", "뉴스|속보", "뉴스ㅣ속보")
  var app = App(programs())
  expect picture(app.ask("open {text}")) == "hangul: {text}[] 뉴스ㅣ속보"
  expect picture(app.ask("open 뉴스, press 8")) == "hangul: 뉴스[ㅅ] 뉴스ㅣ속보"
  expect picture(app.ask("open 무한도전 특집")) == "hangul: 무한도전 특집[] 무한도전ㅡ특집"
  expect picture(app.ask("open, type ㄴ, type ㅠ, type ㅅ, type ㅡ, type ㅣ, type ㅅ"))
    == "hangul: 뉴[싓] 뉴스ㅣ속보"
}

test "a title matches from its start without the bar that it begins with" {
  var app = App(programs())
  expect picture(app.ask("open 속보")) == "hangul: 속보[] ㅣ속보ㅣ오늘 날씨, 뉴스ㅣ속보, 긴급 속보"
  expect picture(app.ask("open 속보오늘")) == "hangul: 속보오늘[] ㅣ속보ㅣ오늘 날씨"
}

test "other lone vowels have to be typed, and the viewer's own ㅣ isn't ignored" {
  var app = App(programs())
  text = each("ㄴㄱ", "긴급ㅣ속보")
  expect picture(app.ask("open {text}")) == "hangul: {text}[]"
  expect picture(app.ask("open ㄴㅠㄱ")) == "hangul: ㄴㅠㄱ[] 뉴ㅠ가"
}

test "bars that are left out still count among a title's letters" {
  var app = App(Catalog.parse("나가\nㅣㅣㅣ가\n가나다\n가나"))
  expect app.ask("open 가").matches == ["가나", "ㅣㅣㅣ가", "가나다", "나가"]
}

test "a lone pair's first letter is only enough in its usual form" {
  usual = "간ㅘ나"
  half_width = "간\u{ffcd}나"
  var app = App(Catalog.parse("{usual}\n{half_width}"))
  expect app.ask("open 간ㅘ나").matches == [usual, half_width]
  expect app.ask("open 간ㅗ나").matches == [usual]
  expect app.ask("open ㅏ나").matches == [half_width]
}

test "a conjoining pair counts as two separate letters too" {
  var app = App(Catalog.parse("간\u{116a}나"))
  expect app.ask("open 간ㅗ나").total == 0 and app.ask("open ㅏ나").total == 1
}

test "Chinese characters count for nothing, in a title or in the field" {
  var app = App(Catalog.parse("영웅시대\n英雄"))
  expect app.ask("open 영웅").matches == ["영웅시대"]
  expect app.ask("open 英雄").matches == ["英雄", "영웅시대"]
}

test "the two sides of the cursor may match in either order" {
  var app = App(Catalog.parse(shipped_titles))
  expect app.ask("open 전무").total == 0
  expect app.ask("mode cursor, left").matches == ["무한도전"]
}

test "only the text before the cursor counts for matching from the start" {
  var app = App(Catalog.parse(shipped_titles))
  expect app.ask("open 도전").matches == ["도전 골든벨", "정도전", "무한도전"]
  expect app.ask("mode cursor, home").matches == ["정도전", "무한도전", "도전 골든벨"]
}

test "invisible marks at a line's ends make no repeated or blank title" {
  catalog = Catalog.parse(
    "\u{feff}무한도전\n런닝맨\n\u{feff}무한도전\n\u{200b}\n \u{3164}\n\u{2060} 런닝맨\u{200b}\n"
      + "\u{feff}도깨비\n대\u{200b}장금"
  )
  var app = App(catalog)
  all = app.ask("open")
  expect all.matches == ["도깨비", "대\u{200b}장금", "런닝맨", "무한도전"] and all.total == 4

  chosen = app.ask("open 도깨, mode choose, select")
  expect chosen.chosen == "도깨비" and chosen.cursor == 3
}

// ## Choosing a title

test "the highlight reaches every match, a page at a time, and stops at the ends" {
  var app = App(episodes(23))
  first = app.ask("open, type ㄴ, mode choose, up")
  expect first.total == 23 and first.skipped == 0 and first.highlight == 0

  for step in 1..30 {
    reply = app.ask("down")
    number = min(step, 22)
    expect reply.skipped == number / 10 * 10 and reply.highlight == number % 10
    expect reply.matches.size == if number < 20 { 10 } else { 3 }
    expect reply.matches[number % 10] == "뉴스 {number}"
  }

  expect app.ask("up, mode choose, select").chosen == "뉴스 21"
}

test "the pages run on from the letter that's shown to those that it can become" {
  shown = List.filled_by(9, i => "가{i + 1}")
  var app = App(Catalog.parse("카1\n카2\n카3\n{shown.join("\n")}"))
  first = app.ask("press 4")
  expect first.total == 12 and first.matches == shown + ["카1"]

  _ = app.ask("mode choose")
  second = app.ask(List.filled(10, "down").join(", "))
  expect second.matches == ["카2", "카3"] and second.skipped == 10 and second.highlight == 0

  back = app.ask("up")
  expect back.skipped == 0 and back.highlight == 9
  expect app.ask("select").chosen == "카1"
}

test "a decomposed title is chosen as the catalog has it, and composed in the field" {
  decomposed = "\u{1112}\u{1161}\u{11ab}"
  var app = App(Catalog.parse("{decomposed}\n한"))
  expect app.ask("open").total == 1

  selected = app.ask("mode choose, select")
  expect selected.chosen == decomposed and selected.settled == "\u{d55c}" and selected.cursor == 1

  erased = app.ask("backspace")
  expect erased.settled == "" and erased.unfinished == ""
}

test "leaving the choice keeps the text, and goes back to the first page" {
  var app = App(episodes(23))
  _ = app.ask("open 늇, mode choose")
  for _ in 0..15 { _ = app.ask("down") }

  left = app.ask("mode latin")
  expect left.settled == "늇" and left.highlight is none and left.matches[0] == "뉴스 0"
  expect app.ask("mode choose").highlight == 0
}

test "a field that's closed while choosing has no highlight, and shows the first page" {
  var app = App(episodes(23))
  _ = app.ask("open 뉴, mode choose")
  for _ in 0..15 { _ = app.ask("down") }

  closed = app.ask("close")
  expect closed.mode == "closed" and closed.settled == "뉴"
  expect closed.highlight is none and closed.skipped is none and closed.matches[0] == "뉴스 0"
}

test "with no matches, there's nothing to highlight or to choose" {
  reply = App(episodes(3)).ask("open 가, mode choose, down, select")
  expect reply.error == "no_match" and reply.settled == "가" and reply.highlight is none
}

test "a title is only chosen in `choose`, and the cursor isn't moved there" {
  var app = App(episodes(3))
  expect app.ask("open 뉴, select").error == "wrong_mode"
  expect app.ask("down").error == "wrong_mode"
  expect app.ask("mode choose, left").error == "wrong_mode"
  expect app.ask("type a").error == "bad_key"
  expect app.ask("close").settled == "뉴"
}

// ## The number pad

test "a consonant finds the later letters of its key, until it's closed" {
  var app = App(sample())
  first = app.ask("press 4")
  expect picture(first) == "hangul: [ㄱ] 개그, 거미, 고래, 가족, 국가, 권투, 꽃길, 한글, 코난"
  expect picture(app.ask("press 4")) == "hangul: [ㅋ] 코난, 꽃길"
  expect picture(app.ask("press 4")) == "hangul: [ㄲ] 꽃길"
  expect app.ask("press 4") == first
  expect picture(app.ask("next")) == "hangul: [ㄱ] 개그, 거미, 고래, 가족, 국가, 권투, 꽃길, 한글"
}

test "a vowel finds those that its presses begin" {
  var app = App(sample())
  expect picture(app.ask(presses("43"))) == "hangul: [그] 개그, 한글, 국가, 권투"
  expect picture(app.ask("press 2")) == "hangul: [구] 국가, 권투"
  expect picture(app.ask("press 2")) == "hangul: [규] 권투"
  expect picture(app.ask("press 1")) == "hangul: [궈] 권투"
  expect picture(app.ask("backspace")) == "hangul: [구] 국가, 권투"
}

test "`next` separates two letters of one key" {
  var app = App(sample())
  _ = app.ask("{presses("4324")}, next")
  expect picture(app.ask(presses("412"))) == "hangul: 국[가] 국가"

  expect picture(app.ask("open, {presses("4324412")}")) == "hangul: [구카]"
}

test "an open letter settles nothing" {
  var app = App(sample())
  expect picture(app.ask(presses("0125"))) == "hangul: [안]"
  for shown in ["안ㅅ", "않", "안ㅆ"] { expect picture(app.ask("press 8")) == "hangul: [{shown}]" }

  expect picture(app.ask("backspace")) == "hangul: [안]"
  expect picture(app.ask(presses("12"))) == "hangul: [아나]"
  expect picture(app.ask("next")) == "hangul: 아[나]"
}

test "choosing keeps the list that an open letter had, until that mode is left" {
  var app = App(sample())
  expect picture(app.ask(presses("42"))) == "hangul: [ㄱㆍ] 거미, 고래"
  for _ in 0..2 {
    expect picture(app.ask("mode choose")) == "choose: ㄱㆍ[] 거미, 고래"
  }

  expect picture(app.ask("press *")) == "bad_key: ㄱㆍ[] 거미, 고래"

  var choosing = copy app
  expect choosing.ask("down, select").chosen == "고래"

  (leaving, mode) =
    each(("mode hangul", "hangul"), ("mode cursor, mode choose", "choose"), ("close", "closed"))
  expect picture(app.ask(leaving))
    == "{mode}: ㄱㆍ[] 개그, 거미, 고래, 가족, 국가, 권투, 꽃길, 한글"
}

test "Latin letters go round, and 0 and 1 are typed at once" {
  var app = App(sample())
  _ = app.ask("mode latin")
  expect picture(app.ask("press 2")) == "latin: [a] CSI, BTS"
  expect picture(app.ask("press 2")) == "latin: [b] BTS, CSI"
  expect picture(app.ask("press 2")) == "latin: [c] CSI"
  expect picture(app.ask(presses("7777"))) == "latin: c[s] CSI"
  expect picture(app.ask("press 1")) == "latin: cs1[]"
}

test "`type` closes the letter, unless it's refused" {
  var app = App(sample())
  first = app.ask("press 4")
  for line in ["press *", "type a"] { expect app.ask(line) == Reply { ..first, error: "bad_key" } }

  expect app.ask("mode hangul") == first
  expect app.ask("press 4").unfinished == "ㅋ"
  expect picture(app.ask("type ㅗ")) == "hangul: [코] 코난"
  expect app.ask("mode cursor, press 4").mode == "hangul"
  expect app.ask("mode cursor, next").error == "wrong_mode"
}

test "a full field refuses the press that would add a character" {
  var app = App(sample(), "가".repeat(499))
  expect app.ask(presses("4126")).unfinished == "갇"
  expect app.ask("press 6").unfinished == "같"

  refused = app.ask("press 6")
  expect refused.error == "field_full" and refused.unfinished == "같"
  expect app.ask("backspace").unfinished == "가"
}

test "among the later letters, any match from the start comes first, and then shorter titles" {
  var app = App(Catalog.parse("아코\n아까\n코코아\n까치\n아코까\n까아아코\n코아아가"))
  expect picture(app.ask("press 4"))
    == "hangul: [ㄱ] 코아아가, 까치, 코코아, 까아아코, 아코, 아까, 아코까"
}

test "`next` leaves dots open, but `close` doesn't" {
  var app = App(programs(), "오징")
  halfway = app.ask(presses("02"))
  expect picture(halfway) == "hangul: 오징[ㅇㆍ] 오징어 게임"
  expect app.ask("next") == halfway

  var closing = copy app
  expect closing.ask("close").settled == "오징ㅇㆍ"
  expect picture(app.ask("press 1")) == "hangul: 오징[어] 오징어 게임"
}

test "a vowel can be paused after each dot, but not after ㅣ" {
  var app = App(programs())
  expect picture(app.ask("open, press 4, press 2, next, press 2, next, press 3")) == "hangul: [교]"
  expect picture(app.ask("open, press 4, press 1, next, press 2")) == "hangul: [기ㆍ]"
}

// ## Going back to typing

test "a letter goes back to typing, and starts a new syllable" {
  var app = App(sample())
  expect picture(app.ask("open, type ㄱ, mode choose, down, type ㅈ")) == "hangul: ㄱ[ㅈ] 가족"
  expect picture(app.ask("open, type ㄱ, mode cursor, type ㅓ")) == "hangul: ㄱ[ㅓ] 거미"
}

test "a press fills the gap at the cursor" {
  var app = App(sample(), "글")
  _ = app.ask("mode cursor, home")
  for (digit, shown) in [(8, "ㅅ"), (8, "ㅎ"), (1, "히"), (2, "하"), (5, "한")] {
    expect picture(app.ask("press {digit}")) == "hangul: [{shown}]글 한글"
  }
}

test "a press goes back to Latin, by way of both other modes" {
  var app = App(sample())
  expect picture(app.ask("open, mode latin, type c, mode cursor, mode choose, press 7"))
    == "latin: c[p] CSI"
  expect picture(app.ask("open, mode latin, type c, mode choose, mode cursor, press 1"))
    == "latin: c1[]"
}

test "a press doesn't continue the letter whose list was kept" {
  var app = App(sample())
  expect picture(app.ask("open, press 4, mode choose"))
    == "choose: ㄱ[] 개그, 거미, 고래, 가족, 국가, 권투, 꽃길, 한글, 코난"
  expect picture(app.ask("open, press 4, mode choose, press 4")) == "hangul: ㄱ[ㄱ] 개그, 국가"
  expect picture(app.ask("open, press 4, press 2, mode choose, press 1"))
    == "hangul: ㄱㆍ[ㅣ] 꽃길, 개그, 가족, 국가"
}

test "Backspace goes back to typing from `choose`, and removes a whole character" {
  var app = App(sample())
  choosing = "open, type ㅎ, type ㅏ, type ㄴ, type ㄱ, type ㅗ, mode choose"
  expect picture(app.ask(choosing)) == "choose: 한고[]"
  expect picture(app.ask("{choosing}, backspace")) == "hangul: 한[] 한글"
  expect picture(app.ask("open c, mode latin, press 7, mode choose, backspace")) == "latin: c[] CSI"
}

test "Backspace goes back to typing even with nothing to remove" {
  var app = App(sample())
  expect picture(app.ask("open 가, mode cursor, home, mode choose, down, backspace"))
    == "hangul: []가 가족, 국가"
}

test "a space goes back to typing, but in `cursor`, Backspace and `next` don't" {
  var app = App(sample())
  spaced = "open 한글, mode cursor, left, space"
  expect picture(app.ask(spaced)) == "hangul: 한 []글 한글"
  expect picture(app.ask("{spaced}, mode cursor, backspace")) == "cursor: 한[]글 한글"
  expect picture(app.ask("{spaced}, mode cursor, backspace, next")) == "wrong_mode: 한[]글 한글"
}

test "after `select` or `open`, the typing mode is Hangul" {
  var app = App(sample())
  choosing = "open, mode latin, type b, mode choose"
  expect picture(app.ask("{choosing}, select")) == "hangul: BTS[] BTS"
  expect picture(app.ask("{choosing}, {each("select", "open BTS")}, mode cursor, press 4"))
    == "hangul: BTS[ㄱ]"
}

test "a key that's refused doesn't go back to typing, or lose the list or the highlight" {
  start = "가".repeat(499)
  var app = App(Catalog.parse("{start}고\n{start}코"))
  _ = app.ask("open {start}, press 4")
  shown = app.ask(each("mode choose, down", "mode cursor, left"))
  expect shown.mode == "cursor" or shown.highlight == 1

  for line in ["type a", "type 漢", "press *"] {
    expect app.ask(line) == Reply { ..shown, error: "bad_key" }
  }

  for line in ["type ㅗ", "space", "press 4"] {
    expect app.ask(line) == Reply { ..shown, error: "field_full" }
  }
}

// ## Replies

test "the cursor and Backspace go by code point" {
  var app = App(Catalog.parse("영웅시대\n英雄"))
  expect app.ask("open 🇰🇷").cursor == 2

  halved = app.ask("backspace")
  expect halved.settled == "\u{1f1f0}" and halved.cursor == 1
}

// Everything that Unicode or Python takes for the end of a line.
const line_endings = "\n\u{b}\u{c}\r\u{1c}\u{1d}\u{1e}\u{85}\u{2028}\u{2029}"

test "a reply is one line to any app, and reads back unchanged, whatever text it has" {
  pieces = "{line_endings}\\\"u가‧".char_list()
  text = "가{each(pieces)}{each(pieces)}나"
  catalog = Catalog.parse(text) catch _ { Catalog.parse("가나") }
  var app = App(catalog)
  for request in ["open {text}", "press 4", "backspace", "mode choose", "left", "select", "close"] {
    reply = app.ask(request)
    line = reply.line()
    expect line.char_list().find_where(char => line_endings.contains("{char}"))
      == line.char_count() - 1
    expect json.decode<Reply>(line) == reply
  }
}
