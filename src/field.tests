fn Field.type_all(edit self, keys: Str) {
  for key in keys.chars { @type_key(key) }
}

// The text, with the unfinished syllable in brackets at the cursor.
fn Field.picture(self) -> Text {
  "{Text.from_chars(@before)}[{@unfinished_text()}]{Text.from_chars(@after)}"
}

test "a digit, a space or a punctuation mark settles the syllable" {
  var field = Field.new("")
  field.type_all("1ㅂㅏㄱ 2ㅇㅣㄹ!ㅏ")
  expect field.picture() == "1박 2일![ㅏ]"
}

test "only the letters of the keyboard are typed" {
  var field = Field.new("가")
  expect field.type_key(each('a', 'Z', '가', 'ㅘ', 'ㄳ', '\t', '\u{7f}')) fails :bad_key
  expect field.picture() == "가[]"
}

test "each mode takes the keys that README.md lists, and no others" {
  punctuation = " !\"#$%&'()*+,-./:;<=>?@[\\]^_`\{|}~"
  mode = each(Mode.all)
  listed = match mode {
    :hangul =>
      "ㄱㄲㄴㄷㄸㄹㅁㅂㅃㅅㅆㅇㅈㅉㅊㅋㅌㅍㅎㅏㅐㅑㅒㅓㅔㅕㅖㅗㅛㅜㅠㅡㅣ0123456789{punctuation}"
    :latin => "abcdefghijklmnopqrstuvwxyzABCDEFGHIJKLMNOPQRSTUVWXYZ0123456789{punctuation}"
    :cursor | :choose => ""
  }

  var taken = List<Char>()
  for code in 0..0x11_0000 {
    if Char.of(u32(code)) is some(key) and mode.has_key(key) { taken.push(key) }
  }

  expect taken == listed.char_list().sorted()
}

test "Backspace removes letters, and then whole syllables" {
  var field = Field.new("")
  field.type_all("ㅌㅗㅇㄷㅏㄹㄱㅇ")
  for picture in ["통닭[]", "통[]", "[]", "[]"] {
    field.backspace()
    expect field.picture() == picture
  }

  field.type_all("ㄷㅏㄹㄱㅏ")
  for picture in ["달[ㄱ]", "달[]"] {
    field.backspace()
    expect field.picture() == picture
  }
}

test "the last syllable that fits can be finished, but nothing can follow it" {
  start = "a".repeat(499)
  var field = Field.new(start)
  field.type_all("ㄷㅏㄹㄱ")
  expect field.type_key(each('ㅏ', 'ㄱ', ' ')) fails :field_full
  expect field.picture() == "{start}[닭]"

  field.settle()
  expect field.type_key('ㄱ') fails :field_full
}

test "leaving Hangul settles the syllable once, however often the mode changes" {
  var field = Field.new("")
  field.type_all("ㅎㅏㄴ")
  field.set_mode(:hangul)
  expect field.picture() == "[한]"

  field.set_mode(each(Mode.all.filter(mode => mode != :hangul)))
  field.set_mode(each(Mode.all))
  field.set_mode(:hangul)
  field.type_all("ㅏ")
  expect field.picture() == "한[ㅏ]"
}

test "Latin letters are typed only in their mode" {
  var field = Field.new("")
  field.set_mode(:latin)
  field.type_all("SNL 9")
  expect field.type_key('ㄱ') fails :bad_key
  expect field.move_cursor(:left) fails :wrong_mode

  field.set_mode(:cursor)
  expect field.type_key('a') fails :bad_key
  expect field.picture() == "SNL 9[]"
}

test "the cursor stops at each end, and text is edited where it is" {
  var field = Field.new("무도")
  field.set_mode(:cursor)
  moves: List<(Move, Text)> = [
    (:right, "무도[]"),
    (:home, "[]무도"),
    (:left, "[]무도"),
    (:right, "무[]도"),
    (:end, "무도[]"),
    (:left, "무[]도"),
  ]
  for (move, picture) in moves {
    field.move_cursor(move)
    expect field.picture() == picture
  }

  field.backspace()
  field.set_mode(:hangul)
  field.type_all("ㅁㅜㅎㅏㄴ")
  expect field.picture() == "무[한]도"
}

test "the text after the cursor counts toward a full field" {
  var field = Field.new("a".repeat(500))
  field.set_mode(:cursor)
  field.move_cursor(:home)
  field.set_mode(:latin)
  expect field.type_key('b') fails :field_full
}
