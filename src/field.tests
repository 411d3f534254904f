fn Field.type_all(edit self, keys: Str) {
  for key in keys.chars { @type_key(key) }
}

// The text, with the unfinished syllable in brackets at the cursor.
fn Field.picture(self) -> Text {
  "{Text.from_chars(@settled())}[{@unfinished_text()}]{Text.from_chars(@after)}"
}

test "a digit, a space or a punctuation mark settles the syllable" {
  var field = Field.new("")
  field.type_all("1ㅂㅏㄱ 2ㅇㅣㄹ!ㅏ")
  expect field.picture() == "1박 2일![ㅏ]"
}

test "only the letters of the keyboard are typed" {
  var field = Field.new("가")
  expect field.type_key(each('a', 'Z', '가', 'ㅘ', 'ㄳ', '\t', '\u{7f}')) fails :bad_key
  expect field.picture() == "가[]"
}

test "each alphabet has the keys that README.md lists, and no others" {
  punctuation = " !\"#$%&'()*+,-./:;<=>?@[\\]^_`\{|}~"
  alphabet = each(Alphabet.all)
  listed = match alphabet {
    :hangul =>
      "ㄱㄲㄴㄷㄸㄹㅁㅂㅃㅅㅆㅇㅈㅉㅊㅋㅌㅍㅎㅏㅐㅑㅒㅓㅔㅕㅖㅗㅛㅜㅠㅡㅣ0123456789{punctuation}"
    :latin => "abcdefghijklmnopqrstuvwxyzABCDEFGHIJKLMNOPQRSTUVWXYZ0123456789{punctuation}"
  }

  var taken = List<Char>()
  for code in 0..0x11_0000 {
    if Char.of(u32(code)) is some(key) and has_key(alphabet, key) { taken.push(key) }
  }

  expect taken == listed.char_list().sorted()
}

test "Backspace removes letters, and then whole syllables" {
  var field = Field.new("")
  field.type_all("ㅌㅗㅇㄷㅏㄹㄱㅇ")
  for picture in ["통닭[]", "통[]", "[]", "[]"] {
    field.backspace()
    expect field.picture() == picture
  }

  field.type_all("ㄷㅏㄹㄱㅏ")
  for picture in ["달[ㄱ]", "달[]"] {
    field.backspace()
    expect field.picture() == picture
  }
}

test "the last syllable that fits can be finished, but nothing can follow it" {
  start = "a".repeat(499)
  var field = Field.new(start)
  field.type_all("ㄷㅏㄹㄱ")
  expect field.type_key(each('ㅏ', 'ㄱ', ' ')) fails :field_full
  expect field.picture() == "{start}[닭]"

  field.settle()
  expect field.type_key('ㄱ') fails :field_full
}

test "leaving Hangul settles the syllable once, however often the mode changes" {
  var field = Field.new("")
  field.type_all("ㅎㅏㄴ")
  field.set_mode(:hangul)
  expect field.picture() == "[한]"

  field.set_mode(each(Mode.all.filter(mode => mode != :hangul)))
  field.set_mode(each(Mode.all))
  field.set_mode(:hangul)
  field.type_all("ㅏ")
  expect field.picture() == "한[ㅏ]"
}

test "the typing mode is the last of Hangul and Latin, whatever modes follow it" {
  var field = Field.new("")
  expect field.typing_mode() == :hangul

  field.set_mode(each(Mode.all))
  last = each(Mode.hangul, Mode.latin)
  field.set_mode(last)
  for _ in 0..3 {
    field.set_mode(each(Mode.cursor, Mode.choose))
    expect field.typing_mode() == last
  }
}

test "Latin letters are typed only in their mode" {
  var field = Field.new("")
  field.set_mode(:latin)
  field.type_all("SNL 9")
  expect field.type_key('ㄱ') fails :bad_key
  expect field.move_cursor(:left) fails :wrong_mode

  field.set_mode(:cursor)
  expect field.type_key('ㄱ') fails :bad_key
  expect field.picture() == "SNL 9[]"

  field.type_key('a')
  expect field.mode == :latin and field.picture() == "SNL 9a[]"
}

test "the cursor stops at each end, and text is edited where it is" {
  var field = Field.new("무도")
  field.set_mode(:cursor)
  moves: List<(Move, Text)> = [
    (:right, "무도[]"),
    (:home, "[]무도"),
    (:left, "[]무도"),
    (:right, "무[]도"),
    (:end, "무도[]"),
    (:left, "무[]도"),
  ]
  for (move, picture) in moves {
    field.move_cursor(move)
    expect field.picture() == picture
  }

  field.backspace()
  field.set_mode(:hangul)
  field.type_all("ㅁㅜㅎㅏㄴ")
  expect field.picture() == "무[한]도"
}

test "the text after the cursor counts toward a full field" {
  var field = Field.new("a".repeat(500))
  field.set_mode(:cursor)
  field.move_cursor(:home)
  field.set_mode(:latin)
  expect field.type_key('b') fails :field_full
}

// ## The number pad

// A digit is a press, a comma is `next`, and < is Backspace.
fn Field.press_all(edit self, keys: Str) {
  for key in keys.chars {
    match key {
      ',' => @close_letter_unless_dots()
      '<' => @backspace()
      else => @press(key)
    }
  }
}

fn pressed(mode: Mode, keys: Str) -> Text {
  var field = Field.new("")
  field.set_mode(mode)
  field.press_all(keys)
  field.picture()
}

test pressed {
  :hangul, ","         => "[]"
  :hangul, "4324,412"  => "국[가]"
  :hangul, "4324412"   => "[구카]"
  :hangul, "01258"     => "[안ㅅ]"
  :hangul, "012588"    => "[않]"
  :hangul, "0125888"   => "[안ㅆ]"
  :hangul, "0125888<"  => "[안]"
  :hangul, "012512"    => "[아나]"
  :hangul, "012512,"   => "아[나]"
  :hangul, "012512<"   => "[안]"
  :hangul, "012512,<"  => "아[ㄴ]"
  :hangul, "2312"      => "[ㅘ]"
  :hangul, "423121"    => "[괘]"
  :hangul, "4321"      => "[귀]"
  :hangul, "432211"    => "[궤]"
  :hangul, "43221<"    => "[구]"
  :hangul, "432211<2"  => "[구ㆍ]"
  :hangul, "41253221"  => "[가눠]"
  :hangul, "41253221<" => "가[누]"
  :hangul, "422"       => "[ㄱㆍㆍ]"
  :hangul, "422<"      => "[ㄱ]"
  :hangul, "4222"      => "ㄱㆍㆍ[ㆍ]"
  :hangul, "422,<"     => "[ㄱ]"
  :hangul, "4225<<"    => "ㄱㆍ[]"
  :hangul, "425<"      => "ㄱㆍ[]"
  :latin, "2227777"    => "c[s]"
  :latin, "22277771"   => "cs1[]"
  :latin, "22,20"      => "ba0[]"
  :latin, "2333<"      => "a[]"
}

test "a press that would show too much is refused, and the letter stays open" {
  start = "가".repeat(499)
  var field = Field.new(start)
  field.press_all("41266")
  expect field.press(each('6', '1', '2', '4')) fails :field_full
  expect field.type_key(each('ㅏ', ' ')) fails :field_full
  expect field.picture() == "{start}[같]"

  field.backspace()
  expect field.picture() == "{start}[가]"
}

test "each dot counts toward a full field" {
  start = "가".repeat(498)
  var field = Field.new(start)
  field.press_all("42")
  expect field.press('2') fails :field_full
  field.press_all("1")
  expect field.picture() == "{start}[거]"
}

test "the pad can't finish a 500th 거, though `type` can" {
  start = "가".repeat(499)
  var field = Field.new(start)
  field.press('4')
  expect field.press('2') fails :field_full
  field.type_key('ㅓ')
  expect field.picture() == "{start}[거]"
}

test "the pad can't finish a 500th 않 either" {
  start = "가".repeat(499)
  var field = Field.new(start)
  field.press_all("0125")
  expect field.press('8') fails :field_full
  field.type_key('ㅎ')
  expect field.picture() == "{start}[않]"
}

test "a digit that's typed at once doesn't close the letter if it doesn't fit" {
  var field = Field.new("a".repeat(499))
  field.set_mode(:latin)
  field.press('2')
  expect field.press(each('0', '1')) fails :field_full
  field.press('2')
  expect field.unfinished_text() == "b"
}
