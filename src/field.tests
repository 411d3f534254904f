fn Field.type_all(edit self, keys: Str) {
  for key in keys.chars { @type_key(key) }
}

// The text, with the unfinished syllable in brackets at the cursor.
fn Field.picture(self) -> Text { "{Text.from_chars(@before)}[{@unfinished_text()}]" }

test "a digit, a space or a punctuation mark settles the syllable" {
  var field = Field.new("")
  field.type_all("1ㅂㅏㄱ 2ㅇㅣㄹ!ㅏ")
  expect field.picture() == "1박 2일![ㅏ]"
}

test "only the letters of the keyboard are typed" {
  var field = Field.new("가")
  expect field.type_key(each('a', 'Z', '가', 'ㅘ', 'ㄳ', '\t', '\u{7f}')) fails :bad_key
  expect field.picture() == "가[]"
}

test "Backspace removes letters, and then whole syllables" {
  var field = Field.new("")
  field.type_all("ㅌㅗㅇㄷㅏㄹㄱㅇ")
  for picture in ["통닭[]", "통[]", "[]", "[]"] {
    field.backspace()
    expect field.picture() == picture
  }

  field.type_all("ㄷㅏㄹㄱㅏ")
  for picture in ["달[ㄱ]", "달[]"] {
    field.backspace()
    expect field.picture() == picture
  }
}

test "the last syllable that fits can be finished, but nothing can follow it" {
  start = "a".repeat(499)
  var field = Field.new(start)
  field.type_all("ㄷㅏㄹㄱ")
  expect field.type_key(each('ㅏ', 'ㄱ', ' ')) fails :field_full
  expect field.picture() == "{start}[닭]"

  field.settle()
  expect field.type_key('ㄱ') fails :field_full
}
