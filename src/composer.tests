// Returns the settled text, a bar, and the unfinished block.
fn compose(keys: Str) -> Text {
  var text = "", unfinished: Block? = none
  for key in keys.chars {
    composed = add_letter(unfinished, Letter.of(key) else panic("not a letter"))
    if composed.settled is some(block) { text.push_char(block.char()) }
    unfinished = composed.unfinished
  }

  "{text}|{(unfinished else panic("no keys")).char()}"
}

// Returns what's shown after each Backspace.
fn erase(char: Char) -> Text {
  var shown = "", block = Block.of(char) else panic("not a block")
  while remove_letter(block) is some(shorter) {
    shown.push_char(shorter.char())
    block = shorter
  }

  shown
}

expect compose("ㅎㅏㄴㄱㅡㄹ") == "한|글"
expect compose("ㄱㅗㅐㄴㅊㅏㄴㅎㅇㅏ") == "괜찮|아"

// A final moves on before a vowel, and a pair of them splits.
expect compose("ㅁㅜㅎ") == "|뭏"
expect compose("ㅁㅜㅎㅏ") == "무|하"
expect compose("ㄷㅏㄹㄱㅏ") == "달|가"
expect compose("ㅇㅏㅆㅏ") == "아|싸"

// A double consonant has its own key, and some can't be finals.
expect compose("ㅎㅏㄱㄱㅛ") == "학|교"
expect compose("ㄱㄱㅏ") == "ㄱ|가"
expect compose("ㅇㅏㅃ") == "아|ㅃ"

// Letters that don't make a syllable stay as they are.
expect compose("ㄱㅅ") == "ㄱ|ㅅ"
expect compose("ㅠㅠ") == "ㅠ|ㅠ"
expect compose("ㅏㄱ") == "ㅏ|ㄱ"
expect compose("ㅗㅏ") == "|ㅘ"
expect compose("ㄱㅗㅏㅣ") == "과|ㅣ"
expect compose("ㄷㅏㄹㄱㅅ") == "닭|ㅅ"

expect erase('뷁') == "뷀붸부ㅂ"
expect erase('깎') == "까ㄲ"
expect erase('ㅢ') == "ㅡ"

test "every syllable is made by its spelling, whatever initial and vowel follow it" {
  for code in 0xac00..=0xd7a3 {
    char = Char.of(u32(code)) else panic("not a character")
    keys = Text.from_chars(hangul.spelling(char))
    expect compose(keys) == "|{char}"
    for initial in Consonant.all {
      expect compose("{keys}{initial.char}ㅣ") == "{char}|{Block.open(initial, :i).char()}"
    }
  }
}
