fn compared(text: Str) -> Text { Text.from_chars(search_keys(text.char_list())) }

// A numeral counts as its digits or letters, and a symbol as nothing.
expect compared("①Ⅱ㎞") == "1ii"

// A search compares the right keys for every letter that stands alone, and for all of ASCII.
expect compared("ㄳㄵㄶㄺㄻㄼㄽㄾㄿㅀㅄ") == "ㄱㅅㄴㅈㄴㅎㄹㄱㄹㅁㄹㅂㄹㅅㄹㅌㄹㅍㄹㅎㅂㅅ"
expect compared("ㅘㅙㅚㅝㅞㅟㅢ") == "ㅗㅏㅗㅐㅗㅣㅜㅓㅜㅔㅜㅣㅡㅣ"

expect compared(Text.from_chars(List.filled_by(128, code => Char(u8(code)))))
  == "0123456789" + "abcdefghijklmnopqrstuvwxyz".repeat(2)

test "no letter of the keyboard is ignored or taken for another" {
  letters = "ㄱㄲㄴㄷㄸㄹㅁㅂㅃㅅㅆㅇㅈㅉㅊㅋㅌㅍㅎㅏㅐㅑㅒㅓㅔㅕㅖㅗㅛㅜㅠㅡㅣ"
  expect compared(letters) == letters
}

// Unicode says which characters are forms of one letter, so this needs no table of its own.
test "every form of a Hangul letter has that letter's keys" {
  letters = List.filled_by(51, i => "{Char.of(u32(0x3131 + i)) else panic("not a character")}")
  keys = Map.of(letters, letter => (unicode.nfkd(letter), compared(letter)))
  for code in 0..0x1_0000 {
    char = Char.of(u32(code)) else continue
    if unicode.is_letter(char) and keys.get(unicode.nfkd("{char}")) is some(expected) {
      expect compared("{char}") == expected
    }
  }
}

test "every syllable has the same keys when it's taken apart" {
  for code in 0xac00..=0xd7a3 {
    syllable = "{Char.of(u32(code)) else panic("not a character")}"
    expect compared(unicode.nfd(syllable)) == compared(syllable)
  }
}
