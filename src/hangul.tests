import unicode

fn spell(char: Char) -> Text { Text.from_chars(spelling(char)) }

expect spell('한') == "ㅎㅏㄴ"
expect spell('까') == "ㄲㅏ"
expect spell('뷁') == "ㅂㅜㅔㄹㄱ"
expect spell('ㅢ') == "ㅡㅣ"
expect spell('ㅋ') == "ㅋ"
expect spell('A') == "A"

// These two are just outside the syllables.
expect spell('\u{abff}') == "\u{abff}"
expect spell('\u{d7a4}') == "\u{d7a4}"

test "every syllable has the initial and the medial that Unicode gives it" {
  for code in 0xac00..=0xd7a3 {
    char = Char.of(u32(code)) else panic("not a character")
    block = Block.of(char) else panic("not a block")
    expect block.char() == char

    (:open(initial, medial) | :closed(initial, medial, _)) = block else panic("not a syllable")
    expect unicode.nfd("{char}").starts_with(unicode.nfkd("{initial.char}{medial.char}"))
  }
}

test "the finals and the medials are in Unicode's order, and have the usual letters" {
  closed = Final.all.map(final => Block.closed(:ng, :a, final).char())
  expect Text.from_chars(closed) == "악앆앇안앉않앋알앍앎앏앐앑앒앓암압앖앗았앙앚앛앜앝앞앟"
  expect Final.all.map(final => Text.from_chars(final.letters())).join(" ")
    == "ㄱ ㄲ ㄱㅅ ㄴ ㄴㅈ ㄴㅎ ㄷ ㄹ ㄹㄱ ㄹㅁ ㄹㅂ ㄹㅅ ㄹㅌ ㄹㅍ ㄹㅎ ㅁ ㅂ ㅂㅅ ㅅ ㅆ ㅇ ㅈ ㅊ ㅋ ㅌ ㅍ ㅎ"
  expect Medial.all.map(medial => Text.from_chars(medial.letters())).join(" ")
    == "ㅏ ㅐ ㅑ ㅒ ㅓ ㅔ ㅕ ㅖ ㅗ ㅗㅏ ㅗㅐ ㅗㅣ ㅛ ㅜ ㅜㅓ ㅜㅔ ㅜㅣ ㅠ ㅡ ㅡㅣ ㅣ"
}
