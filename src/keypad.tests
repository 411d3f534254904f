// What each press shows, with a bar where one doesn't continue the letter before it.
fn shown(alphabet: Alphabet, presses: Str) -> Text {
  var steps = List<Text>(), open: PadLetter? = none
  for digit in presses.chars {
    continued = open?.continued(digit)
    if open is not none and continued is none { steps.push("|") }
    letter = continued else PadLetter.of(alphabet, "{digit}") else panic("not a letter")
    steps.push(Text.from_chars(letter.keys()))
    open = letter
  }

  steps.join(" ")
}

test shown {
  :hangul, "4444555"     => "ㄱ ㅋ ㄲ ㄱ | ㄴ ㄹ ㄴ"
  :hangul, "66667777"    => "ㄷ ㅌ ㄸ ㄷ | ㅂ ㅍ ㅃ ㅂ"
  :hangul, "88889999000" => "ㅅ ㅎ ㅆ ㅅ | ㅈ ㅊ ㅉ ㅈ | ㅇ ㅁ ㅇ"
  :hangul, "11211221"    => "ㅣ | ㅣ ㅏ ㅐ | ㅣ ㅏ ㅑ ㅒ"
  :hangul, "21122111"    => "ㆍ ㅓ ㅔ | ㆍ ㆍㆍ ㅕ ㅖ | ㅣ"
  :hangul, "23223222"    => "ㆍ ㅗ | ㆍ ㆍㆍ ㅛ | ㆍ ㆍㆍ | ㆍ"
  :hangul, "3322113"     => "ㅡ | ㅡ ㅜ ㅠ ㅜㅓ ㅜㅔ | ㅡ"
  :latin, "2222233333"   => "a b c 2 a | d e f 3 d"
  :latin, "444455556666" => "g h i 4 | j k l 5 | m n o 6"
  :latin, "7777778888"   => "p q r s 7 p | t u v 8"
  :latin, "999999"       => "w x y z 9 w"
}

fn later(alphabet: Alphabet, presses: Str) -> Text {
  letter = PadLetter.of(alphabet, presses) else panic("not a letter")
  letter.later().map(each => Text.from_chars(each.keys())).join(" ")
}

test later {
  :hangul, "4"   => "ㅋ ㄲ"
  :hangul, "444" => ""
  :hangul, "12"  => "ㅐ ㅑ ㅒ"
  :hangul, "2"   => "ㅓ ㅔ ㅗ ㅕ ㅖ ㅛ"
  :hangul, "22"  => "ㅕ ㅖ ㅛ"
  :hangul, "322" => "ㅜㅓ ㅜㅔ"
  :latin, "77"   => "r s 7"
}

expect PadLetter.of(:latin, "0") is none and PadLetter.of(:latin, "1") is none
expect dot == '\u{318d}'

test "every letter's presses lead to it, and it's still to come at each one before the last" {
  for wanted in layout {
    presses = wanted.presses.char_list()
    var open = PadLetter.of(wanted.alphabet, "{presses[0]}") else panic("no first press")
    for digit in presses[1..] {
      expect wanted.is_dots() or open.later().has(wanted)
      open = open.continued(digit) else panic("the letter was closed")
    }

    expect open == wanted
  }
}
