import ./simplifying { search_keys }
import ./strokes { strokes_of }

fn finds(typed: Str, title: Str) -> Bool {
  matches_anywhere(strokes_of(title.char_list()), search_keys(typed.char_list()))
}

test "a title is found by partial syllables, by initials, or by both" {
  expect finds(each("", "ㅁ", "무", "뭏", "무하", "무한ㄷ", "무한돚", "무한도전"), "무한도전")
  expect finds(each("ㅁㅎ", "ㅁㅎㄷㅈ", "ㅁ한ㄷ전", "뭏ㄷㅈ", "도저", "ㄷㅈ"), "무한도전")
}

test "other letters don't find it" {
  expect not finds(each("모", "묵", "무항", "ㅁㄷ", "ㅎㅁ", "무한도전2", "무하도"), "무한도전")
}

test "a match starts where a character does" {
  expect not finds(each("ㄴ", "ㅜ", "ㄴ도"), "무한도전")
}

// A pair of letters may be half typed, or may belong to two syllables.
expect finds("고", "괜찮아") and finds("괜찬", "괜찮아")
expect finds("닭", "달그림자") and finds("달ㄱ", "닭강정")

// A double consonant is a letter of its own.
expect finds("ㄲ", "꽃보다 남자") and not finds("ㄱ", "꽃보다 남자")

// A title may have letters that aren't in a syllable.
expect finds("왘ㅋ", "와ㅋㅋ") and finds("ㄱㅅㅎ", "ㄳ해요")

// A lone vowel may be taken for the vowel of the syllable before it.
expect finds("ㄴㅠㄱ", "뉴ㅠ가") and finds("뉴ㅠㄱ", "뉴ㅠ가") and not finds("ㄴㄱ", "뉴ㅠ가")
expect finds("ㅇㅠㄱㅅ", "새 육ㅠ가수") and not finds("ㅇㅠㅅ", "새 육ㅠ가수")

// Each 난 here can be read in two ways, so trying them one at a time would never finish.
test "the longest title is searched in time, though every syllable is ambiguous" {
  title = "난ㅏ".repeat(250)
  expect finds("나".repeat(499), title)
  expect not finds("나".repeat(499) + "ㅋ", title)
}

test "the longest title is searched in time, though any of its bars may be left out" {
  title = "ㅣㅡ".repeat(249) + "ㅣ가"
  expect finds("ㅣ".repeat(125) + "ㄱ", title) and finds("ㅣ".repeat(250) + "ㄱ", title)
  expect not finds("ㅣ".repeat(125) + "ㅋ", title) and not finds("ㅣ".repeat(251), title)
}

// These are ㅣ and ㅡ as conjoining letters and at half width, and then ㅢ in all three forms.
test "any form of ㅣ or ㅡ may be left out, and no other letter" {
  expect finds("가나", "가{each("\u{1175}", "\u{1173}", "\u{ffdc}", "\u{ffda}")}나")
  expect not finds(each("가나", "가ㅣ나"), "가{each("ㅢ", "\u{1174}", "\u{ffdb}")}나")
  for letter in "ㄱㄲㄴㄷㄸㄹㅁㅂㅃㅅㅆㅇㅈㅉㅊㅋㅌㅍㅎㅏㅐㅑㅒㅓㅔㅕㅖㅗㅛㅜㅠ".chars {
    expect not finds("ab", "a{letter}b")
  }
}

// These are ㅋㅋ as NFKC leaves it, and at half width.
expect finds("ㅋㅋ", "\u{110f}\u{110f} 쇼") and finds("ㅋㅋ", "\u{ffbb}\u{ffbb} 쇼")

// Spaces, punctuation, accents and capitals make no difference.
expect finds("나혼자", "나 혼자 산다") and finds("무 한", "무한도전")
expect finds("1ㅂ2ㅇ", "1박 2일") and finds("놀면뭐하니", "놀면 뭐하니?")
expect finds("snl코", "SNL 코리아") and finds("POKEM", "Pokémon")
expect finds("시즌ii", "시즌Ⅱ") and finds("lego무비", "LEGO™ 무비") and finds("서유", "新 서유기")

// Unicode doesn't split these letters into a plain one and an accent.
expect finds("bjorn", "Bjørn") and finds("lodz", "Łódź") and finds("dao", "Đảo")
expect finds("kirmizi", "Kırmızı") and finds("aeon", "Æon Flux") and finds("strasse", "Straße")

// ## A plain version

// Each syllable is written out by hand, and every way of shortening the title is tried.
pub table Piece | char: Char | keys: Str {
  ga            | '가'       | "ㄱㅏ"
  gag           | '각'       | "ㄱㅏㄱ"
  gags          | '갃'       | "ㄱㅏㄱㅅ"
  go            | '고'       | "ㄱㅗ"
  gwa           | '과'       | "ㄱㅗㅏ"
  sa            | '사'       | "ㅅㅏ"
  g             | 'ㄱ'       | "ㄱ"
  s             | 'ㅅ'       | "ㅅ"
  a             | 'ㅏ'       | "ㅏ"
  wa            | 'ㅘ'       | "ㅗㅏ"
  latin         | 'A'        | "a"
  space         | ' '        | ""
  gin           | '긴'       | "ㄱㅣㄴ"
  geu           | '그'       | "ㄱㅡ"
  bar           | 'ㅣ'       | "ㅣ"
  dash          | 'ㅡ'       | "ㅡ"
  ui            | 'ㅢ'       | "ㅡㅣ"
}

// All of the pieces together would make too many texts.
pub const common_pieces: List<Piece> = [
  :ga,
  :gag,
  :gags,
  :go,
  :gwa,
  :sa,
  :g,
  :s,
  :a,
  :wa,
  :latin,
  :space,
]

pub const bar_pieces: List<Piece> = [:ga, :gin, :geu, :g, :bar, :dash, :ui]

pub fn plain_matches(typed: Str, title: [Piece]) -> Bool {
  piece = title.first() else return typed.is_empty()
  if piece.keys.starts_with(typed) { return true }
  if piece is :bar | :dash and plain_matches(typed, title[1..]) { return true }
  [piece.keys, piece.keys.first_bytes(3)].any(form => {
    typed.strip_prefix(form) is some(rest) and plain_matches(rest, title[1..])
  })
}

// Returns every list of these pieces, up to a size.
pub fn all_texts(pieces: [Piece], max_size: Size) -> List<List<Piece>> {
  var texts: List<List<Piece>> = [[]]
  for _ in 0..max_size {
    longer = texts.flat_map(text => pieces.map(piece => text + [piece]))
    texts = [[]] + longer
  }

  texts
}

fn expect_agreement(typed_texts: [List<Piece>], titles: [List<Piece>]) {
  strokes = titles.map(title => strokes_of(title.map(piece => piece.char)))
  for typed in typed_texts {
    keys = search_keys(typed.map(piece => piece.char))
    plain_keys = typed.map(piece => piece.keys).join("")
    for i, title in titles {
      from_start = plain_matches(plain_keys, title)
      var anywhere = from_start
      for start in 1..title.size {
        anywhere = anywhere or plain_matches(plain_keys, title[start..])
      }

      expect matches_at(strokes[i], 0, keys) == from_start
      expect matches_anywhere(strokes[i], keys) == anywhere
    }
  }
}

test "matching agrees with the plain version on all short texts" {
  set_time_limit(120s)
  texts = all_texts(common_pieces, 3)
  expect_agreement(texts, texts)
}

test "matching agrees with the plain version on longer titles with lone vowels" {
  set_time_limit(120s)
  expect_agreement(all_texts([:g, :a], 7), all_texts([:ga, :gag, :g, :a], 5))
}

test "matching agrees with the plain version on titles with bars and dashes" {
  set_time_limit(120s)
  expect_agreement(all_texts([:g, :gin, :a, :bar, :dash], 4), all_texts(bar_pieces, 4))
  expect_agreement(all_texts([:g, :bar, :dash], 5), all_texts([:gin, :bar, :dash], 6))
}
