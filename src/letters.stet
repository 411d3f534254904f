// The letters of Hangul, and the ways that they pair up. Consonant, Medial and Final are in
// Unicode's order, which a syllable's code point is worked out from.

// A letter has a key of its own on the two-set keyboard.
pub type Letter = consonant(Consonant) | vowel(Vowel)

pub table Consonant | char: Char {
  g                 | 'ㄱ'
  kk                | 'ㄲ'
  n                 | 'ㄴ'
  d                 | 'ㄷ'
  tt                | 'ㄸ'
  r                 | 'ㄹ'
  m                 | 'ㅁ'
  b                 | 'ㅂ'
  pp                | 'ㅃ'
  s                 | 'ㅅ'
  ss                | 'ㅆ'
  ng                | 'ㅇ'
  j                 | 'ㅈ'
  jj                | 'ㅉ'
  ch                | 'ㅊ'
  k                 | 'ㅋ'
  t                 | 'ㅌ'
  p                 | 'ㅍ'
  h                 | 'ㅎ'
}

pub table Vowel | char: Char {
  a             | 'ㅏ'
  ae            | 'ㅐ'
  ya            | 'ㅑ'
  yae           | 'ㅒ'
  eo            | 'ㅓ'
  e             | 'ㅔ'
  yeo           | 'ㅕ'
  ye            | 'ㅖ'
  o             | 'ㅗ'
  yo            | 'ㅛ'
  u             | 'ㅜ'
  yu            | 'ㅠ'
  eu            | 'ㅡ'
  i             | 'ㅣ'
}

// The vowel of a syllable, which is typed as one letter or two.
pub table Medial | char: Char | first: Vowel | second: Vowel? {
  a              | 'ㅏ'       | :a           | none
  ae             | 'ㅐ'       | :ae          | none
  ya             | 'ㅑ'       | :ya          | none
  yae            | 'ㅒ'       | :yae         | none
  eo             | 'ㅓ'       | :eo          | none
  e              | 'ㅔ'       | :e           | none
  yeo            | 'ㅕ'       | :yeo         | none
  ye             | 'ㅖ'       | :ye          | none
  o              | 'ㅗ'       | :o           | none
  wa             | 'ㅘ'       | :o           | :a
  wae            | 'ㅙ'       | :o           | :ae
  oe             | 'ㅚ'       | :o           | :i
  yo             | 'ㅛ'       | :yo          | none
  u              | 'ㅜ'       | :u           | none
  wo             | 'ㅝ'       | :u           | :eo
  we             | 'ㅞ'       | :u           | :e
  wi             | 'ㅟ'       | :u           | :i
  yu             | 'ㅠ'       | :yu          | none
  eu             | 'ㅡ'       | :eu          | none
  ui             | 'ㅢ'       | :eu          | :i
  i              | 'ㅣ'       | :i           | none
}

// The end of a syllable, which is typed as one letter or two. ㄸ, ㅃ and ㅉ can't end one.
pub table Final | char: Char | first: Consonant | second: Consonant? {
  g             | 'ㄱ'       | :g               | none
  kk            | 'ㄲ'       | :kk              | none
  g_s           | 'ㄳ'       | :g               | :s
  n             | 'ㄴ'       | :n               | none
  n_j           | 'ㄵ'       | :n               | :j
  n_h           | 'ㄶ'       | :n               | :h
  d             | 'ㄷ'       | :d               | none
  r             | 'ㄹ'       | :r               | none
  r_g           | 'ㄺ'       | :r               | :g
  r_m           | 'ㄻ'       | :r               | :m
  r_b           | 'ㄼ'       | :r               | :b
  r_s           | 'ㄽ'       | :r               | :s
  r_t           | 'ㄾ'       | :r               | :t
  r_p           | 'ㄿ'       | :r               | :p
  r_h           | 'ㅀ'       | :r               | :h
  m             | 'ㅁ'       | :m               | none
  b             | 'ㅂ'       | :b               | none
  b_s           | 'ㅄ'       | :b               | :s
  s             | 'ㅅ'       | :s               | none
  ss            | 'ㅆ'       | :ss              | none
  ng            | 'ㅇ'       | :ng              | none
  j             | 'ㅈ'       | :j               | none
  ch            | 'ㅊ'       | :ch              | none
  k             | 'ㅋ'       | :k               | none
  t             | 'ㅌ'       | :t               | none
  p             | 'ㅍ'       | :p               | none
  h             | 'ㅎ'       | :h               | none
}

pub fn Letter.of(char: Char) -> Letter? {
  claim if result is some(letter) { letter.char() == char }

  if Consonant.all.first_where(each => each.char == char) is some(consonant) {
    return :consonant(consonant)
  }

  :vowel(try Vowel.all.first_where(each => each.char == char))
}

pub fn Letter.char(self) -> Char {
  match self {
    :consonant(consonant) => consonant.char
    :vowel(vowel) => vowel.char
  }
}

pub fn Medial.single(vowel: Vowel) -> Medial {
  claim result.first == vowel and result.second is none

  Medial.of(vowel, none) else panic("every vowel is a medial by itself")
}

// Returns none if these letters don't make a medial.
pub fn Medial.of(first: Vowel, second: Vowel?) -> Medial? {
  claim if result is some(medial) { medial.first == first and medial.second == second }

  Medial.all.first_where(each => each.first == first and each.second == second)
}

// Returns none if these letters don't make a final.
pub fn Final.of(first: Consonant, second: Consonant?) -> Final? {
  claim if result is some(final) { final.first == first and final.second == second }

  Final.all.first_where(each => each.first == first and each.second == second)
}

pub fn Medial.letters(self) -> List<Char> {
  if @second is some(second) { [@first.char, second.char] } else { [@first.char] }
}

pub fn Final.letters(self) -> List<Char> {
  if @second is some(second) { [@first.char, second.char] } else { [@first.char] }
}
