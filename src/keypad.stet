// The number pad's layouts: Cheonjiin for Hangul, and a telephone's for Latin.
import ./letters { Letter }

pub type Alphabet = hangul | latin

const dot = 'ㆍ'

// What a run of presses shows. That's one character, or two for ㅝ, ㅞ and a pair of dots.
pub data PadLetter { alphabet: Alphabet, presses: Text, first: Char, second: Char? }
  where alphabet is :hangul or (Letter.of(first) is none and second is none),
    second is none
      or (first == dot and second == dot)
      or (first == 'ㅜ' and second is some('ㅓ' | 'ㅔ'))

// Repeating one of these keys goes through its letters, and then starts over.
const consonant_keys: List<(Char, Text)> = [
  ('4', "ㄱㅋㄲ"),
  ('5', "ㄴㄹ"),
  ('6', "ㄷㅌㄸ"),
  ('7', "ㅂㅍㅃ"),
  ('8', "ㅅㅎㅆ"),
  ('9', "ㅈㅊㅉ"),
  ('0', "ㅇㅁ"),
]

const latin_keys: List<(Char, Text)> = [
  ('2', "abc2"),
  ('3', "def3"),
  ('4', "ghi4"),
  ('5', "jkl5"),
  ('6', "mno6"),
  ('7', "pqrs7"),
  ('8', "tuv8"),
  ('9', "wxyz9"),
]

const vowel_sequences: List<(Text, Text)> = [
  ("1", "ㅣ"),
  ("12", "ㅏ"),
  ("121", "ㅐ"),
  ("122", "ㅑ"),
  ("1221", "ㅒ"),
  ("2", "ㆍ"),
  ("21", "ㅓ"),
  ("211", "ㅔ"),
  ("23", "ㅗ"),
  ("22", "ㆍㆍ"),
  ("221", "ㅕ"),
  ("2211", "ㅖ"),
  ("223", "ㅛ"),
  ("3", "ㅡ"),
  ("32", "ㅜ"),
  ("322", "ㅠ"),
  ("3221", "ㅜㅓ"),
  ("32211", "ㅜㅔ"),
]

pub const layout: List<PadLetter> = repeated(:hangul, consonant_keys)
  + vowel_sequences.map(((presses, shown)) => pad_letter(:hangul, presses, shown.char_list()))
  + repeated(:latin, latin_keys)

fn repeated(alphabet: Alphabet, keys: [(Char, Text)]) -> List<PadLetter> {
  var found = List<PadLetter>()
  for (digit, shown) in keys {
    for i, char in shown.char_list() {
      found.push(pad_letter(alphabet, "{digit}".repeat(i + 1), [char]))
    }
  }

  found
}

fn pad_letter(alphabet: Alphabet, presses: Str, shown: [Char]) -> PadLetter {
  PadLetter { alphabet, presses, first: shown[0], second: shown.get(1) }
}

// Returns none if these presses don't make a letter or dots. In Latin, 0 and 1 don't.
pub fn PadLetter.of(alphabet: Alphabet, presses: Str) -> PadLetter? {
  claim if result is some(letter) { letter.alphabet == alphabet and letter.presses == presses }

  layout.first_where(each => each.alphabet == alphabet and each.presses == presses)
}

// The keys that `type` would send for this letter, or its dots.
pub fn PadLetter.keys(self) -> List<Char> {
  if @second is some(second) { [@first, second] } else { [@first] }
}

pub fn PadLetter.is_dots(self) -> Bool { @first == dot }

// Whether this is ㅝ or ㅞ, which count as two letters.
pub fn PadLetter.is_pair(self) -> Bool { @second is not none and not @is_dots() }

// What one more press makes of this letter, or none if the press doesn't continue it.
pub fn PadLetter.continued(self, digit: Char) -> PadLetter? {
  claim if result is some(letter) { letter.alphabet == @alphabet }

  if PadLetter.of(@alphabet, "{@presses}{digit}") is some(longer) { return longer }
  is_vowel_key = @alphabet is :hangul and digit is '1'..='3'
  if is_vowel_key or not @presses.starts_with("{digit}") { return none }
  PadLetter.of(@alphabet, "{digit}")
}

// The letters that more presses can make of this one, without starting over.
pub fn PadLetter.later(self) -> List<PadLetter> {
  layout.filter(each => each.begins_with(self) and each.presses != @presses and not each.is_dots())
}

pub fn PadLetter.begins_with(self, other: PadLetter) -> Bool {
  @alphabet == other.alphabet and @presses.starts_with(other.presses)
}
