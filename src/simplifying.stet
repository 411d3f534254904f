// Turns text into the keys that a search compares. What was typed and each title both go through
// this, so it decides which differences between them don't count.
import text_search
import unicode
import ./hangul { spelled }
import ./letters { Consonant, Final, Letter, Medial }

// The keys that a search compares, with no spaces, punctuation, accents or capitals.
pub fn search_keys(text: [Char]) -> List<Char> {
  claim result == simplified(spelled(text))

  var keys = List<Char>()
  for at, char in text {
    invariant keys == simplified(spelled(text[..at]))

    keys.append(char_keys(char))
  }

  keys
}

pub spec fn simplified(keys: [Char]) -> [Char] { keys.flat_map(key => simplify(key)) }

pub spec fn keys_for(char: Char) -> [Char] { simplified(hangul.spelling(char)) }

pub fn char_keys(char: Char) -> List<Char> {
  claim result == keys_for(char)

  hangul.spelling(char).flat_map(key => simplify(key))
}

// Whatever can't be typed, such as an emoji or a Chinese character, counts for nothing.
fn simplify(key: Char) -> List<Char> {
  if Letter.of(key) is not none { return [key] }
  if unicode.is_punctuation_or_symbol(key) { return [] }  // or ™ would become "tm"
  plain = unicode.nfkd("{key}")
  if conjoining_keys.get(plain) is some(keys) { return keys }
  text_search.fold(plain).char_list().filter(char => char is 'a'..='z' | '0'..='9')
}

// The keys for each of Unicode's conjoining letters, which NFKD turns every other form of a Hangul
// letter into. A consonant has one as an initial and another as a final.
const conjoining_keys: Map<Text, List<Char>> = Map.of_pairs(
  Consonant.all.map(each => (unicode.nfkd("{each.char}"), List.filled(1, each.char)))
    + Medial.all.map(each => (unicode.nfkd("{each.char}"), each.letters()))
    + Final.all.map(each => (unicode.nfkd("{each.char}"), each.letters()))
    + Final.all.map(each => (conjoining_final(each), each.letters()))
)

fn conjoining_final(final: Final) -> Text {
  "{Char.of(u32(0x11a8 + Int(final))) else panic("every final is a character")}"
}
