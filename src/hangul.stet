// Blocks of Hangul: the character that shows each one, and the letters that spell it.
import ./letters { Consonant, Final, Medial }

// The letters that show as one character. A block may still be growing, as ㅎ is in 한.
pub type Block =
  | consonant(Consonant)
  | vowel(Medial)
  | open(Consonant, Medial)
  | closed(Consonant, Medial, Final)

// Unicode lists the syllables by initial, then by medial, and then by ending. The first ending is
// the one with no final.
const first_syllable = 0xac00
const medial_count = 21
const ending_count = 28
const syllable_count = 19 * medial_count * ending_count

pub fn Block.char(self) -> Char {
  match self {
    :consonant(consonant) => consonant.char
    :vowel(medial) => medial.char
    :open(initial, medial) => syllable_char(initial, medial, 0)
    :closed(initial, medial, final) => syllable_char(initial, medial, Int(final) + 1)
  }
}

fn syllable_char(initial: Consonant, medial: Medial, ending: Int) -> Char {
  offset = (Int(initial) * medial_count + Int(medial)) * ending_count + ending
  Char.of(u32(first_syllable + offset)) else panic("every syllable is a character")
}

// Returns the block that a character shows, or none if it isn't one that can be typed in Hangul.
pub fn Block.of(char: Char) -> Block? {
  offset = Int(char) - first_syllable
  if 0 <= offset < syllable_count {
    initial = Consonant.all[offset / ending_count / medial_count]
    medial = Medial.all[offset / ending_count % medial_count]
    ending = offset % ending_count
    if ending == 0 { return :open(initial, medial) }
    return :closed(initial, medial, Final.all[ending - 1])
  }

  if Consonant.all.first_where(each => each.char == char) is some(consonant) {
    return :consonant(consonant)
  }

  :vowel(try Medial.all.first_where(each => each.char == char))
}

// The letters that are typed to make this block, in order.
pub fn Block.letters(self) -> List<Char> {
  match self {
    :consonant(consonant) => [consonant.char]
    :vowel(medial) => medial.letters()
    :open(initial, medial) => [initial.char] + medial.letters()
    :closed(initial, medial, final) => [initial.char] + medial.letters() + final.letters()
  }
}

// The keys that are typed to make a character. One that isn't Hangul is its own key.
pub fn spelling(char: Char) -> List<Char> {
  if Block.of(char) is some(block) { block.letters() } else { [char] }
}

pub spec fn spelled(text: [Char]) -> [Char] { text.flat_map(char => spelling(char)) }

// The character on the screen stands for exactly the letters of its block.
pub proof fn char_shows_block(block: Block) {
  claim Block.of(block.char()) == block
  claim spelling(block.char()) == block.letters()
}
