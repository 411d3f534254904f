// Puts letters together into blocks, as a two-set Korean keyboard does.
import ./hangul { Block }
import ./letters { Consonant, Final, Letter, Medial, Vowel }

// What a letter makes of the unfinished block. One that doesn't fit in it settles a block, and
// starts another.
pub data Composed { settled: Block? = none, unfinished: Block }

pub spec fn letters_of(block: Block?) -> [Char] {
  if block is some(present) { present.letters() } else { [] }
}

pub fn add_letter(unfinished: Block?, letter: Letter) -> Composed {
  // However the letters regroup, none is lost, doubled or put out of order.
  claim letters_of(result.settled) + result.unfinished.letters()
    == letters_of(unfinished) + [letter.char()]

  // A vowel takes the last consonant of a final into the next syllable, and only that one.
  claim if unfinished is some(:closed(_, _, final)) and letter is :vowel(vowel) {
    result.settled is not none
      and result.unfinished.letters() == [(final.second else final.first).char, vowel.char]
  }

  block = unfinished else return Composed { unfinished: start_block(letter) }
  if block is :closed(initial, medial, final) and letter is :vowel(vowel) {
    return move_final(initial, medial, final, vowel)
  }

  if grow(block, letter) is some(grown) { return Composed { unfinished: grown } }
  Composed { settled: block, unfinished: start_block(letter) }
}

fn start_block(letter: Letter) -> Block {
  match letter {
    :consonant(consonant) => :consonant(consonant)
    :vowel(vowel) => :vowel(Medial.single(vowel))
  }
}

// Returns none if the letter doesn't fit. Two consonants only pair up after a vowel, so that the
// initials ㄱ and ㅅ stay apart.
fn grow(block: Block, letter: Letter) -> Block? {
  match (block, letter) {
    (:consonant(initial), :vowel(vowel)) => :open(initial, Medial.single(vowel))
    (:vowel(medial), :vowel(vowel)) => :vowel(try grow_medial(medial, vowel))
    (:open(initial, medial), :vowel(vowel)) => :open(initial, try grow_medial(medial, vowel))
    (:open(initial, medial), :consonant(next)) => :closed(initial, medial, try Final.of(next, none))
    (:closed(initial, medial, final), :consonant(next)) if final.second is none =>
      :closed(initial, medial, try Final.of(final.first, next))
    else => none
  }
}

fn grow_medial(medial: Medial, vowel: Vowel) -> Medial? {
  if medial.second is none { Medial.of(medial.first, vowel) } else { none }
}

fn move_final(initial: Consonant, medial: Medial, final: Final, vowel: Vowel) -> Composed {
  Composed {
    settled: shorten_final(initial, medial, final),
    unfinished: :open(final.second else final.first, Medial.single(vowel)),
  }
}

// Returns the block without its last letter, or none if that was its only one.
pub fn remove_letter(block: Block) -> Block? {
  claim letters_of(result) == block.letters()[..block.letters().size - 1]

  match block {
    :consonant(_) => none
    :vowel(medial) => :vowel(try shorten_medial(medial))
    :open(initial, medial) => {
      :open(initial, shorten_medial(medial) else return :consonant(initial))
    }
    :closed(initial, medial, final) => shorten_final(initial, medial, final)
  }
}

fn shorten_medial(medial: Medial) -> Medial? {
  if medial.second is none { none } else { Medial.single(medial.first) }
}

fn shorten_final(initial: Consonant, medial: Medial, final: Final) -> Block {
  if final.second is none { return :open(initial, medial) }
  shorter = Final.of(final.first, none) else panic("a pair starts with a final")
  :closed(initial, medial, shorter)
}

// When a letter joins the unfinished block, Backspace brings back exactly the block before it.
pub proof fn removing_undoes_adding(unfinished: Block?, letter: Letter) {
  spec composed = add_letter(unfinished, letter)
  claim if composed.settled is none { remove_letter(composed.unfinished) == unfinished }
}

// Every syllable can be typed: its last letter joins the block of the letters before it.
pub proof fn adding_undoes_removing(block: Block, letter: Letter) {
  require block.letters().last() == letter.char()

  spec composed = add_letter(remove_letter(block), letter)
  claim composed.settled is none and composed.unfinished == block
}
