// What it means to type a title correctly, in the viewer's terms. None of this runs. It's what the
// claims go by when they say that such a title is among the matches.
part proofs/correct_typing

import ./hangul { Block, spelled }
import ./matching { initial_from, is_match_anywhere, is_match_at }
import ./simplifying { keys_for, simplified }
import ./strokes { Stroke, char_strokes, title_strokes }

pub spec fn is_prefix(part: [Char], whole: [Char]) -> Bool {
  part.size <= whole.size and whole[..part.size] == part
}

// Whether `short` is the title with any of its syllables cut down to their initial consonants, and
// any lone ㅣ or ㅡ left out. So ㅁ한ㄷ전특집 is 무한도전ㅡ특집.
pub spec fn is_shorthand(short: [Char], title: [Char]) -> Bool {
  decreases title.size

  char = title.first() else return short.is_empty()
  if char is 'ㅣ' | 'ㅡ' and is_shorthand(short, title[1..]) { return true }
  typed = short.first() else return false
  (typed == char or initial_of(char) == typed) and is_shorthand(short[1..], title[1..])
}

spec fn initial_of(char: Char) -> Char? {
  match try Block.of(char) {
    :open(initial, _) | :closed(initial, _, _) => initial.char
    :consonant(_) | :vowel(_) => none
  }
}

// Whether the text's keys begin some shorthand of the title, from one of its characters on. Only
// the order of the keys counts, and not the syllables that they've been put in.
pub spec fn is_typed_from(text: [Char], title: [Char]) -> Bool {
  any start in 0..=title.size {
    any short: List<Char> {
      is_shorthand(short, title[start..])
        and is_prefix(simplified(spelled(text)), simplified(spelled(short)))
    }
  }
}

// So that includes the keys of the title so far, exactly as they're pressed, and no keys at all.
pub proof fn spelling_is_correct(text: [Char], title: List<Char>) {
  claim if is_prefix(spelled(text), spelled(title)) { is_typed_from(text, title) }

  simplifying_keeps_prefix(spelled(text), spelled(title))
  prove is_shorthand(title, title[0..])
}
