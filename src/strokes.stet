// Spells a title out as strokes, which are its keys and what a search needs to know about each.
import ./hangul { Block }
import ./simplifying { char_keys, keys_for }

// One of a title's keys. Each is an initial, apart from the vowel and the final of a Hangul block.
// A ㅣ or ㅡ that stands alone is optional, since the title may be using it for a bar or a dash.
pub data Stroke { key: Char, is_initial: Bool, is_optional: Bool }

// Whether keys that begin with this one could match from here.
pub fn Stroke.may_take(self, key: Char) -> Bool { @key == key or @is_optional }

pub spec fn title_strokes(title: [Char]) -> [Stroke] { title.flat_map(char => char_strokes(char)) }

pub spec fn char_strokes(char: Char) -> [Stroke] {
  keys = keys_for(char)
  range_list(0, keys.size).map(i => Stroke {
    key: keys[i],
    is_initial: i == 0 or Block.of(char) is none,
    is_optional: keys is ['ㅣ' | 'ㅡ'],
  })
}

pub fn strokes_of(title: [Char]) -> List<Stroke> {
  claim result == title_strokes(title)

  var strokes = List<Stroke>()
  for at, char in title {
    invariant strokes == title_strokes(title[..at])

    is_block = Block.of(char) is not none
    keys = char_keys(char)
    for i, key in keys {
      strokes.push(Stroke {
        key,
        is_initial: i == 0 or not is_block,
        is_optional: keys is ['ㅣ' | 'ㅡ'],
      })
    }
  }

  strokes
}
