// Why a search may skip most strokes.
part of matching

// If the keys match from any character, they match from one that has the first of them. So a search
// needn't start at the optional strokes that come before that one.
pub spec fn begins_with_key(strokes: [Stroke], keys: [Char]) -> Bool {
  keys.is_empty() or not is_match_anywhere(strokes, keys) or any at in 0..strokes.size {
    strokes[at].is_initial and strokes[at].key == keys[0] and is_match_at(strokes, at, keys)
  }
}

pub proof fn match_begins_with_key(strokes: [Stroke], keys: [Char]) {
  claim begins_with_key(strokes, keys)
}
