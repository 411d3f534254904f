// Why text that's typed correctly matches its title.
part of correct_typing

pub proof fn typed_text_matches(text: [Char], title: [Char]) {
  spec keys = simplified(spelled(text))
  spec strokes = title_strokes(title)
  claim if is_typed_from(text, title) { is_match_anywhere(strokes, keys) }

  prove every start in 0..=title.size {
    every short: List<Char> {
      if is_shorthand(short, title[start..]) and is_prefix(keys, simplified(spelled(short))) {
        is_match_anywhere(strokes, keys)
      }
    }
  } by {
    spec at = title_strokes(title[..start]).size
    shorthand_matches(strokes, at, title[start..], short, keys)
    starts_with_initial(title[start..])
  }
}

pub proof fn beginning_is_typed(first: [Char], second: [Char], title: [Char]) {
  claim if is_typed_from(first + second, title) { is_typed_from(first, title) }
}

pub proof fn keys_join(first: [Char], second: [Char]) {
  claim simplified(spelled(first + second))
    == simplified(spelled(first)) + simplified(spelled(second))
}

proof fn shorthand_matches(strokes: [Stroke], at: Int, title: [Char], short: [Char], keys: [Char]) {
  require 0 <= at <= strokes.size and strokes[at..] == title_strokes(title)
  require is_shorthand(short, title) and is_prefix(keys, simplified(spelled(short)))
  decreases title.size

  claim is_match_at(strokes, at, keys)

  if not title.is_empty() and not keys.is_empty() {
    spec first = char_strokes(title[0])
    spec next = at + first.size
    strokes_split(title)
    starts_with_initial(title[1..])
    if title[0] is 'ㅣ' | 'ㅡ' and is_shorthand(short, title[1..]) {
      bar_is_one_key(title[0])
      shorthand_matches(strokes, next, title[1..], short, keys)
      return
    }

    spec typed = keys_for(short[0])
    keys_split(short)
    if typed.size <= keys.size {
      shorthand_matches(strokes, next, title[1..], short[1..], keys[typed.size..])
    }

    if short[0] == title[0] {
      spelling_matches(strokes, at, first.size, keys)
    } else {
      initial_is_first_key(title[0], short[0])
      skips_to_initial(strokes, at + 1, next)
    }
  }
}

proof fn bar_is_one_key(char: Char) {
  require char is 'ㅣ' | 'ㅡ'

  claim keys_for(char) == [char]
}

// Keys that spell the next `count` strokes match, if the keys that are left match after those.
proof fn spelling_matches(strokes: [Stroke], at: Int, count: Int, keys: [Char]) {
  require 0 <= at and 0 <= count and at + count <= strokes.size
  require every i in 0..min(count, keys.size) { keys[i] == strokes[at + i].key }
  require keys.size <= count or is_match_at(strokes, at + count, keys[count..])
  decreases count

  claim is_match_at(strokes, at, keys)

  if count > 0 and not keys.is_empty() { spelling_matches(strokes, at + 1, count - 1, keys[1..]) }
}

proof fn skips_to_initial(strokes: [Stroke], at: Int, next: Int) {
  require 0 <= at <= next <= strokes.size
  require every i in at..next { not strokes[i].is_initial }
  require next == strokes.size or strokes[next].is_initial
  decreases next - at

  claim initial_from(strokes, at) == next

  if at < next { skips_to_initial(strokes, at + 1, next) }
}

proof fn starts_with_initial(title: [Char]) {
  claim if title_strokes(title).first() is some(stroke) { stroke.is_initial }

  if not title.is_empty() {
    strokes_split(title)
    starts_with_initial(title[1..])
  }
}

proof fn initial_is_first_key(syllable: Char, initial: Char) {
  require initial_of(syllable) == initial

  claim keys_for(initial) == [initial] and keys_for(syllable).first() == initial
}

proof fn strokes_split(title: [Char]) {
  require not title.is_empty()

  claim title_strokes(title) == char_strokes(title[0]) + title_strokes(title[1..])
}

proof fn keys_split(text: [Char]) {
  require not text.is_empty()

  claim simplified(spelled(text)) == keys_for(text[0]) + simplified(spelled(text[1..]))

  prove text == [text[0]] + text[1..]
}

proof fn simplifying_keeps_prefix(part: [Char], whole: [Char]) {
  claim if is_prefix(part, whole) { is_prefix(simplified(part), simplified(whole)) }
}
