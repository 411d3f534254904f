// Decides whether what was typed matches one title. Both are spelled out as keys first, so it makes
// no difference which syllable a consonant is attached to: 뭏 is ㅁㅜㅎ, which is how 무한 begins.
part proofs/matching

import ./strokes { Stroke }

// ## What a match is

// Whether the keys match the title from the stroke at `at`. Each key is followed by the next stroke
// or, if it was an initial, by the next initial. So each syllable may be typed in full or as just
// its initial, and the last may be typed in part. An optional stroke may be passed over.
pub spec fn is_match_at(strokes: [Stroke], at: Int, keys: [Char]) -> Bool {
  decreases strokes.size - at

  key = keys.first() else return true
  stroke = strokes.get(at) else return false
  if stroke.is_optional and is_match_at(strokes, initial_from(strokes, at + 1), keys) {
    return true
  }

  stroke.key == key
    and (is_match_at(strokes, at + 1, keys[1..])
      or (stroke.is_initial and is_match_at(strokes, initial_from(strokes, at + 1), keys[1..])))
}

pub spec fn initial_from(strokes: [Stroke], at: Int) -> Int {
  decreases strokes.size - at
  claim at <= result <= max(at, strokes.size)
  claim if 0 <= result < strokes.size { strokes[result].is_initial }

  if 0 <= at < strokes.size and not strokes[at].is_initial {
    initial_from(strokes, at + 1)
  } else {
    at
  }
}

pub spec fn is_match_anywhere(strokes: [Stroke], keys: [Char]) -> Bool {
  keys.is_empty()
    or any at in 0..strokes.size { strokes[at].is_initial and is_match_at(strokes, at, keys) }
}

// ## Finding a match

// Whether the keys match from the stroke at `start`.
pub inline fn matches_at(strokes: [Stroke], start: Size, keys: [Char]) -> Bool {
  require start <= strokes.size

  claim result == is_match_at(strokes, start, keys)

  leads_to(strokes, keys, start, start + 1, _ => true, _ => true)
}

// Whether the keys match from the start of any character of the title.
pub fn matches_anywhere(strokes: [Stroke], keys: [Char]) -> Bool {
  claim result == is_match_anywhere(strokes, keys)

  first = keys.first() else return true
  proof match_begins_with_key(strokes, keys)
  leads_to(
    strokes,
    keys,
    0,
    strokes.size,
    at => strokes[at].key == first and strokes[at].is_initial,
    _ => true,
  )
}

// Whether the keys lead from some start to some goal. The starts are the places in `from..to` that
// `is_start` accepts. `is_goal` is asked about each place that a further key could be matched at.
//
// Nearly always, a title can only be read in one way, and that's much quicker to follow. So this
// only follows every reading once it has met a fork.
pub inline fn leads_to(
  strokes: [Stroke],
  keys: [Char],
  from: Size,
  to: Int,
  is_start: fn(Size) -> Bool,
  is_goal: fn(Size) -> Bool,
) -> Bool {
  for start in from..to {
    if not is_start(start) { continue }
    match follow_one_reading(strokes, start, keys) {
      :reached(end) => {
        if is_goal(end) { return true }

        // After an initial, the rest of its syllable may be left out.
        is_after_initial = end > start and strokes[end - 1].is_initial
        if is_after_initial and is_goal(next_initial(strokes, end)) { return true }
      }
      :lost => {}
      :forked => {
        starts = places_where(start, to, is_start)
        return follow_every_reading(strokes, starts, keys).any(end => is_goal(end))
      }
    }
  }

  false
}

inline fn places_where(from: Size, to: Int, is_wanted: fn(Size) -> Bool) -> List<Size> {
  var places = List<Size>()
  for at in from..to {
    invariant every place in places { from <= place < at and is_wanted(place) }
    invariant every done in from..at {
      if is_wanted(done) { places.has(done) }
    }

    if is_wanted(at) { places.push(at) }
  }

  places
}

// Returns the size of `strokes` if there are no more initials.
fn next_initial(strokes: [Stroke], from: Size) -> Size {
  claim result == initial_from(strokes, from)

  var at = from
  while at < strokes.size and not strokes[at].is_initial { at += 1 }
  at
}

// ## Following one reading

type Trail = reached(Size) | lost | forked

// Whether more keys match, after those that led from `start` to `at`.
spec fn carries_on(strokes: [Stroke], start: Int, at: Int, keys: [Char]) -> Bool {
  is_match_at(strokes, at, keys)
    or (at > start
      and strokes.get(at - 1) is some(last)
      and last.is_initial
      and is_match_at(strokes, initial_from(strokes, at), keys))
}

// Finds where the keys lead, unless one has two places to go. It takes a lone vowel for that: in
// 뉴ㅠ가, the ㅠ after ㄴ may finish 뉴 or be the next character. Any stroke that's optional counts
// as a fork too.
fn follow_one_reading(strokes: [Stroke], start: Size, keys: [Char]) -> Trail {
  require start <= strokes.size

  claim if result is :reached(end) { start <= end <= strokes.size }
  claim every more: List<Char> {
    match result {
      :reached(end) =>
        is_match_at(strokes, start, keys + more) == carries_on(strokes, start, end, more)
      :lost => not is_match_at(strokes, start, keys + more)
      :forked => true
    }
  }

  var at = start
  for i, key in keys {
    invariant start <= at <= strokes.size
    invariant every more: List<Char> {
      is_match_at(strokes, start, keys + more) == carries_on(strokes, start, at, keys[i..] + more)
    }

    if at > start and at < strokes.size and strokes[at - 1].is_initial {
      next = next_initial(strokes, at)
      if strokes[at].key != key {
        at = next
      } else if at < next < strokes.size and strokes[next].may_take(key) {
        return :forked
      }
    }

    if at == strokes.size or not strokes[at].may_take(key) { return :lost }
    if strokes[at].is_optional { return :forked }
    at += 1
  }

  :reached(at)
}

// ## Following every reading

spec fn is_match_at_any(strokes: [Stroke], places: [Size], keys: [Char]) -> Bool {
  any at in places { is_match_at(strokes, at, keys) }
}

// Finds every place that the keys lead to from any of the starts. It follows all the readings
// together, since trying one after another would take exponential time on a title like 난ㅏ난ㅏ….
// It stops when none is left, so that keys which can't match cost nothing.
fn follow_every_reading(strokes: [Stroke], take starts: List<Size>, keys: [Char]) -> List<Size> {
  claim every more: List<Char> {
    is_match_at_any(strokes, starts, keys + more) == is_match_at_any(strokes, result, more)
  }

  claim if starts.all(at => at <= strokes.size) { result.all(at => at <= strokes.size) }

  spec first = starts
  var places = starts, next = List<Size>()
  for i in 0..keys.size {
    invariant every more: List<Char> {
      is_match_at_any(strokes, first, keys + more)
        == is_match_at_any(strokes, places, keys[i..] + more)
    }

    if places.is_empty() { break }
    follow_key(strokes, places, keys[i..], edit next)
    swap(edit places, edit next)
  }

  places
}

// Sets `next` to the places that the first of the keys leads to.
fn follow_key(strokes: [Stroke], places: [Size], keys: [Char], edit next: List<Size>) {
  proved require not keys.is_empty()

  claim every more: List<Char> {
    is_match_at_any(strokes, places, keys + more)
      == is_match_at_any(strokes, next, keys[1..] + more)
  }

  claim next.all(at => at <= strokes.size)

  next.clear()
  for i, place in places {
    invariant next.all(at => at <= strokes.size)
    invariant every more: List<Char> {
      is_match_at_any(strokes, places, keys + more)
        == (is_match_at_any(strokes, next, keys[1..] + more)
          or is_match_at_any(strokes, places[i..], keys + more))
    }

    var at = place
    while at < strokes.size {
      invariant every more: List<Char> {
        is_match_at_any(strokes, places, keys + more)
          == (is_match_at_any(strokes, next, keys[1..] + more)
            or is_match_at(strokes, at, keys + more)
            or is_match_at_any(strokes, places[i + 1..], keys + more))
      }

      stroke = strokes[at]
      if stroke.key == keys[0] {
        add_place(edit next, at + 1)
        if stroke.is_initial { add_place(edit next, next_initial(strokes, at + 1)) }
      }

      if not stroke.is_optional { break }
      at = next_initial(strokes, at + 1)
      if places.get(i + 1) == at { break }  // so that a run of bars is only gone through once
    }
  }
}

// Keeps the places in order, each once. A new one is never far from the end.
fn add_place(edit places: List<Size>, place: Size) {
  claim every at: Size { places.has(at) == ((old places).has(at) or at == place) }

  if places.is_empty() or places[places.size - 1] < place { return places.push(place) }

  var i = places.size
  while i > 0 and places[i - 1] > place { i -= 1 }
  if i == 0 or places[i - 1] != place { places.insert(i, place) }
}
