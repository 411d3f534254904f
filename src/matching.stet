// Decides whether what was typed matches one title. Both are spelled out as keys first, so it makes
// no difference which syllable a consonant is attached to: 뭏 is ㅁㅜㅎ, which is how 무한 begins.
part proofs/matching

import ./strokes { Stroke }

// Whether the keys match the title from the stroke at `at`. Each key is followed by the next stroke
// or, if it was an initial, by the next initial. So each syllable may be typed in full or as just
// its initial, and the last may be typed in part. An optional stroke may be passed over.
pub spec fn is_match_at(strokes: [Stroke], at: Int, keys: [Char]) -> Bool {
  decreases strokes.size - at

  key = keys.first() else return true
  stroke = strokes.get(at) else return false
  if stroke.is_optional and is_match_at(strokes, initial_from(strokes, at + 1), keys) {
    return true
  }

  stroke.key == key
    and (is_match_at(strokes, at + 1, keys[1..])
      or (stroke.is_initial and is_match_at(strokes, initial_from(strokes, at + 1), keys[1..])))
}

pub spec fn initial_from(strokes: [Stroke], at: Int) -> Int {
  decreases strokes.size - at
  claim at <= result <= max(at, strokes.size)
  claim if 0 <= result < strokes.size { strokes[result].is_initial }

  if 0 <= at < strokes.size and not strokes[at].is_initial {
    initial_from(strokes, at + 1)
  } else {
    at
  }
}

pub spec fn is_match_anywhere(strokes: [Stroke], keys: [Char]) -> Bool {
  keys.is_empty()
    or any at in 0..strokes.size { strokes[at].is_initial and is_match_at(strokes, at, keys) }
}

pub fn matches_at(strokes: [Stroke], start: Size, keys: [Char]) -> Bool {
  require start <= strokes.size

  claim result == is_match_at(strokes, start, keys)

  match_directly(strokes, start, keys) else match_every_way(strokes, [start], keys)
}

// Whether the keys match from the start of any character of the title.
pub fn matches_anywhere(strokes: [Stroke], keys: [Char]) -> Bool {
  claim result == is_match_anywhere(strokes, keys)

  first = keys.first() else return true
  proof match_begins_with_key(strokes, keys)
  for at, stroke in strokes {
    if stroke.key != first or not stroke.is_initial { continue }
    is_match = match_directly(strokes, at, keys)
      else return match_every_way(strokes, initials_where(strokes, key => key == first), keys)

    if is_match { return true }
  }

  false
}

// Returns none if a key has two places to go.
fn match_directly(strokes: [Stroke], start: Size, keys: [Char]) -> Bool? {
  require start <= strokes.size

  claim if result is some(is_match) { is_match == is_match_at(strokes, start, keys) }

  match follow(strokes, start, keys) {
    :reached(_) => true
    :lost => false
    :forked => none
  }
}

type Trail = reached(Size) | lost | forked

// Whether more keys match, after those that led from `start` to `at`.
spec fn carries_on(strokes: [Stroke], start: Int, at: Int, keys: [Char]) -> Bool {
  is_match_at(strokes, at, keys)
    or (at > start
      and strokes.get(at - 1) is some(last)
      and last.is_initial
      and is_match_at(strokes, initial_from(strokes, at), keys))
}

// Finds where the keys lead. Nearly always, each has only one place to go. It takes a lone vowel
// for one to have two: in 뉴ㅠ가, the ㅠ after ㄴ may finish 뉴 or be the next character. Any
// stroke that's optional counts as a fork too.
fn follow(strokes: [Stroke], start: Size, keys: [Char]) -> Trail {
  require start <= strokes.size

  claim if result is :reached(end) { start <= end <= strokes.size }
  claim every more: List<Char> {
    match result {
      :reached(end) =>
        is_match_at(strokes, start, keys + more) == carries_on(strokes, start, end, more)
      :lost => not is_match_at(strokes, start, keys + more)
      :forked => true
    }
  }

  var at = start
  for i, key in keys {
    invariant start <= at <= strokes.size
    invariant every more: List<Char> {
      is_match_at(strokes, start, keys + more) == carries_on(strokes, start, at, keys[i..] + more)
    }

    if at > start and at < strokes.size and strokes[at - 1].is_initial {
      next = next_initial(strokes, at)
      if strokes[at].key != key {
        at = next
      } else if at < next < strokes.size and strokes[next].may_take(key) {
        return :forked
      }
    }

    if at == strokes.size or not strokes[at].may_take(key) { return :lost }
    if strokes[at].is_optional { return :forked }
    at += 1
  }

  :reached(at)
}

spec fn is_match_at_any(strokes: [Stroke], places: [Size], keys: [Char]) -> Bool {
  any at in places { is_match_at(strokes, at, keys) }
}

fn match_every_way(strokes: [Stroke], take starts: List<Size>, keys: [Char]) -> Bool {
  claim result == is_match_at_any(strokes, starts, keys)

  not follow_every_way(strokes, starts, keys).is_empty()
}

// Finds every place that the keys lead to from any of the starts. It follows all the readings
// together, since trying one after another would take exponential time on a title like 난ㅏ난ㅏ….
// It stops when none is left, so that keys which can't match cost nothing.
fn follow_every_way(strokes: [Stroke], take starts: List<Size>, keys: [Char]) -> List<Size> {
  claim every more: List<Char> {
    is_match_at_any(strokes, starts, keys + more) == is_match_at_any(strokes, result, more)
  }

  claim if starts.all(at => at <= strokes.size) { result.all(at => at <= strokes.size) }

  spec first = starts
  var places = starts, next = List<Size>()
  for i in 0..keys.size {
    invariant every more: List<Char> {
      is_match_at_any(strokes, first, keys + more)
        == is_match_at_any(strokes, places, keys[i..] + more)
    }

    if places.is_empty() { break }
    follow_key(strokes, places, keys[i..], edit next)
    swap(edit places, edit next)
  }

  places
}

// Sets `next` to the places that the first of the keys leads to.
fn follow_key(strokes: [Stroke], places: [Size], keys: [Char], edit next: List<Size>) {
  proved require not keys.is_empty()

  claim every more: List<Char> {
    is_match_at_any(strokes, places, keys + more)
      == is_match_at_any(strokes, next, keys[1..] + more)
  }

  claim next.all(at => at <= strokes.size)

  next.clear()
  for i, place in places {
    invariant next.all(at => at <= strokes.size)
    invariant every more: List<Char> {
      is_match_at_any(strokes, places, keys + more)
        == (is_match_at_any(strokes, next, keys[1..] + more)
          or is_match_at_any(strokes, places[i..], keys + more))
    }

    var at = place
    while at < strokes.size {
      invariant every more: List<Char> {
        is_match_at_any(strokes, places, keys + more)
          == (is_match_at_any(strokes, next, keys[1..] + more)
            or is_match_at(strokes, at, keys + more)
            or is_match_at_any(strokes, places[i + 1..], keys + more))
      }

      stroke = strokes[at]
      if stroke.key == keys[0] {
        add_place(edit next, at + 1)
        if stroke.is_initial { add_place(edit next, next_initial(strokes, at + 1)) }
      }

      if not stroke.is_optional { break }
      at = next_initial(strokes, at + 1)
      if places.get(i + 1) == at { break }  // so that a run of bars is only gone through once
    }
  }
}

// Keeps the places in order, each once. A new one is never far from the end.
fn add_place(edit places: List<Size>, place: Size) {
  claim every at: Size { places.has(at) == ((old places).has(at) or at == place) }

  var i = places.size
  while i > 0 and places[i - 1] > place { i -= 1 }
  if i == 0 or places[i - 1] != place { places.insert(i, place) }
}

// Where each of the title's characters starts, if its first key is wanted.
inline fn initials_where(strokes: [Stroke], is_wanted: fn(Char) -> Bool) -> List<Size> {
  var places = List<Size>()
  for at, stroke in strokes {
    invariant every done in 0..at {
      if is_wanted(strokes[done].key) and strokes[done].is_initial { places.has(done) }
    }

    if is_wanted(stroke.key) and stroke.is_initial { places.push(at) }
  }

  places
}

// Returns the size of `strokes` if there are no more initials.
fn next_initial(strokes: [Stroke], from: Size) -> Size {
  claim result == initial_from(strokes, from)

  var at = from
  while at < strokes.size and not strokes[at].is_initial { at += 1 }
  at
}

// ## Several endings at once

pub type Placing = from_start | from_inside | absent

const slot_count = 256

fn slot(key: Char) -> Size { Int(key) % slot_count }

// A stem and the keys that may follow it. `may_start` rules out most strokes with one look.
pub type Endings {
  pub readonly stem: List<Char>,
  pub readonly endings: List<List<Char>>,
  may_start: [Bool; slot_count],
}
  claim every ending in @endings {
    if (@stem + ending).first() is some(key) { @may_start[slot(key)] }
  }

pub fn Endings.new(stem: [Char], endings: [List<Char>]) -> Endings {
  claim result.stem == stem and result.endings == endings

  var may_start = [false; slot_count]
  for ending in endings {
    if (stem.first() else ending.first()) is some(key) { may_start[slot(key)] = true }
  }

  Endings { stem, endings, may_start }
}

spec fn Endings.has_match_at(self, strokes: [Stroke], at: Int) -> Bool {
  any ending in @endings { is_match_at(strokes, at, @stem + ending) }
}

// The best that the title is placed by the stem and any one ending. It goes through the title once,
// however many endings there are.
pub fn Endings.place(self, strokes: [Stroke]) -> Placing {
  claim (result is :from_start) == @has_match_at(strokes, 0)
  claim (result is :absent) == every ending in @endings {
    not is_match_at(strokes, 0, @stem + ending) and not is_match_anywhere(strokes, @stem + ending)
  }

  prove every ending in @endings { begins_with_key(strokes, @stem + ending) } by {
    match_begins_with_key(strokes, @stem + ending)
  }

  is_from_start = @match_at(strokes, 0) else return @place_every_way(strokes)
  if is_from_start { return :from_start }
  for at, stroke in strokes {
    if not @may_start[slot(stroke.key)] or not stroke.is_initial or at == 0 { continue }
    is_match = @match_at(strokes, at) else return @place_every_way(strokes)
    if is_match { return :from_inside }
  }

  :absent
}

fn Endings.place_every_way(self, strokes: [Stroke]) -> Placing {
  claim (result is :from_start) == @has_match_at(strokes, 0)
  claim (result is :absent)
    == (not @has_match_at(strokes, 0) and every at in 0..strokes.size {
      not (strokes[at].is_initial and @has_match_at(strokes, at))
    })

  prove every ending in @endings { begins_with_key(strokes, @stem + ending) } by {
    match_begins_with_key(strokes, @stem + ending)
  }

  if @match_any(strokes, [0]) { return :from_start }
  starts = initials_where(strokes, key => @may_start[slot(key)])
  if @match_any(strokes, starts) { :from_inside } else { :absent }
}

fn Endings.match_any(self, strokes: [Stroke], take starts: List<Size>) -> Bool {
  proved require starts.all(at => at <= strokes.size)

  claim result == any at in starts { @has_match_at(strokes, at) }

  follow_every_way(strokes, starts, @stem).any(end => @ends_at(strokes, end))
}

// Returns none if a key of the stem has two places to go.
fn Endings.match_at(self, strokes: [Stroke], start: Size) -> Bool? {
  require start <= strokes.size

  claim if result is some(is_match) { is_match == @has_match_at(strokes, start) }

  end = match follow(strokes, start, @stem) {
    :reached(end) => end
    :lost => return false
    :forked => return none
  }

  if @ends_at(strokes, end) { return true }
  end > start and strokes[end - 1].is_initial and @ends_at(strokes, next_initial(strokes, end))
}

fn Endings.ends_at(self, strokes: [Stroke], at: Size) -> Bool {
  require at <= strokes.size

  claim result == any ending in @endings { is_match_at(strokes, at, ending) }

  for ending in @endings {
    first = ending.first() else return true
    if at < strokes.size and strokes[at].may_take(first) and matches_at(strokes, at, ending) {
      return true
    }
  }

  false
}
