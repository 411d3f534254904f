// Matches several texts that differ only in how they end, in one pass over a title.
import ./matching {
  begins_with_key, is_match_anywhere, is_match_at, leads_to, match_begins_with_key, matches_at,
}
import ./strokes { Stroke }

pub type Placing = from_start | from_inside | absent

const slot_count = 256

// Two keys may share a slot, since `may_start` is only used to rule strokes out. A stroke that gets
// past it is still compared with the keys themselves, so sharing only costs that comparison.
fn slot(key: Char) -> Size { Int(key) % slot_count }

// A stem and the keys that may follow it. `may_start` rules out most strokes with one look.
pub type Endings {
  pub readonly stem: List<Char>,
  pub readonly endings: List<List<Char>>,
  may_start: [Bool; slot_count],
}
  claim every ending in @endings {
    if (@stem + ending).first() is some(key) { @may_start[slot(key)] }
  }

pub fn Endings.new(stem: [Char], endings: [List<Char>]) -> Endings {
  claim result.stem == stem and result.endings == endings

  var may_start = [false; slot_count]
  for ending in endings {
    if (stem.first() else ending.first()) is some(key) { may_start[slot(key)] = true }
  }

  Endings { stem, endings, may_start }
}

spec fn Endings.has_match_at(self, strokes: [Stroke], at: Int) -> Bool {
  any ending in @endings { is_match_at(strokes, at, @stem + ending) }
}

// The best that the title is placed by the stem and any one ending. It goes through the title once,
// however many endings there are.
pub fn Endings.place(self, strokes: [Stroke]) -> Placing {
  claim (result is :from_start) == @has_match_at(strokes, 0)
  claim (result is :absent) == every ending in @endings {
    not is_match_at(strokes, 0, @stem + ending) and not is_match_anywhere(strokes, @stem + ending)
  }

  prove every ending in @endings { begins_with_key(strokes, @stem + ending) } by {
    match_begins_with_key(strokes, @stem + ending)
  }

  if leads_to(strokes, @stem, 0, 1, _ => true, end => @has_ending_at(strokes, end)) {
    return :from_start
  }

  is_inside = leads_to(
    strokes,
    @stem,
    1,
    strokes.size,
    at => @may_start[slot(strokes[at].key)] and strokes[at].is_initial,
    end => @has_ending_at(strokes, end),
  )
  prove is_inside == any at in 1..strokes.size {
    @may_start[slot(strokes[at].key)] and strokes[at].is_initial and @has_match_at(strokes, at)
  }

  if is_inside { :from_inside } else { :absent }
}

// Whether one of the endings matches from here, where the stem has led.
fn Endings.has_ending_at(self, strokes: [Stroke], at: Size) -> Bool {
  require at <= strokes.size

  claim result == any ending in @endings { is_match_at(strokes, at, ending) }

  for ending in @endings {
    first = ending.first() else return true
    if at < strokes.size and strokes[at].may_take(first) and matches_at(strokes, at, ending) {
      return true
    }
  }

  false
}
