// Matches a title against all the letters that an open one can still become, in one pass.
part of catalog

fn later_keys(open: OpenLetter) -> List<List<Char>> {
  open.letter.later().map(letter => search_keys(letter.keys()))
}

const slot_count = 256

// Two keys may share a slot, since `may_start` is only used to rule strokes out. A stroke that gets
// past it is still compared with the keys themselves, so sharing only costs that comparison.
fn slot(key: Char) -> Size { Int(key) % slot_count }

type LaterLetters {
  stem: List<Char>,               // the keys before the letter
  rest: List<Char>,               // the keys after the cursor
  queries: List<Query>,           // one for each letter, which is between those
  may_start: [Bool; slot_count],  // which rules out most strokes with one look
}
  claim every query in @queries {
    is_prefix(@stem, query.typed)
      and query.rest == @rest
      and if query.whole.first() is some(key) { @may_start[slot(key)] }
  }

spec fn LaterLetters.has_letters(self, letters: [List<Char>]) -> Bool {
  @queries.size == letters.size and every i, query in @queries { query.typed == @stem + letters[i] }
}

fn LaterLetters.new(stem: [Char], letters: [List<Char>], rest: [Char]) -> LaterLetters {
  claim result.stem == stem and result.has_letters(letters) and result.rest == rest

  queries = letters.map(letter => Query.new(copy stem + letter, rest))
  var may_start = [false; slot_count]
  for query in queries {
    if query.whole.first() is some(key) { may_start[slot(key)] = true }
  }

  LaterLetters { stem, rest, queries, may_start }
}

// The best that any of the queries places the title. One pass nearly always decides. They're only
// tried one at a time if the title matches with the cursor inside one of its syllables.
fn LaterLetters.place(self, title: Title) -> Placing {
  claim every letters: List<List<Char>> {
    if @has_letters(letters) { result == best_placing(title, @stem, letters, @rest) }
  }

  if @queries.is_empty() { return :absent }
  if matches_anywhere(title.strokes, @rest) { return @place_together(title.strokes, :typed) }
  if @place_together(title.strokes, :whole) is :absent { return :absent }

  var best = Placing.absent
  for query in @queries {
    match query.place(title) {
      :from_start => return :from_start
      :from_inside => best = :from_inside
      :absent => {}
    }
  }

  best
}

// How much of each query is matched.
type Extent = typed | whole

fn Query.keys(self, extent: Extent) -> [Char] {
  match extent {
    :typed => @typed
    :whole => @whole
  }
}

spec fn LaterLetters.has_match_at(self, strokes: [Stroke], at: Int, extent: Extent) -> Bool {
  any query in @queries { is_match_at(strokes, at, query.keys(extent)) }
}

// Where the keys of any query match. It follows the stem once, however many queries there are.
inline fn LaterLetters.place_together(self, strokes: [Stroke], extent: Extent) -> Placing {
  claim (result is :from_start) == @has_match_at(strokes, 0, extent)
  claim (result is :absent) == every query in @queries {
    not is_match_at(strokes, 0, query.keys(extent))
      and not is_match_anywhere(strokes, query.keys(extent))
  }

  // This is why the strokes that `may_start` rules out needn't be tried.
  prove every query in @queries { begins_with_key(strokes, query.keys(extent)) } by {
    match_begins_with_key(strokes, query.keys(extent))
  }

  if leads_to(strokes, @stem, 0, 1, _ => true, end => @has_ending_at(strokes, end, extent)) {
    return :from_start
  }

  is_inside = leads_to(
    strokes,
    @stem,
    1,
    strokes.size,
    at => @may_start[slot(strokes[at].key)] and strokes[at].is_initial,
    end => @has_ending_at(strokes, end, extent),
  )
  prove is_inside == any at in 1..strokes.size {
    @may_start[slot(strokes[at].key)]
      and strokes[at].is_initial
      and @has_match_at(strokes, at, extent)
  }

  if is_inside { :from_inside } else { :absent }
}

// Whether what follows the stem in some query matches from here.
inline fn LaterLetters.has_ending_at(self, strokes: [Stroke], at: Size, extent: Extent) -> Bool {
  require at <= strokes.size

  claim result
    == any query in @queries { is_match_at(strokes, at, query.keys(extent)[@stem.size..]) }

  for query in @queries {
    keys = query.keys(extent)
    first = keys.get(@stem.size) else return true
    if at == strokes.size or not strokes[at].may_take(first) { continue }
    if matches_at(strokes, at, keys[@stem.size..]) { return true }
  }

  false
}
