// The titles that can be suggested, and the order that they're suggested in.
import unicode
import ./correct_typing { beginning_is_typed, is_typed_from, keys_join, typed_text_matches }
import ./endings { Endings, Placing }
import ./field { Field, OpenLetter, composed, fitted, unfitness }
import ./hangul { spelled }
import ./keypad { PadLetter }
import ./matching { is_match_anywhere, is_match_at }
import ./refusal { Refusal }
import ./simplifying { search_keys, simplified }
import ./strokes { Stroke, strokes_of, title_strokes }

// `text` is as the catalog gives it, so that an app can look the title up by it.
pub type Title { pub readonly text: Text, strokes: List<Stroke> }
  claim @strokes == title_strokes(composed(@text))
  // A title fits in a field, since it goes there when it's chosen.
  claim unfitness(@text) is none

// The shortest titles are first, so one that's typed in full isn't buried under its sequels.
pub type Catalog { pub readonly titles: List<Title> }
  claim every i in 1..@titles.size { @titles[i - 1].strokes.size <= @titles[i].strokes.size }
  claim has_no_repeats(@titles)

spec fn has_no_repeats(titles: [Title]) -> Bool {
  every j in 0..titles.size {
    every i in 0..j { composed(titles[i].text) != composed(titles[j].text) }
  }
}

pub data UnfitTitle { line_number: Int, reason: Refusal }

pub UnfitTitle is Shown {
  fn text(self) -> LogLine {
    if @reason is :field_full {
      "line {@line_number} of the catalog has over {field.max_size} characters"
    } else {
      "line {@line_number} of the catalog has a control character"
    }
  }
}

spec fn has_title(titles: [Title], text: Str) -> Bool {
  any title in titles { composed(title.text) == composed(text) }
}

// The line without the space around it, or any byte-order mark, zero-width space, word joiner or
// Hangul filler that's there.
fn trimmed(line: Str) -> Str {
  unicode.trim_where(
    line,
    char => char.is_space() or char is '\u{feff}' | '\u{200b}' | '\u{2060}' | '\u{3164}',
  )
}

// Reads a title from each line, and skips blank lines and repeats.
pub fn Catalog.parse(text: Str) -> Catalog fails UnfitTitle {
  spec listed = text.lines()

  // Every title in the file is loaded, and nothing else is.
  claim if succeeds {
    every line in listed {
      trimmed(line).is_empty() or has_title(result.titles, trimmed(line))
    }
  }

  claim if succeeds {
    every title in result.titles {
      not title.text.is_empty() and listed.any(line => trimmed(line) == title.text)
    }
  }

  // A file is only refused for a line that doesn't fit in a field.
  claim succeeds == every line in listed { unfitness(trimmed(line)) is none }

  var titles = List<Title>(), seen = Set<Text>()
  for index, line in text.lines() {
    invariant every done in listed[..index] {
      trimmed(done).is_empty() or has_title(titles, trimmed(done))
    }

    invariant every key in seen { titles.any(each => composed(each.text) == key.char_list()) }
    invariant every each in titles { seen.has(Text.from_chars(composed(each.text))) }
    invariant has_no_repeats(titles)

    title = trimmed(line)
    chars = fitted(title) catch reason { fail UnfitTitle { line_number: index + 1, reason } }
    if title.is_empty() or not seen.add(Text.from_chars(chars)) { continue }
    titles.push(Title { text: title, strokes: strokes_of(chars) })
  }

  titles.sort_by_int(title => title.strokes.size)
  Catalog { titles }
}

// Either the whole text is right, wherever the cursor is in it, or a gap is being filled between
// two pieces that are.
spec fn is_being_typed(title: Title, before: [Char], after: [Char]) -> Bool {
  chars = composed(title.text)
  is_typed_from(before + after, chars)
    or (is_typed_from(before, chars) and is_typed_from(after, chars))
}

// The open letter's presses are the beginning of a letter that would be right.
spec fn is_being_pressed(title: Title, open: OpenLetter, wanted: PadLetter, after: [Char]) -> Bool {
  wanted.alphabet == open.letter.alphabet
    and wanted.presses.starts_with(open.letter.presses)
    and wanted.presses != open.letter.presses
    and not wanted.is_dots()
    and is_being_typed(title, open.stem() + wanted.keys(), after)
}

// The text after the cursor is looked for separately, anywhere in the title, so that a title stays
// among the matches while a gap in the middle of it is being filled. It may also just carry on from
// the cursor, which can be inside one of the title's syllables, as in 가|ㄴ도 for 간도.
spec fn placing(title: Title, typed: [Char], rest: [Char]) -> Placing {
  has_rest =
    is_match_anywhere(title.strokes, rest) or is_match_anywhere(title.strokes, typed + rest)
  if not has_rest { return :absent }
  if is_match_at(title.strokes, 0, typed) { return :from_start }
  if is_match_anywhere(title.strokes, typed) { :from_inside } else { :absent }
}

// The positions, among the first `count` titles, of those that are placed as wanted.
spec fn placed(titles: [Title], count: Int, typed: [Char], rest: [Char], wanted: Placing) -> [Int] {
  range_list(0, count)
    .filter(at => titles.get(at) is some(title) and placing(title, typed, rest) == wanted)
}

// The position of every title that matches the text that's shown, with those that match from their
// start first.
pub spec fn Catalog.text_matches(self, field: Field) -> [Int] {
  claim every position in result { 0 <= position < @titles.size }

  typed = simplified(spelled(field.up_to_cursor()))
  rest = simplified(spelled(field.after))
  placed(@titles, @titles.size, typed, rest, :from_start)
    + placed(@titles, @titles.size, typed, rest, :from_inside)
}

// The best that a title is placed by the stem and any one of the endings.
spec fn best_placing(title: Title, stem: [Char], endings: [List<Char>], rest: [Char]) -> Placing {
  if any ending in endings { placing(title, stem + ending, rest) is :from_start } {
    return :from_start
  }

  if any ending in endings { placing(title, stem + ending, rest) is :from_inside } {
    return :from_inside
  }

  :absent
}

// How a title is placed by the letters that the open one can still become, unless it already
// matches the letter that's shown.
spec fn later_placing(title: Title, open: OpenLetter, typed: [Char], rest: [Char]) -> Placing {
  if not open.letter.is_dots() and placing(title, typed, rest) is not :absent { return :absent }
  best_placing(title, simplified(spelled(open.stem())), later_keys(open), rest)
}

spec fn placed_later(
  titles: [Title],
  count: Int,
  open: OpenLetter,
  typed: [Char],
  rest: [Char],
  wanted: Placing,
) -> [Int] {
  range_list(0, count).filter(
    at => titles.get(at) is some(title) and later_placing(title, open, typed, rest) == wanted
  )
}

// The position of every title that matches the field. With a letter open, first come those that
// match it as it's shown, unless it's dots, and then those that match what it can still become.
pub spec fn Catalog.matches(self, field: Field) -> [Int] {
  claim every position in result { 0 <= position < @titles.size }

  open = field.searched_letter() else return @text_matches(field)
  typed = simplified(spelled(field.up_to_cursor()))
  rest = simplified(spelled(field.after))
  later = placed_later(@titles, @titles.size, open, typed, rest, :from_start)
    + placed_later(@titles, @titles.size, open, typed, rest, :from_inside)
  if open.letter.is_dots() { later } else { @text_matches(field) + later }
}

// It calls `pause` with each title's length, so that the caller can let others run meanwhile.
pub fn Catalog.search(self, field: Field, pause: fn(Size)) -> List<Size> {
  claim result == @matches(field)

  spec has_dots = field.searched_letter() is some(open) and open.letter.is_dots()

  // A title that's being typed correctly is among the matches: in full or by initials, from any of
  // its characters, and wherever the cursor is.
  claim every position, title in @titles {
    if not has_dots and is_being_typed(title, field.up_to_cursor(), field.after) {
      result.has(position)
    }
  }

  shows_letter = not (field.searched_letter()?.letter.is_dots() else false)
  rest = search_keys(field.after)
  query = Query.new(search_keys(field.up_to_cursor()), rest)
  later = field.searched_letter().map(open => LaterLetters.new(open, rest))
  var shown = Group {}, others = Group {}
  for position, title in @titles {
    invariant shown.from_start
      == if shows_letter { placed(@titles, position, query.typed, rest, :from_start) } else { [] }
    invariant shown.from_inside
      == if shows_letter { placed(@titles, position, query.typed, rest, :from_inside) } else { [] }
    invariant if field.searched_letter() is some(open) {
      others.from_start == placed_later(@titles, position, open, query.typed, rest, :from_start)
        and others.from_inside
          == placed_later(@titles, position, open, query.typed, rest, :from_inside)
    } else {
      others.from_start.is_empty() and others.from_inside.is_empty()
    }

    pause(title.strokes.size)
    as_shown = if shows_letter { query.place(title) } else { :absent }
    if as_shown is not :absent {
      shown.add(position, as_shown)
    } else if later is some(letters) {
      others.add(position, letters.place(title))
    }
  }

  found = shown.from_start + shown.from_inside + others.from_start + others.from_inside
  prove every position, title in @titles {
    if not has_dots and is_being_typed(title, field.up_to_cursor(), field.after) {
      found.has(position)
    }
  } by {
    typed_title_is_placed(title, field.up_to_cursor(), field.after)
  }

  found
}

// A title that's being pressed correctly is among the matches too, halfway through a letter.
pub proof fn pressed_title_matches(catalog: Catalog, field: Field, wanted: PadLetter, at: Size) {
  require keypad.layout.has(wanted) and at < catalog.titles.size

  // These only suppose that there's enough memory, as a search does.
  require unicode.nfc(catalog.titles[at].text) returns _
  require if field.searched_letter() is some(open) {
    open.stem() returns _ and later_keys(open) returns _
  }

  spec title = catalog.titles[at]
  claim if field.searched_letter() is some(open)
      and is_being_pressed(title, open, wanted, field.after) {
    catalog.matches(field).has(at)
  }

  if field.searched_letter() is some(open) {
    spec typed = simplified(spelled(field.up_to_cursor()))
    spec rest = simplified(spelled(field.after))
    spec count = catalog.titles.size
    pressed_title_is_placed(title, open, wanted, field.after)
    is_in_its_places(catalog.titles, count, open, typed, rest, at)
  }
}

proof fn is_in_its_places(
  titles: [Title],
  count: Int,
  open: OpenLetter,
  typed: [Char],
  rest: [Char],
  at: Int,
) {
  require 0 <= at < count <= titles.size

  claim placed(titles, count, typed, rest, placing(titles[at], typed, rest)).has(at)
  claim placed_later(titles, count, open, typed, rest, later_placing(titles[at], open, typed, rest))
    .has(at)

  prove range_list(0, count)[at] == at
}

proof fn typed_title_is_placed(title: Title, before: [Char], after: [Char]) {
  claim if is_being_typed(title, before, after) {
    placing(title, simplified(spelled(before)), simplified(spelled(after))) != :absent
  }

  typed_text_matches(before, composed(title.text))
  typed_text_matches(after, composed(title.text))
  typed_text_matches(before + after, composed(title.text))

  // If it's the whole text that's right, then so is its part before the cursor.
  keys_join(before, after)
  beginning_is_typed(before, after, composed(title.text))
}

proof fn pressed_title_is_placed(title: Title, open: OpenLetter, wanted: PadLetter, after: [Char]) {
  require keypad.layout.has(wanted)

  spec stem = simplified(spelled(open.stem()))
  claim if is_being_pressed(title, open, wanted, after) {
    best_placing(title, stem, later_keys(open), simplified(spelled(after))) != :absent
  }

  typed_title_is_placed(title, open.stem() + wanted.keys(), after)
  keys_join(open.stem(), wanted.keys())
}

type Group { from_start: List<Size> = [], from_inside: List<Size> = [] }

fn Group.add(edit self, position: Size, place: Placing) {
  match place {
    :from_start => @from_start.push(position)
    :from_inside => @from_inside.push(position)
    :absent => {}
  }
}

// The keys on each side of the cursor.
type Query { typed: List<Char>, rest: List<Char>, whole: List<Char> }
  claim @whole == @typed + @rest

fn Query.new(typed: [Char], rest: [Char]) -> Query { Query { typed, rest, whole: typed + rest } }

fn Query.place(self, title: Title) -> Placing {
  claim result == placing(title, @typed, @rest)

  has_rest = matching.matches_anywhere(title.strokes, @rest)
    or matching.matches_anywhere(title.strokes, @whole)
  if not has_rest { return :absent }
  if matching.matches_at(title.strokes, 0, @typed) { return :from_start }
  if matching.matches_anywhere(title.strokes, @typed) { :from_inside } else { :absent }
}

// ## The letters that an open one can still become

fn later_keys(open: OpenLetter) -> List<List<Char>> {
  open.letter.later().map(letter => search_keys(letter.keys()))
}

type LaterLetters {
  rest: List<Char>,
  typed: Endings,        // the text before the cursor, with each letter
  whole: Endings,        // the same, and then the rest
  queries: List<Query>,  // one for each letter
}
  claim @whole.stem == @typed.stem
  claim @whole.endings.size == @typed.endings.size and @queries.size == @typed.endings.size
  claim every i, ending in @typed.endings {
    @whole.endings[i] == ending + @rest
      and @queries[i].typed == @typed.stem + ending
      and @queries[i].rest == @rest
  }

fn LaterLetters.new(open: OpenLetter, rest: [Char]) -> LaterLetters {
  stem = search_keys(open.stem())
  endings = later_keys(open)
  LaterLetters {
    rest,
    typed: Endings.new(stem, endings),
    whole: Endings.new(stem, endings.map(ending => ending + copy rest)),
    queries: endings.map(ending => Query.new(copy stem + ending, rest)),
  }
}

// One pass over the title nearly always decides. The letters are only tried one at a time if it
// matches with the cursor inside one of its syllables.
fn LaterLetters.place(self, title: Title) -> Placing {
  claim result == best_placing(title, @typed.stem, @typed.endings, @rest)

  if @queries.is_empty() { return :absent }
  if matching.matches_anywhere(title.strokes, @rest) { return @typed.place(title.strokes) }
  if @whole.place(title.strokes) is :absent { return :absent }

  var best = Placing.absent
  for query in @queries {
    match query.place(title) {
      :from_start => return :from_start
      :from_inside => best = :from_inside
      :absent => {}
    }
  }

  best
}
