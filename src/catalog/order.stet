// Defines which titles match a field, and in what order. None of this runs. `Catalog.search` is
// proved to give the same list.
part of catalog

// ## The list

type Placing = from_start | from_inside | absent

// The text after the cursor is looked for separately, anywhere in the title, so that a title stays
// among the matches while a gap in the middle of it is being filled. It may also just carry on from
// the cursor, which can be inside one of the title's syllables, as in 가|ㄴ도 for 간도.
spec fn placing(title: Title, typed: [Char], rest: [Char]) -> Placing {
  has_rest =
    is_match_anywhere(title.strokes, rest) or is_match_anywhere(title.strokes, typed + rest)
  if not has_rest { return :absent }
  if is_match_at(title.strokes, 0, typed) { return :from_start }
  if is_match_anywhere(title.strokes, typed) { :from_inside } else { :absent }
}

// The positions, among the first `count` titles, of those that are placed as wanted.
spec fn placed(titles: [Title], count: Int, typed: [Char], rest: [Char], wanted: Placing) -> [Int] {
  range_list(0, count)
    .filter(at => titles.get(at) is some(title) and placing(title, typed, rest) == wanted)
}

// The position of every title that matches the text that's shown, with those that match from their
// start first.
pub spec fn Catalog.text_matches(self, field: Field) -> [Int] {
  claim every position in result { 0 <= position < @titles.size }

  typed = simplified(spelled(field.up_to_cursor()))
  rest = simplified(spelled(field.after))
  placed(@titles, @titles.size, typed, rest, :from_start)
    + placed(@titles, @titles.size, typed, rest, :from_inside)
}

// The best that a title is placed by the stem and any one of the endings.
spec fn best_placing(title: Title, stem: [Char], endings: [List<Char>], rest: [Char]) -> Placing {
  if any ending in endings { placing(title, stem + ending, rest) is :from_start } {
    return :from_start
  }

  if any ending in endings { placing(title, stem + ending, rest) is :from_inside } {
    return :from_inside
  }

  :absent
}

// How a title is placed by the letters that the open one can still become, unless it already
// matches the letter that's shown.
spec fn later_placing(title: Title, open: OpenLetter, typed: [Char], rest: [Char]) -> Placing {
  if not open.letter.is_dots() and placing(title, typed, rest) is not :absent { return :absent }
  best_placing(title, simplified(spelled(open.stem())), later_keys(open), rest)
}

spec fn placed_later(
  titles: [Title],
  count: Int,
  open: OpenLetter,
  typed: [Char],
  rest: [Char],
  wanted: Placing,
) -> [Int] {
  range_list(0, count).filter(
    at => titles.get(at) is some(title) and later_placing(title, open, typed, rest) == wanted
  )
}

// The position of every title that matches the field. With a letter open, first come those that
// match it as it's shown, unless it's dots, and then those that match what it can still become.
pub spec fn Catalog.matches(self, field: Field) -> [Int] {
  claim every position in result { 0 <= position < @titles.size }

  open = field.searched_letter() else return @text_matches(field)
  typed = simplified(spelled(field.up_to_cursor()))
  rest = simplified(spelled(field.after))
  later = placed_later(@titles, @titles.size, open, typed, rest, :from_start)
    + placed_later(@titles, @titles.size, open, typed, rest, :from_inside)
  if open.letter.is_dots() { later } else { @text_matches(field) + later }
}

// ## Titles that have to be in it

// Either the whole text is right, wherever the cursor is in it, or a gap is being filled between
// two pieces that are.
spec fn is_being_typed(title: Title, before: [Char], after: [Char]) -> Bool {
  chars = composed(title.text)
  is_typed_from(before + after, chars)
    or (is_typed_from(before, chars) and is_typed_from(after, chars))
}

// The open letter's presses are the beginning of a letter that would be right.
spec fn is_being_pressed(title: Title, open: OpenLetter, wanted: PadLetter, after: [Char]) -> Bool {
  wanted.alphabet == open.letter.alphabet
    and wanted.presses.starts_with(open.letter.presses)
    and wanted.presses != open.letter.presses
    and not wanted.is_dots()
    and is_being_typed(title, open.stem() + wanted.keys(), after)
}
