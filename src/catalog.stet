// The titles that can be suggested, and the order that they're suggested in.
import unicode
import ./field { Field, composed, unfitness }
import ./hangul { spelled }
import ./matching { Stroke, is_match_anywhere, is_match_at, is_typed_from, simplified }
import ./refusal { Refusal }

// `text` is as the catalog gives it, so that an app can look the title up by it.
pub type Title { pub readonly text: Text, strokes: List<Stroke> }
  claim @strokes == matching.title_strokes(composed(@text))
  // A title fits in a field, since it goes there when it's chosen.
  claim unfitness(@text) is none

// The shortest titles are first, so one that's typed in full isn't buried under its sequels.
pub type Catalog { pub readonly titles: List<Title> }
  claim every i in 1..@titles.size { @titles[i - 1].strokes.size <= @titles[i].strokes.size }
  claim has_no_repeats(@titles)

spec fn has_no_repeats(titles: [Title]) -> Bool {
  every j in 0..titles.size {
    every i in 0..j { composed(titles[i].text) != composed(titles[j].text) }
  }
}

pub data UnfitTitle { line_number: Int, reason: Refusal }

pub UnfitTitle is Shown {
  fn text(self) -> LogLine {
    if @reason is :field_full {
      "line {@line_number} of the catalog has over {field.max_size} characters"
    } else {
      "line {@line_number} of the catalog has a control character"
    }
  }
}

spec fn has_title(titles: [Title], text: Str) -> Bool {
  any title in titles { composed(title.text) == composed(text) }
}

// Reads a title from each line, and skips a byte-order mark, blank lines and repeats.
pub fn Catalog.parse(text: Str) -> Catalog fails UnfitTitle {
  spec listed = text.trim_prefix("\u{feff}").lines()

  // Every title in the file is loaded, and nothing else is.
  claim if succeeds {
    every line in listed {
      unicode.trim(line).is_empty() or has_title(result.titles, unicode.trim(line))
    }
  }

  claim if succeeds {
    every title in result.titles {
      not title.text.is_empty() and listed.any(line => unicode.trim(line) == title.text)
    }
  }

  // A file is only refused for a line that doesn't fit in a field.
  claim succeeds == every line in listed { unfitness(unicode.trim(line)) is none }

  var titles = List<Title>(), seen = Set<Text>()
  for index, line in text.trim_prefix("\u{feff}").lines() {
    invariant every done in listed[..index] {
      unicode.trim(done).is_empty() or has_title(titles, unicode.trim(done))
    }

    invariant every key in seen { titles.any(each => composed(each.text) == key.char_list()) }
    invariant every each in titles { seen.has(Text.from_chars(composed(each.text))) }
    invariant has_no_repeats(titles)

    title = unicode.trim(line)
    filled = Field.new(title) catch reason { fail UnfitTitle { line_number: index + 1, reason } }
    if title.is_empty() or not seen.add(filled.settled_text()) { continue }
    titles.push(Title { text: title, strokes: matching.strokes_of(filled.before) })
  }

  titles.sort_by_int(title => title.strokes.size)
  Catalog { titles }
}

// Either the whole text is right, wherever the cursor is in it, or a gap is being filled between
// two pieces that are.
spec fn is_being_typed(title: Title, field: Field) -> Bool {
  chars = composed(title.text)
  is_typed_from(field.up_to_cursor() + field.after, chars)
    or (is_typed_from(field.up_to_cursor(), chars) and is_typed_from(field.after, chars))
}

type Placing = from_start | from_inside | absent

// The text after the cursor is looked for separately, anywhere in the title, so that a title stays
// among the matches while a gap in the middle of it is being filled. It may also just carry on from
// the cursor, which can be inside one of the title's syllables, as in 가|ㄴ도 for 간도.
spec fn placing(title: Title, typed: [Char], rest: [Char]) -> Placing {
  has_rest =
    is_match_anywhere(title.strokes, rest) or is_match_anywhere(title.strokes, typed + rest)
  if not has_rest { return :absent }
  if is_match_at(title.strokes, 0, typed) { return :from_start }
  if is_match_anywhere(title.strokes, typed) { :from_inside } else { :absent }
}

// The positions, among the first `count` titles, of those that are placed as wanted.
spec fn placed(titles: [Title], count: Int, typed: [Char], rest: [Char], wanted: Placing) -> [Int] {
  range_list(0, count)
    .filter(at => titles.get(at) is some(title) and placing(title, typed, rest) == wanted)
}

// The position of every title that matches the field, with those that match from their start first.
pub spec fn Catalog.matches(self, field: Field) -> [Int] {
  claim every position in result { 0 <= position < @titles.size }

  typed = simplified(spelled(field.up_to_cursor()))
  rest = simplified(spelled(field.after))
  placed(@titles, @titles.size, typed, rest, :from_start)
    + placed(@titles, @titles.size, typed, rest, :from_inside)
}

pub fn Catalog.search(self, field: Field) -> List<Size> {
  claim result == @matches(field)

  // A title that's being typed correctly is among the matches: in full or by initials, from any of
  // its characters, and wherever the cursor is.
  claim every position, title in @titles {
    if is_being_typed(title, field) { result.has(position) }
  }

  typed = matching.search_keys(field.up_to_cursor())
  rest = matching.search_keys(field.after)
  whole = typed + rest
  var from_start = List<Size>(), from_inside = List<Size>()
  for position, title in @titles {
    invariant from_start == placed(@titles, position, typed, rest, :from_start)
    invariant from_inside == placed(@titles, position, typed, rest, :from_inside)

    has_rest = matching.matches_anywhere(title.strokes, rest)
      or matching.matches_anywhere(title.strokes, whole)
    if not has_rest { continue }
    if matching.matches_at(title.strokes, 0, typed) {
      from_start.push(position)
    } else if matching.matches_anywhere(title.strokes, typed) {
      from_inside.push(position)
    }
  }

  prove every position, title in @titles {
    if is_being_typed(title, field) { from_start.has(position) or from_inside.has(position) }
  } by {
    matching.typed_text_matches(field.up_to_cursor(), composed(title.text))
    matching.typed_text_matches(field.after, composed(title.text))
    matching.typed_text_matches(field.up_to_cursor() + field.after, composed(title.text))
    matching.keys_join(field.up_to_cursor(), field.after)
    matching.beginning_is_typed(field.up_to_cursor(), field.after, composed(title.text))
    prove placing(title, typed, rest) != :absent
  }

  from_start + from_inside
}
