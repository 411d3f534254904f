// Why a title that's being typed or pressed correctly is in the list.
part of catalog

// A title that's being pressed correctly is among the matches, even halfway through a letter.
pub proof fn pressed_title_matches(catalog: Catalog, field: Field, wanted: PadLetter, at: Size) {
  require keypad.layout.has(wanted) and at < catalog.titles.size

  // These only suppose that there's enough memory, as a search does.
  require unicode.nfc(catalog.titles[at].text) returns _
  require if field.searched_letter() is some(open) {
    open.stem() returns _ and later_keys(open) returns _
  }

  spec title = catalog.titles[at]
  claim if field.searched_letter() is some(open)
      and is_being_pressed(title, open, wanted, field.after) {
    catalog.matches(field).has(at)
  }

  if field.searched_letter() is some(open) {
    spec typed = simplified(spelled(field.up_to_cursor()))
    spec rest = simplified(spelled(field.after))
    spec count = catalog.titles.size
    pressed_title_is_placed(title, open, wanted, field.after)
    is_in_its_places(catalog.titles, count, open, typed, rest, at)
  }
}

proof fn is_in_its_places(
  titles: [Title],
  count: Int,
  open: OpenLetter,
  typed: [Char],
  rest: [Char],
  at: Int,
) {
  require 0 <= at < count <= titles.size

  claim placed(titles, count, typed, rest, placing(titles[at], typed, rest)).has(at)
  claim placed_later(titles, count, open, typed, rest, later_placing(titles[at], open, typed, rest))
    .has(at)

  prove range_list(0, count)[at] == at
}

proof fn typed_title_is_placed(title: Title, before: [Char], after: [Char]) {
  claim if is_being_typed(title, before, after) {
    placing(title, simplified(spelled(before)), simplified(spelled(after))) != :absent
  }

  typed_text_matches(before, composed(title.text))
  typed_text_matches(after, composed(title.text))
  typed_text_matches(before + after, composed(title.text))

  // The whole text's keys are those of its two sides.
  keys_join(before, after)

  // If it's the whole text that's right, then so is its part before the cursor.
  beginning_is_typed(before, after, composed(title.text))
}

proof fn pressed_title_is_placed(title: Title, open: OpenLetter, wanted: PadLetter, after: [Char]) {
  require keypad.layout.has(wanted)

  spec stem = simplified(spelled(open.stem()))
  claim if is_being_pressed(title, open, wanted, after) {
    best_placing(title, stem, later_keys(open), simplified(spelled(after))) != :absent
  }

  typed_title_is_placed(title, open.stem() + wanted.keys(), after)
  keys_join(open.stem(), wanted.keys())
}
