// Finds the titles that match a field.
part of catalog

// Returns the positions of the titles that match the field, best first. It goes through the catalog
// once, and puts each match in its group. The catalog is sorted, so the groups need no sorting.
//
// It tells `count_work` how many strokes each title has, so that the caller can let other apps take
// a turn once enough have been searched.
pub fn Catalog.search(self, field: Field, count_work: fn(Size)) -> List<Size> {
  claim result == @matches(field)

  spec has_dots = field.searched_letter() is some(open) and open.letter.is_dots()

  // A title that's being typed correctly is among the matches: in full or by initials, from any of
  // its characters, and wherever the cursor is. `pressed_title_matches` says the same of one that's
  // halfway through a letter on the number pad.
  claim every position, title in @titles {
    if not has_dots and is_being_typed(title, field.up_to_cursor(), field.after) {
      result.has(position)
    }
  }

  shows_letter = not (field.searched_letter()?.letter.is_dots() else false)
  rest = search_keys(field.after)
  query = Query.new(search_keys(field.up_to_cursor()), rest)
  later = field.searched_letter()
    .map(open => LaterLetters.new(search_keys(open.stem()), later_keys(open), rest))
  var shown = Group {}, others = Group {}
  for position, title in @titles {
    invariant shown.from_start
      == if shows_letter { placed(@titles, position, query.typed, rest, :from_start) } else { [] }
    invariant shown.from_inside
      == if shows_letter { placed(@titles, position, query.typed, rest, :from_inside) } else { [] }
    invariant if field.searched_letter() is some(open) {
      others.from_start == placed_later(@titles, position, open, query.typed, rest, :from_start)
        and others.from_inside
          == placed_later(@titles, position, open, query.typed, rest, :from_inside)
    } else {
      others.from_start.is_empty() and others.from_inside.is_empty()
    }

    count_work(title.strokes.size)
    as_shown = if shows_letter { query.place(title) } else { :absent }
    if as_shown is not :absent {
      shown.add(position, as_shown)
    } else if later is some(letters) {
      others.add(position, letters.place(title))
    }
  }

  found = shown.from_start + shown.from_inside + others.from_start + others.from_inside
  prove every position, title in @titles {
    if not has_dots and is_being_typed(title, field.up_to_cursor(), field.after) {
      found.has(position)
    }
  } by {
    typed_title_is_placed(title, field.up_to_cursor(), field.after)
  }

  found
}

type Group { from_start: List<Size> = [], from_inside: List<Size> = [] }

fn Group.add(edit self, position: Size, place: Placing) {
  match place {
    :from_start => @from_start.push(position)
    :from_inside => @from_inside.push(position)
    :absent => {}
  }
}

type Query {
  typed: List<Char>,  // the keys before the cursor
  rest: List<Char>,   // those after it
  whole: List<Char>,
}
  claim @whole == @typed + @rest

fn Query.new(typed: [Char], rest: [Char]) -> Query { Query { typed, rest, whole: typed + rest } }

fn Query.place(self, title: Title) -> Placing {
  claim result == placing(title, @typed, @rest)

  has_rest = matches_anywhere(title.strokes, @rest) or matches_anywhere(title.strokes, @whole)
  if not has_rest { return :absent }
  if matches_at(title.strokes, 0, @typed) { return :from_start }
  if matches_anywhere(title.strokes, @typed) { :from_inside } else { :absent }
}
