// The titles that can be suggested, and how they're loaded. The parts define which of them match a
// field, in what order, and then search for those.
part catalog/order, catalog/search, catalog/later_letters, proofs/catalog

import unicode
import ./correct_typing {
  beginning_is_typed, is_prefix, is_typed_from, keys_join, typed_text_matches,
}
import ./field { Field, OpenLetter, composed, fitted, unfitness }
import ./hangul { spelled }
import ./keypad { PadLetter }
import ./matching {
  begins_with_key, is_match_anywhere, is_match_at, leads_to, match_begins_with_key,
  matches_anywhere, matches_at,
}
import ./refusal { Refusal }
import ./simplifying { search_keys, simplified }
import ./strokes { Stroke, strokes_of, title_strokes }

// `text` is as the catalog gives it, so that an app can look the title up by it.
pub type Title { pub readonly text: Text, strokes: List<Stroke> }
  claim @strokes == title_strokes(composed(@text))
  // A title fits in a field, since it goes there when it's chosen.
  claim unfitness(@text) is none

// The shortest titles are first, so one that's typed in full isn't buried under its sequels.
pub type Catalog { pub readonly titles: List<Title> }
  claim every i in 1..@titles.size { @titles[i - 1].strokes.size <= @titles[i].strokes.size }
  claim has_no_repeats(@titles)

spec fn has_no_repeats(titles: [Title]) -> Bool {
  every j in 0..titles.size {
    every i in 0..j { composed(titles[i].text) != composed(titles[j].text) }
  }
}

pub data UnfitTitle { line_number: Int, reason: Refusal }

pub UnfitTitle is Shown {
  fn text(self) -> LogLine {
    if @reason is :field_full {
      "line {@line_number} of the catalog has over {field.max_size} characters"
    } else {
      "line {@line_number} of the catalog has a control character"
    }
  }
}

spec fn has_title(titles: [Title], text: Str) -> Bool {
  any title in titles { composed(title.text) == composed(text) }
}

// The line without the space around it, or any byte-order mark, zero-width space, word joiner or
// Hangul filler that's there.
fn trimmed(line: Str) -> Str {
  unicode.trim_where(
    line,
    char => char.is_space() or char is '\u{feff}' | '\u{200b}' | '\u{2060}' | '\u{3164}',
  )
}

// Reads a title from each line, and skips blank lines and repeats.
pub fn Catalog.parse(text: Str) -> Catalog fails UnfitTitle {
  spec listed = text.lines()

  // Every title in the file is loaded, and nothing else is.
  claim if succeeds {
    every line in listed {
      trimmed(line).is_empty() or has_title(result.titles, trimmed(line))
    }
  }

  claim if succeeds {
    every title in result.titles {
      not title.text.is_empty() and listed.any(line => trimmed(line) == title.text)
    }
  }

  // A file is only refused for a line that doesn't fit in a field.
  claim succeeds == every line in listed { unfitness(trimmed(line)) is none }

  var titles = List<Title>(), seen = Set<Text>()
  for index, line in text.lines() {
    invariant every done in listed[..index] {
      trimmed(done).is_empty() or has_title(titles, trimmed(done))
    }

    invariant every key in seen { titles.any(each => composed(each.text) == key.char_list()) }
    invariant every each in titles { seen.has(Text.from_chars(composed(each.text))) }
    invariant has_no_repeats(titles)

    title = trimmed(line)
    chars = fitted(title) catch reason { fail UnfitTitle { line_number: index + 1, reason } }
    if title.is_empty() or not seen.add(Text.from_chars(chars)) { continue }
    titles.push(Title { text: title, strokes: strokes_of(chars) })
  }

  titles.sort_by_int(title => title.strokes.size)
  Catalog { titles }
}
