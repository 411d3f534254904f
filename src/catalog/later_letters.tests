import ../matching { Piece, all_texts, bar_pieces, common_pieces, plain_matches }

fn expect_best_ending(stems: [List<Piece>], endings: [Str], titles: [List<Piece>]) {
  loaded = titles.map(title => {
    chars = title.map(piece => piece.char)
    Title { text: Text.from_chars(chars), strokes: strokes_of(chars) }
  })

  for stem in stems {
    keys = stem.map(piece => piece.keys).join("")
    together = LaterLetters.new(keys.char_list(), endings.map(ending => ending.char_list()), [])
    for i, title in titles {
      place = together.place(loaded[i])
      starts = List.filled_by(title.size + 1, at => {
        endings.any(ending => plain_matches("{keys}{ending}", title[at..]))
      })

      expect (place is :from_start) == starts[0] and (place is not :absent) == starts.has(true)
    }
  }
}

test "several endings at once place a title as the best of them does alone" {
  set_time_limit(120s)
  endings = each(["ㅏ", "ㅗ"], ["ㅅ", "a"], ["ㅗㅏ", "ㄱㅅ"], ["ㄱ", ""])
  expect_best_ending(all_texts([:g, :a, :go, :s], 3), endings, all_texts(common_pieces, 3))
}

test "several endings at once do so on titles with bars and dashes too" {
  set_time_limit(120s)
  endings = each(["ㅣ", "ㅏ"], ["ㄴ", "ㄱ"], ["ㅡㄱ", "ㄱㅣ"], ["ㄱ", ""])
  expect_best_ending(all_texts([:g, :bar, :dash], 3), endings, all_texts(bar_pieces, 4))
}
