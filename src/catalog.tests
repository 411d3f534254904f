fn Catalog.found(self, field: Field) -> List<Text> {
  @search(field, _ => {}).map(position => @titles[position].text)
}

fn found(titles: Str, typed: Str) -> List<Text> { Catalog.parse(titles).found(Field.new(typed)) }

// A byte-order mark, blank lines, repeats and the space around a title are dropped.
expect found("\u{feff}가\r\n\n  나 \n가\n\u{1100}\u{1161}\n다", "") == ["가", "나", "다"]
expect found("", "가").is_empty()

// Only four invisible marks are dropped. This one makes the heart an emoji.
expect found("사랑\u{2764}\u{fe0f}", "") == ["사랑\u{2764}\u{fe0f}"]

table Blank | text: Str {
  space     | " "
  tab       | "\t"
  wide      | "\u{3000}"
  order     | "\u{feff}"
  zero      | "\u{200b}"
  joiner    | "\u{2060}"
  filler    | "\u{3164}"
}

table Name | text: Str {
  empty    | ""
  plain    | "가나"
  order    | "가\u{feff}나"
  mixed    | "가\u{200b} \u{2060}\u{3164}나"
  longest  | "다"
}

data Line { before: List<Blank>, name: Name, after: List<Blank> }

test "whatever space and marks are around its titles, a catalog lists the same ones" (
  lines: List<Line>,
) {
  var text = "", titles = List<Text>()
  for line in lines {
    title = line.name.text.repeat(if line.name is :longest { 500 } else { 1 })
    for blank in line.before { text.add(blank.text) }
    text.add(title)
    for blank in line.after { text.add(blank.text) }
    text.add("\n")
    if not title.is_empty() { titles.push_unique(title) }
  }

  expect found(text, "").sorted() == titles.sorted()
}

// A decomposed title is found, and is given back as it was written.
expect found("\u{1112}\u{1161}\u{11ab}", "하") == ["\u{1112}\u{1161}\u{11ab}"]

expect Catalog.parse("가\n\n나\t1") fails UnfitTitle { line_number: 3, reason: :bad_text }
expect Catalog.parse("가".repeat(501)) fails UnfitTitle { line_number: 1, reason: :field_full }

test "titles that match from the start come first, then shorter ones, then earlier ones" {
  titles = "무한도전\n도전 골든벨\n정도전\n도전자\n도전기\n도깨비\n도전"
  expect found(titles, "도전") == ["도전", "도전자", "도전기", "도전 골든벨", "정도전", "무한도전"]
}

test "a title stays among the matches while its middle is typed" {
  catalog = Catalog.parse("무한도전\n무한상사\n정도전")
  var field = Field.new("도전")
  field.set_mode(:cursor)
  field.move_cursor(:home)
  expect catalog.found(field) == ["정도전", "무한도전"]

  field.set_mode(:hangul)
  for key in "ㅁㅜㅎㅏㄴ".chars {
    field.type_key(key)
    expect catalog.found(field) == ["무한도전"]
  }
}

test "the text after the cursor only starts inside a syllable if it carries on from the cursor" {
  var field = Field.new(each("ㄴ도", "도ㄴ도"))
  field.set_mode(:cursor)
  for _ in 0..2 { field.move_cursor(:left) }
  expect Catalog.parse("간도").found(field).is_empty()
}
