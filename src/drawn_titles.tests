// Titles that are drawn at random, and then typed or pressed correctly.
import ./catalog { Catalog }
import ./hangul
import ./helpers { App }
import ./plain_field { plain_pad }

type SyllableCode = Int where 0xac00 <= it <= 0xd7a3

table Bar | char: Char {
  upright | 'ㅣ'
  flat    | 'ㅡ'
}

// A character of a title, and how the viewer enters it.
data Piece {
  code: SyllableCode,
  bar: Bar?,             // which takes the syllable's place
  has_space: Bool,       // The title has a space after it, which the viewer leaves out.
  is_shortened: Bool,    // A syllable is cut to its initial, and a bar to nothing.
  has_slip: Bool,        // The viewer begins with a wrong letter, and takes it back.
  joins_pair: Bool,      // ㅝ or ㅞ is pressed as one letter, and not as two.
  closes_initial: Bool,  // `next` follows the initial, though its vowel would close it.
}

type Pieces = List<Piece> where 1 <= it.size <= 8

fn Piece.char(self) -> Char {
  @bar?.char else Char.of(u32(@code)) else panic("not a character")
}

// The keys that the viewer types.
fn Piece.keys(self) -> List<Char> {
  keys = hangul.spelling(@char())
  if not @is_shortened { keys } else if @bar is none { [keys[0]] } else { [] }
}

// The same keys, as the number pad's letters.
fn Piece.pad_letters(self) -> List<Text> {
  var letters = @keys().map(key => "{key}")
  if @joins_pair and letters is [_, "ㅜ", "ㅓ" | "ㅔ", ..] { letters[1] += letters.remove(2) }
  letters
}

// Most drawn titles have bars, and most real ones have none, so each is tried both ways.
fn with_and_without_bars(pieces: [Piece]) -> List<List<Piece>> {
  [copy pieces, pieces.map(piece => Piece { ..piece, bar: none })]
}

fn title_of(pieces: [Piece]) -> Text {
  words = pieces.map(piece => "{piece.char()}{if piece.has_space { " " } else { "" }}")
  words.join("").trim()
}

// The other titles are beginnings and endings of this one, as many as fill a page.
test "a title stays on the page at every key, and never moves down it" (drawn: Pieces) {
  for pieces in with_and_without_bars(drawn) {
    title = title_of(pieces)
    var titles = [title] + List.filled_by(min(pieces.size, 7), i => title_of(pieces[..i]))
    titles += List.filled_by(min(pieces.size, 4), i => title_of(pieces[i..]))

    var app = App(Catalog.parse(titles.join("\n")))
    var place = app.ask("open").matches.find(title) else panic("not suggested")
    for piece in pieces {
      for key in piece.keys() {
        if piece.has_slip { _ = app.ask("type ㅎ, backspace") }
        new_place = app.ask("type {key}").matches.find(title) else panic("the title was lost")
        expect new_place <= place
        place = new_place
      }
    }

    _ = app.ask("mode choose")
    for _ in 0..place { _ = app.ask("down") }
    expect app.ask("select").chosen == title
  }
}

test "a title matches at every key and press, and pressing gives what typing does" (drawn: Pieces) {
  pad = plain_pad("hangul")
  for pieces in with_and_without_bars(drawn) {
    title = title_of(pieces)
    var typing = App(Catalog.parse(title)), pressing = copy typing
    for piece in pieces {
      if piece.has_slip { _ = pressing.ask("press 8, press 8, backspace") }
      letters = piece.pad_letters()
      for i, letter in letters {
        digits = pad.keys().first_where(each => pad[each] == letter) else panic("not on the pad")
        for digit in digits.chars { expect pressing.ask("press {digit}").matches == [title] }

        typed = letter.char_list().map(key => typing.ask("type {key}"))
        expect typed.all(reply => reply.matches == [title])
        if i > 0 or letters.size == 1 or piece.closes_initial {
          expect pressing.ask("next") == typed.last()
        }
      }
    }
  }
}
