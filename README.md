# Korean remote text entry

A TCP server that gives television apps one way to type Korean with a remote. An app opens a text
field and sends one key at a time. The server puts the letters together into syllables, and every
reply has the settled text, the unfinished syllable and the program titles that match.

## Running it

    stet build
    tmp/main --listen 127.0.0.1:9000 --catalog titles.txt

The catalog is a UTF-8 file with a title on each line, and is read once, at the start. titles.txt is
a small sample. There's no sign-in or encryption, so listen only where your apps are.

In another terminal, this sends four requests and prints the replies:

    bash -c 'exec 3<>/dev/tcp/127.0.0.1/9000
      printf "%s\n" "open 무" "type ㅎ" "mode choose" select >&3; head -n 4 <&3'

    {"mode":"hangul","settled":"무","unfinished":"","cursor":1,"matches":["무한도전","놀면 뭐하니?"],"total":2}
    {"mode":"hangul","settled":"무","unfinished":"ㅎ","cursor":1,"matches":["무한도전"],"total":1}
    {"mode":"choose","settled":"무ㅎ","unfinished":"","cursor":2,"matches":["무한도전"],"total":1,"skipped":0,"highlight":0}
    {"mode":"hangul","settled":"무한도전","unfinished":"","cursor":4,"matches":["무한도전"],"total":1,"chosen":"무한도전"}

## The protocol

A request is a line of UTF-8, which ends in LF or CR LF. Each gets one line of JSON, in order. A
connection has one field at a time, which holds up to 500 characters.

| Request | Modes | What it does |
|-|-|-|
| `open`, `open TEXT` | any | Starts a new field in `hangul` mode, with the cursor at its end |
| `mode NAME` | any | Changes to `hangul`, `latin`, `cursor` or `choose`, and settles the unfinished syllable |
| `type KEY` | hangul, latin | Types one of the mode's letters, a digit or an ASCII punctuation mark |
| `space` | hangul, latin | Types a space |
| `backspace` | all but choose | Removes the unfinished syllable's last letter, or else the character before the cursor |
| `left`, `right`, `home`, `end` | cursor | Moves the cursor |
| `up`, `down` | choose | Moves the highlight, and turns the page when it has to |
| `select` | choose | Replaces the text with the highlighted title, and goes back to `hangul` |
| `close` | any | Settles the text, gives it one last time, and closes the field but not the connection |

The Latin letters are `a` to `z` and `A` to `Z`. The Hangul letters are the 33 of the two-set
keyboard, from U+3131 to U+3163. Pairs such as ㅘ and ㄺ are typed as two letters.

    ㄱ ㄲ ㄴ ㄷ ㄸ ㄹ ㅁ ㅂ ㅃ ㅅ ㅆ ㅇ ㅈ ㅉ ㅊ ㅋ ㅌ ㅍ ㅎ
    ㅏ ㅐ ㅑ ㅒ ㅓ ㅔ ㅕ ㅖ ㅗ ㅛ ㅜ ㅠ ㅡ ㅣ

| In a reply | What it is |
|-|-|
| `mode` | The field's mode, or `closed` |
| `settled` | All of the text but the unfinished syllable |
| `unfinished` | The syllable that's being typed, or `""`. Show it at the cursor |
| `cursor` | How many code points of `settled` are before the cursor |
| `matches`, `total` | A page of up to 10 matching titles, and how many match in all |
| `highlight`, `skipped` | Only while choosing among matches: the highlighted one's index in `matches`, and how many are on earlier pages |
| `chosen` | Only after `select`: the title, as the catalog has it |
| `error` | Only if the request was refused. The rest of the reply shows the unchanged field |

The errors are `not_open`, `wrong_mode`, `bad_key` (which this mode can't type), `bad_text` (a
control character after `open`), `field_full` and `no_match`. Two more close the connection:
`bad_request`, for a line that isn't a command or is over 8,192 bytes, and `busy`, when the server
is full. A connection that's silent for 30 minutes is closed too. To carry on after that or a
restart, send `open` with the last text.

## Matching

Text is compared key by key, starting from any character of a title. Each syllable may be typed in
full or as its initial consonant, and the last may be partial. So 뭏, 무한ㄷ, ㅁㅎㄷㅈ, ㅁ한 and 도저
all find 무한도전. Spaces, punctuation, accents and capitals are ignored. Titles that match from their
start come first, then those with fewer letters, then those that are earlier in the catalog.

Each key searches the whole catalog, which takes about 8 ms of one core for 100,000 titles.

## What's proved

- Spelled out as keys, the text gains exactly the key that was typed, at the cursor, however the
  syllables regroup.
- A vowel moves the last consonant of a final into the next syllable.
- Backspace in an unfinished syllable removes only its last letter.
- Changing modes or moving the cursor never loses, doubles or reorders a character.
- With the cursor at the end, a search finds every loaded title whose keys begin with the field's
  keys, whichever syllables they're attached to.
- `select` gives the title that the field's reply highlights.
- A refused request changes nothing, and a field never holds over 500 characters.

The rest is only tested. That includes the tables of letters (on all 11,172 syllables), which keys
each mode accepts, reading the catalog, that each request calls the right function, and how a field
and its matches are written in a reply. In matching, it includes initials, matches inside a title or
around the cursor, the characters that are ignored, that other titles don't match, and that a title
that's typed from its start never moves down the list.

## The code

From the bottom up, src/ has `letters` and `hangul` (the alphabet), `composer` (syllables), `field`
(modes and editing), `matching` and `catalog` (search), `protocol` and `session` (requests and
replies), and `talk` and `main` (the network).
