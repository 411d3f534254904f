# Korean remote text entry

A TCP server that gives television apps one way to type Korean with a remote. An app opens a text
field and sends one key at a time. The server puts the letters together into syllables, and every
reply has the settled text, the unfinished syllable and the program titles that match.

## Running it

    stet build
    tmp/main --listen 127.0.0.1:9000 --catalog titles.txt

The catalog is a UTF-8 file with a title on each line, and is read once, at the start. titles.txt is
a small sample. There's no sign-in or encryption, so listen only where your apps are.

In another terminal, this sends four requests and prints the replies:

    bash -c 'exec 3<>/dev/tcp/127.0.0.1/9000
      printf "%s\n" "open 무" "type ㅎ" "mode choose" select >&3; head -n 4 <&3'

    {"mode":"hangul","settled":"무","unfinished":"","cursor":1,"matches":["무한도전","놀면 뭐하니?"],"total":2}
    {"mode":"hangul","settled":"무","unfinished":"ㅎ","cursor":1,"matches":["무한도전"],"total":1}
    {"mode":"choose","settled":"무ㅎ","unfinished":"","cursor":2,"matches":["무한도전"],"total":1,"skipped":0,"highlight":0}
    {"mode":"hangul","settled":"무한도전","unfinished":"","cursor":4,"matches":["무한도전"],"total":1,"chosen":"무한도전"}

## The protocol

A request is a line of UTF-8, which ends in LF or CR LF. Each gets one line of JSON, in order. A
connection has one field at a time, which holds up to 500 characters.

| Request | Modes | What it does |
|-|-|-|
| `open`, `open TEXT` | any | Starts a new field in `hangul` mode, with the cursor at its end |
| `mode NAME` | any | Changes to `hangul`, `latin`, `cursor` or `choose`, and settles the unfinished syllable |
| `type KEY` | hangul, latin | Types one of the mode's letters, a digit or an ASCII punctuation mark |
| `space` | hangul, latin | Types a space |
| `backspace` | all but choose | Removes the unfinished syllable's last letter, or else the character before the cursor |
| `left`, `right`, `home`, `end` | cursor | Moves the cursor |
| `up`, `down` | choose | Moves the highlight, and turns the page when it has to |
| `select` | choose | Replaces the text with the highlighted title, and goes back to `hangul` |
| `close` | any | Settles the text, gives it one last time, and closes the field but not the connection |

The Latin letters are `a` to `z` and `A` to `Z`. The Hangul letters are the 33 of the two-set
keyboard, from U+3131 to U+3163. Pairs such as ㅘ and ㄺ are typed as two letters.

    ㄱ ㄲ ㄴ ㄷ ㄸ ㄹ ㅁ ㅂ ㅃ ㅅ ㅆ ㅇ ㅈ ㅉ ㅊ ㅋ ㅌ ㅍ ㅎ
    ㅏ ㅐ ㅑ ㅒ ㅓ ㅔ ㅕ ㅖ ㅗ ㅛ ㅜ ㅠ ㅡ ㅣ

| In a reply | What it is |
|-|-|
| `mode` | The field's mode, or `closed` |
| `settled` | All of the text but the unfinished syllable |
| `unfinished` | The syllable that's being typed, or `""`. Show it at the cursor |
| `cursor` | How many code points of `settled` are before the cursor |
| `matches`, `total` | A page of up to 10 matching titles, and how many match in all |
| `highlight`, `skipped` | Only while choosing among matches: the highlighted one's index in `matches`, and how many are on earlier pages |
| `chosen` | Only after `select`: the title, as the catalog has it |
| `error` | Only if the request was refused. The rest of the reply shows the unchanged field |

The errors are `not_open`, `wrong_mode`, `bad_key` (which this mode can't type), `bad_text` (a
control character after `open`), `field_full` and `no_match`. Two more close the connection:
`bad_request`, for a line that isn't a command or is over 8,192 bytes, and `busy`, when the server
is full. A connection that's silent for 30 minutes is closed too. To carry on after that or a
restart, send `open` with the last text.

## Matching

Text is compared key by key, starting from any character of a title. Each syllable may be typed in
full or as its initial consonant, and the last may be partial. So 뭏, 무한ㄷ, ㅁㅎㄷㅈ, ㅁ한 and 도저
all find 무한도전. Spaces, punctuation, accents and capitals are ignored. Titles that match from their
start come first, then those with fewer letters, then those that are earlier in the catalog.

Each key searches the whole catalog, which takes 8 to 20 ms of one core for 100,000 titles. That can
double when there's text after the cursor, and `up`, `down` and `select` search twice.

## What's proved

**Typing**
- Spelled out as keys, the text gains exactly the key that was typed, at the cursor, however the
  syllables regroup.
- A letter that can finish or extend the unfinished syllable joins it. A vowel moves the last
  consonant of a final into the next syllable.
- Backspace in an unfinished syllable removes only its last letter.
- Changing modes or moving the cursor never loses, doubles or reorders a character.

**Searching**
- Every title in the catalog's text is loaded, once, and nothing else is. That text is only refused
  for a title that's too long or has a control character.
- A title that's being typed correctly is among the matches. It may be typed from any of its
  characters, with any syllables as just their initials, whichever syllables the keys are attached
  to, and wherever the cursor is. The two sides of the cursor may also be separate pieces of it.
- The matches are exactly the titles whose keys match, each once. Those that match from their start
  come first, and then those with fewer letters.

**Requests and replies**
- A line is read as a request if, and only if, it's that request's line in the table above.
- Each request does what the table says, or is refused with the error that applies. A refused one
  changes nothing, and a field never holds over 500 characters.
- A reply's mode, text, cursor, page, total and highlight are those of the field and its search, and
  its JSON says just that. `select` gives the title that was highlighted.
- Each line is carried out once, and its own reply is sent before the next is read. Only a line
  that's too long or isn't a command gets `bad_request`, and nothing is read after it.
- Reading a line as a request and carrying it out never panics. Carrying it out always ends, and
  can't reach another app's field.

The proofs suppose that there's enough memory. They stop at the calls that read and send a line, and
at the text that was read from the catalog's file.

## What's only tested

The proofs take these as given, so a mistake in one would leave them true:
- The tables of letters, and so the keys that spell each syllable. All 11,172 are tested.
- Which keys each mode accepts, on every character.
- Which characters a search ignores or simplifies, such as spaces, accents and capitals.
- The numbers 500 and 8,192, and the names of the modes, moves, errors and a reply's members.

Nothing is proved about these:
- That titles with equally many letters keep the catalog's order, and that one that's typed from its
  start never moves down the list.
- Starting up, reading the catalog's file, and the messages about a bad one.
- The connection: that each has a field of its own from one line to the next, the `busy` reply, the
  time limits and shutting down.
- Speed and memory. A script tries 100,000 titles and 100 apps, but sets no limit on either.

Whole sessions and matching are also compared with plain versions, which have their own tables.

## The code

From the bottom up, src/ has `letters` and `hangul` (the alphabet), `composer` (syllables), `field`
(modes and editing), `matching` and `catalog` (search), `protocol` and `session` (requests and
replies), and `talk` and `main` (the network). The lemmas about matching are in src/proofs/.
