# Korean remote text entry

A TCP server that gives television apps one way to type Korean with a remote. An app opens a text
field and sends one key at a time. The server puts the letters together into syllables, and every
reply has the settled text, the unfinished syllable and the program titles that match.

## Running it

    stet build
    tmp/main --listen 127.0.0.1:9000 --catalog titles.txt

The catalog is a UTF-8 file with a title on each line, and is read once, at the start. titles.txt is
a small sample. Space at either end of a line is dropped, and so are four invisible marks there, in
any mixture with it: U+FEFF (the byte-order mark), U+200B, U+2060 and U+3164. Inside a title they
stay.

There's no sign-in or encryption, so listen only where your apps are.

In another terminal, this sends four requests and prints the replies:

    bash -c 'exec 3<>/dev/tcp/127.0.0.1/9000
      printf "%s\n" "open 무" "type ㅎ" "mode choose" select >&3; head -n 4 <&3'

    {"mode":"hangul","settled":"무","unfinished":"","cursor":1,"matches":["무한도전","놀면 뭐하니?"],"total":2}
    {"mode":"hangul","settled":"무","unfinished":"ㅎ","cursor":1,"matches":["무한도전"],"total":1}
    {"mode":"choose","settled":"무ㅎ","unfinished":"","cursor":2,"matches":["무한도전"],"total":1,"skipped":0,"highlight":0}
    {"mode":"hangul","settled":"무한도전","unfinished":"","cursor":4,"matches":["무한도전"],"total":1,"chosen":"무한도전"}

## The protocol

A request is a line of UTF-8, which ends in LF or CR LF. Each gets one line of JSON, in order. A
connection has one field at a time, which holds up to 500 characters. U+2028 and U+2029 are sent as
`\u2028` and `\u2029`, so a reply is one line even to an app that splits at every Unicode line ending.

| Request | Modes | What it does |
|-|-|-|
| `open`, `open TEXT` | any | Starts a new field in `hangul` mode, with the cursor at its end |
| `mode NAME` | any | Changes to `hangul`, `latin`, `cursor` or `choose`, and settles the unfinished syllable |
| `type KEY` | any | Types one of the typing mode's letters, a digit or an ASCII punctuation mark |
| `press D` | any | Presses a digit, 0 to 9, on the number pad |
| `next` | hangul, latin | Closes the number pad's open letter, if there is one. Dots stay open |
| `space` | any | Types a space |
| `backspace` | any | Removes the open letter, or else the unfinished syllable's last, or else the character before the cursor |
| `left`, `right`, `home`, `end` | cursor | Moves the cursor |
| `up`, `down` | choose | Moves the highlight, and turns the page when it has to |
| `select` | choose | Replaces the text with the highlighted title, and goes back to `hangul` |
| `close` | any | Settles the text, gives it one last time, and closes the field but not the connection |

A field's *typing mode* is whichever of `hangul` and `latin` it was last in, so it's `hangul` after
`open` or `select`. In `cursor` and `choose`, `type`, `space` and `press` first change to it, as
`mode` would. So does `backspace` in `choose`, but not in `cursor`. There's one reply, for both steps.
What was settled stays settled, so a letter starts a new syllable, a press starts a new letter, and
Backspace removes a whole character. A key that's refused doesn't change the mode.

The Latin letters are `a` to `z` and `A` to `Z`. The Hangul letters are the 33 of the two-set
keyboard, from U+3131 to U+3163. Pairs such as ㅘ and ㄺ are typed as two letters.

    ㄱ ㄲ ㄴ ㄷ ㄸ ㄹ ㅁ ㅂ ㅃ ㅅ ㅆ ㅇ ㅈ ㅉ ㅊ ㅋ ㅌ ㅍ ㅎ
    ㅏ ㅐ ㅑ ㅒ ㅓ ㅔ ㅕ ㅖ ㅗ ㅛ ㅜ ㅠ ㅡ ㅣ

| In a reply | What it is |
|-|-|
| `mode` | The field's mode, or `closed` |
| `settled` | All of the text but what's unfinished |
| `unfinished` | The syllable that's being typed, or `""`. With a letter open, it can be several characters. Show it at the cursor |
| `cursor` | How many code points of `settled` are before the cursor |
| `matches`, `total` | A page of up to 10 matching titles, and how many match in all |
| `highlight`, `skipped` | Only while choosing among matches: the highlighted one's index in `matches`, and how many are on earlier pages |
| `chosen` | Only after `select`: the title, as the catalog has it |
| `error` | Only if the request was refused. The rest of the reply shows the unchanged field |

The errors are `not_open`, `wrong_mode`, `bad_key` (which the typing mode can't type or press),
`bad_text` (a control character after `open`), `field_full` and `no_match`. Two more close the
connection: `bad_request`, for a line that isn't a command or is over 8,192 bytes, and `busy`, when
the server is full. A connection that's silent for 30 minutes is closed too. To carry on after that
or a restart, send `open` with the last text.

## The number pad

Hangul is pressed as on a Korean phone (Cheonjiin). Repeating a consonant key, or any Latin one,
goes through its letters and then starts over. In `latin`, 0 and 1 type their digit at once.

    4 ㄱㅋㄲ  5 ㄴㄹ  6 ㄷㅌㄸ  7 ㅂㅍㅃ  8 ㅅㅎㅆ  9 ㅈㅊㅉ  0 ㅇㅁ
    2 abc2  3 def3  4 ghi4  5 jkl5  6 mno6  7 pqrs7  8 tuv8  9 wxyz9

Vowels are these sequences. 2 and 22 aren't letters yet, and show as one and two dots (ㆍ, U+318D).
ㅝ and ㅞ count as ㅜ and then ㅓ or ㅔ. Other pairs join as they do for `type`, so 2312 is ㅘ.

    1 ㅣ  12 ㅏ  121 ㅐ  122 ㅑ  1221 ㅒ
    21 ㅓ  211 ㅔ  221 ㅕ  2211 ㅖ  23 ㅗ  223 ㅛ
    3 ㅡ  32 ㅜ  322 ㅠ  3221 ㅝ  32211 ㅞ

The letter that's being pressed, or its dots, is *open*. It's shown as if `type` had sent it, but
settles nothing until it's closed.
- A press that doesn't continue it closes it and starts another, and `next` only closes it. There's
  no timer, so an app that wants one sends `next`.
- With dots open, `next` changes nothing, and isn't an error. But it closes any whole letter, since a
  pause after ㅣ can't be told from its end: 1, `next`, 2 gives ㅣ and a dot, and not ㅏ. So **only
  time the consonant and Latin keys.**
- Closing it leaves the field as `type` would have. Closed dots settle the syllable and stay in the
  text, where searches ignore them.
- Backspace removes all of it, except that ㅝ and ㅞ leave a closed ㅜ.
- Other requests close it first, unless they're refused or ask for the current mode.
- A press that would show over 500 characters, counting dots, is `field_full`.

## Matching

Text is compared key by key, starting from any character of a title. Each syllable may be typed in
full or as its initial consonant, and the last may be partial. So 뭏, 무한ㄷ, ㅁㅎㄷㅈ, ㅁ한 and 도저
all find 무한도전. Spaces, punctuation, accents and capitals are ignored. Titles that match from their
start come first, then those with fewer letters, then those that are earlier in the catalog.

A title may use ㅣ or ㅡ for a bar or a dash, so one that stands alone in a title may be typed or left
out: 뉴스속보 and 뉴스ㅣ속보 both find 뉴스ㅣ속보. Leaving out those at a title's beginning still matches
from its start, and they count among its letters either way. Other lone vowels, including ㅢ, have
to be typed, and a ㅣ or ㅡ in the field is never ignored.

While a letter is open, the titles that match it as it's shown come first (none, for dots). Then
come those that match any letter that it can still become without starting over, in the same order.
`mode choose` closes the letter, but keeps that list until the mode is left.

Each key searches the whole catalog, which takes 8 to 20 ms of one core for 100,000 titles. That can
double when there's text after the cursor, and `up`, `down` and `select` search twice. A press takes
up to about twice as long as `type`, or four times if the cursor is inside a syllable of nearly
every title. If every title has a lone vowel that the search reaches, such as a ㅣ for a bar, it takes
about three times as long, and up to six for a very short search.

A contrived search may be slow: 247 뷁 and ㅋ take about 20 s against 10,000 titles of 494 뷁. It
still gets its reply, and doesn't hold up other apps. After its first 20 ms, a search takes turns of
about 1 ms with the others on its core, so they share its time. A shutdown waits under 4 s for it.

## What's proved

**Typing**
- Spelled out as keys, the text gains exactly the key that was typed, at the cursor, however the
  syllables regroup.
- A letter that can finish or extend the unfinished syllable joins it. A vowel moves the last
  consonant of a final into the next syllable.
- Backspace in an unfinished syllable removes only its last letter.
- Changing modes or moving the cursor never loses, doubles or reorders a character.

**The number pad**
- A press continues the open letter or starts another, as the layout says. The text is then what
  typing that letter's keys would make, and `next` closes the letter without changing that text.
  With dots open, `next` changes nothing at all.
- A press never changes or takes back settled text.
- Backspace removes the whole open letter, and brings back what was there before it. Of ㅝ and ㅞ,
  it leaves the ㅜ.
- A title that's being pressed correctly is among the matches, even halfway through a letter.

**Going back to typing**
- Unless it's refused, a key that goes back to typing does the same as `mode` followed by that key.
  What it types goes in once, at the cursor.
- The typing mode is the alphabet that the field was last in. Only `mode hangul`, `mode latin`, `open`
  and `select` change it.

**Searching**
- Every title in the catalog's text is loaded, once, and nothing else is. That text is only refused
  for a title that's too long or has a control character. Trimming a line's ends is only tested.
- A title that's being typed correctly is among the matches, though maybe not on the first page. It
  may be typed from any of its characters, with any syllables as just their initials, with any of
  its lone ㅣ and ㅡ left out, and with a consonant still attached to the previous syllable. The cursor
  may be anywhere. While the number pad shows dots, they have to be the start of the title's next
  vowel.
- The matches are exactly the titles that match the text, each once. With the cursor inside the
  text, a title also matches if it has each side somewhere, in either order.
- Titles that match from their start come first, and then those with fewer letters. Only the text
  before the cursor counts for "from their start", so moving the cursor can reorder the list.
- While a letter is open, the titles that match it as it's shown come before those that match what
  it can become. Each group is in the order above, and `mode choose` keeps that list.

**Requests and replies**
- A line is read as a request if, and only if, it's that request's line in the table above.
- Each request does what the table says, or is refused with the error that applies. A refused one
  changes nothing, and a field never holds over 500 characters.
- A reply's mode, text, cursor, page, total and highlight are those of the field and its search, and
  its JSON says just that, before U+2028 and U+2029 are escaped. `select` gives the title that was
  highlighted.
- Each line is carried out once, and its own reply is sent before the next is read. Only a line
  that's too long or isn't a command gets `bad_request`, and nothing is read after it.
- Reading a line as a request and carrying it out never panics. Carrying it out always ends, and
  can't reach another app's field.

The proofs suppose that there's enough memory. They stop at the calls that read and send a line, and
at the text that was read from the catalog's file. They don't say how long a search takes, and
"always ends" leaves out its pauses for other apps.

## What's only tested

The proofs take these as given, so a mistake in one would leave them true:
- The tables of letters, and so the keys that spell each syllable. All 11,172 are tested.
- The number pad's layout: which presses make each letter, when a key starts over, and that only the
  letters that an open one can still become are searched for. Every letter's presses are tested.
- Which keys each mode accepts, on every character.
- What's dropped from the ends of a catalog's line, on drawn mixtures of space and the four marks.
- Which characters a search ignores or simplifies, such as spaces, accents and capitals, and that
  only ㅣ and ㅡ, in any of their forms, may be left out of a title.
- That escaping U+2028 and U+2029 leaves a reply on one line, and its decoded text unchanged.
- The numbers 500 and 8,192, and the names of the modes, moves, errors and a reply's members.

Nothing is proved about these:
- That titles with equally many letters keep the catalog's order.
- That a title never moves down the list while it's typed from its start with `type`. On the number
  pad, it can move down halfway through a letter.
- Starting up, reading the catalog's file, and the messages about a bad one.
- The connection: that each has a field of its own from one line to the next, the `busy` reply, the
  time limits and shutting down.
- Speed and memory. One script tries 100,000 titles and 100 apps, with no limit on either. Another
  checks, on a few long searches, that a lone vowel in the titles makes them at most five times as
  slow as an ASCII bar does.
- That a slow search gets its reply, and that other apps get theirs within a second meanwhile. A
  script tries that on one core, with 16 slow searches at once. slow/long_search.stet, which the
  gate doesn't run, tries the 20-second search above.

Whole sessions and matching are also compared with plain versions, which have their own tables.

## The code

From the bottom up, src/ has `letters` and `hangul` (the alphabet), `composer` (syllables), `keypad`
(the number pad's layout), `field` (modes and editing), `matching` and `catalog` (search),
`protocol` and `session` (requests and replies), `turn` (sharing a core), and `talk` and `main` (the
network). The lemmas about matching are in src/proofs/.
