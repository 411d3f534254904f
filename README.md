# Korean remote text entry

This is a TCP server that gives television apps one way to type Korean with a remote, and to find a
program by part of its title. An app opens a text field and sends one key at a time. The server puts
the letters together into syllables, and every reply has the settled text, the unfinished syllable
and the titles that match.

To try it, read [Running it](#running-it). To write an app, read [The protocol](#the-protocol) and
the three sections after it. The last sections say [what's proved](#whats-proved),
[what's only tested](#whats-only-tested) and [where things are in the code](#the-code).

## Running it

Build the server, and start it with the sample catalog of titles:

    stet build
    tmp/main --listen 127.0.0.1:9000 --catalog titles.txt

In another terminal, open a field that says 무, type ㅎ, and choose the title that this finds:

    bash -c 'exec 3<>/dev/tcp/127.0.0.1/9000
      printf "%s\n" "open 무" "type ㅎ" "mode choose" select >&3; head -n 4 <&3'

Each of the four requests gets a reply:

    {"mode":"hangul","settled":"무","unfinished":"","cursor":1,"matches":["무한도전","놀면 뭐하니?"],"total":2}
    {"mode":"hangul","settled":"무","unfinished":"ㅎ","cursor":1,"matches":["무한도전"],"total":1}
    {"mode":"choose","settled":"무ㅎ","unfinished":"","cursor":2,"matches":["무한도전"],"total":1,"skipped":0,"highlight":0}
    {"mode":"hangul","settled":"무한도전","unfinished":"","cursor":4,"matches":["무한도전"],"total":1,"chosen":"무한도전"}

The catalog is a UTF-8 file with a title on each line, and is read once, at the start. Space at
either end of a line is dropped, and so are four invisible marks there, in any mixture with it:
U+FEFF (the byte-order mark), U+200B, U+2060 and U+3164. Inside a title they stay.

There's no sign-in or encryption, so listen only where your apps are.

## The protocol

A request is a line of UTF-8, which ends in LF or CR LF. Each gets one line of JSON, in order. A
connection has one field at a time, which holds up to 500 characters. U+2028 and U+2029 are sent as
`\u2028` and `\u2029`, so a reply is one line even to an app that splits at every Unicode line
ending.

| Request | Modes | What it does |
|-|-|-|
| `open`, `open TEXT` | any | Starts a new field in `hangul` mode, with the cursor at its end |
| `mode NAME` | any | Changes to `hangul`, `latin`, `cursor` or `choose`, and settles the unfinished syllable |
| `type KEY` | any | Types one of the typing mode's letters, a digit or an ASCII punctuation mark |
| `press D` | any | Presses a digit, 0 to 9, on the number pad |
| `next` | hangul, latin | Closes the number pad's open letter, if there is one. Dots stay open |
| `space` | any | Types a space |
| `backspace` | any | Removes the open letter, or else the unfinished syllable's last, or else the character before the cursor |
| `left`, `right`, `home`, `end` | cursor | Moves the cursor |
| `up`, `down` | choose | Moves the highlight, and turns the page when it has to |
| `select` | choose | Replaces the text with the highlighted title, and goes back to `hangul` |
| `close` | any | Settles the text, gives it one last time, and closes the field but not the connection |

A field's *typing mode* is whichever of `hangul` and `latin` it was last in, so it's `hangul` after
`open` or `select`. In `cursor` and `choose`, `type`, `space` and `press` first change to it, as
`mode` would. So does `backspace` in `choose`, but not in `cursor`. There's one reply, for both
steps. What was settled stays settled, so a letter starts a new syllable, a press starts a new
letter, and Backspace removes a whole character. A key that's refused doesn't change the mode.

The Latin letters are `a` to `z` and `A` to `Z`. The Hangul letters are the 33 of the two-set
keyboard, from U+3131 to U+3163. Pairs such as ㅘ and ㄺ are typed as two letters.

    ㄱ ㄲ ㄴ ㄷ ㄸ ㄹ ㅁ ㅂ ㅃ ㅅ ㅆ ㅇ ㅈ ㅉ ㅊ ㅋ ㅌ ㅍ ㅎ
    ㅏ ㅐ ㅑ ㅒ ㅓ ㅔ ㅕ ㅖ ㅗ ㅛ ㅜ ㅠ ㅡ ㅣ

| In a reply | What it is |
|-|-|
| `mode` | The field's mode, or `closed` |
| `settled` | All of the text but what's unfinished |
| `unfinished` | The syllable that's being typed, or `""`. With a letter open, it can be several characters. Show it at the cursor |
| `cursor` | How many code points of `settled` are before the cursor |
| `matches`, `total` | A page of up to 10 matching titles, and how many match in all |
| `highlight`, `skipped` | Only while choosing among matches: the highlighted one's index in `matches`, and how many are on earlier pages |
| `chosen` | Only after `select`: the title, as the catalog has it |
| `error` | Only if the request was refused. The rest of the reply shows the unchanged field |

The errors are `not_open`, `wrong_mode`, `bad_key` (which the typing mode can't type or press),
`bad_text` (a control character after `open`), `field_full` and `no_match`. Two more close the
connection: `bad_request`, for a line that isn't a command or is over 8,192 bytes, and `busy`, when
the server is full. A connection that's silent for 30 minutes is closed too. To carry on after that
or a restart, send `open` with the last text.

## The number pad

Hangul is pressed as on a Korean phone (Cheonjiin). Repeating a consonant key, or any Latin one,
goes through its letters and then starts over. In `latin`, 0 and 1 type their digit at once.

    4 ㄱㅋㄲ  5 ㄴㄹ  6 ㄷㅌㄸ  7 ㅂㅍㅃ  8 ㅅㅎㅆ  9 ㅈㅊㅉ  0 ㅇㅁ
    2 abc2  3 def3  4 ghi4  5 jkl5  6 mno6  7 pqrs7  8 tuv8  9 wxyz9

Vowels are these sequences. 2 and 22 aren't letters yet, and show as one and two dots (ㆍ, U+318D).
ㅝ and ㅞ count as ㅜ and then ㅓ or ㅔ. Other pairs join as they do for `type`, so 2312 is ㅘ.

    1 ㅣ  12 ㅏ  121 ㅐ  122 ㅑ  1221 ㅒ
    21 ㅓ  211 ㅔ  221 ㅕ  2211 ㅖ  23 ㅗ  223 ㅛ
    3 ㅡ  32 ㅜ  322 ㅠ  3221 ㅝ  32211 ㅞ

The letter that's being pressed, or its dots, is *open*. It's shown as if `type` had sent it, but
settles nothing until it's closed.
- A press that doesn't continue it closes it and starts another, and `next` only closes it. There's
  no timer, so an app that wants one sends `next`.
- With dots open, `next` changes nothing, and isn't an error. But it closes any whole letter, since a
  pause after ㅣ can't be told from its end: 1, `next`, 2 gives ㅣ and a dot, and not ㅏ. So **only
  time the consonant and Latin keys.**
- Closing it leaves the field as `type` would have. Closed dots settle the syllable and stay in the
  text, where searches ignore them.
- Backspace removes all of it, except that ㅝ and ㅞ leave a closed ㅜ.
- Other requests close it first, unless they're refused or ask for the current mode.
- A press that would show over 500 characters, counting dots, is `field_full`.

## Matching

Text is compared key by key, starting from any character of a title. Each syllable may be typed in
full or as its initial consonant, and the last may be partial. So 뭏, 무한ㄷ, ㅁㅎㄷㅈ, ㅁ한 and 도저
all find 무한도전. Spaces, punctuation, accents and capitals are ignored. Titles that match from their
start come first, then those with fewer letters, then those that are earlier in the catalog.

With the cursor inside the text, a title matches if the whole text finds it, or if each side of the
cursor finds it somewhere, in either order. Only the text before the cursor counts for matching from
the start, so moving the cursor can reorder the list.

A title may use ㅣ or ㅡ for a bar or a dash, so one that stands alone in a title may be typed or left
out: 뉴스속보 and 뉴스ㅣ속보 both find 뉴스ㅣ속보. Leaving out those at a title's beginning still matches
from its start, and they count among its letters either way. Other lone vowels, including ㅢ, have
to be typed, and a ㅣ or ㅡ in the field is never ignored.

While a letter is open, the titles that match it as it's shown come first (none, for dots). Then
come those that match any letter that it can still become without starting over, in the same order.
`mode choose` closes the letter, but keeps that list until the mode is left.

## How long a request takes

Each key searches the whole catalog, which takes 8 to 20 ms of one core for 100,000 titles. Some
requests take longer:

| When | How long it takes |
|-|-|
| There's text after the cursor | Up to twice as long |
| The request is `up`, `down` or `select` | Twice as long, since it searches twice |
| The request is a press | Up to about twice as long as `type`, or four times if the cursor is inside a syllable of nearly every title |
| Every title has a lone vowel that the search reaches, such as a ㅣ for a bar | About three times as long, and up to six for a very short search |

A contrived search may be slow: 247 뷁 and ㅋ take about 20 s against 10,000 titles of 494 뷁. It
still gets its reply, and doesn't hold up other apps. After its first 20 ms, a search takes turns of
about 1 ms with the others on its core, so they share its time. A shutdown waits under 4 s for it.

## What's proved

`stet prove` proves these for every text, key and catalog. `stet prove --list-claims` gives the
exact claims.

**Typing never loses a letter.** Each key that's accepted goes in once, at the cursor, however the
syllables regroup. A letter joins the unfinished syllable if it can, a vowel takes a final's last
consonant into the next one, and Backspace in an unfinished syllable removes only its last letter.
Changing modes or moving the cursor never loses, doubles or reorders a character, and a key that
goes back to typing uses the alphabet that the field was last in.

**The number pad gives the same text as typing its letters would.** A press never changes or takes
back settled text. `next` and Backspace treat the open letter as described above.

**A title that's being entered correctly stays among the matches,** though maybe not on the first
page. It may be typed from any of its characters, with any syllables as just their initials and any
lone ㅣ or ㅡ left out. A consonant may still be attached to the previous syllable, a letter may be
half pressed, and the cursor may be anywhere.

**The list is the right one.** Every title in the catalog's text is loaded once, and that text is
only refused for a title that's too long or has a control character. The matches are exactly the
titles that match, each once, and they're in the order given under "Matching", apart from how ties
are broken.

**Each request does what the protocol's table says,** or is refused with the error that applies and
changes nothing. A field never holds over 500 characters, `select` gives the title that was
highlighted, and the reply shows the field and its matches as they are.

**Each line is carried out once, and gets its own reply** before the next is read. Only a line
that's too long or isn't in the protocol's table gets `bad_request`. Reading a request and carrying
it out never panics. Carrying it out can't reach another app's field, and always ends, leaving aside
its waits for other apps' turns.

The proofs suppose that there's enough memory. They stop at the calls that read and send a line, and
at the text that was read from the catalog's file.

## What's only tested

`stet test --scripts` runs the tests. They compare whole sessions and matching with plain versions
that have their own tables, and they try the built server on real sockets.

**The proofs take the tables and definitions as given,** so a mistake in one would leave them true.
The tests check the keys of all 11,172 syllables, the presses of every letter on the number pad and
what each can still become, and which characters each alphabet accepts. They also check which
characters a search ignores, simplifies or lets a viewer leave out, and what's trimmed from the ends
of a catalog's line. The numbers 500 and 8,192, the names in requests and replies, and the escaping
of U+2028 and U+2029 are only tested too.

**Two things about the order aren't proved.** Titles with equally many letters keep the catalog's
order, and a title never moves down the list while it's typed from its start with `type`. On the
number pad, it can move down halfway through a letter.

**Running the server is only tested.** That covers starting up, reading the catalog's file and the
messages about a bad one. It also covers each connection keeping a field of its own from one line to
the next, the `busy` reply, the time limits and shutting down.

**Speed and memory aren't proved.** One script tries 100,000 titles and 100 apps, with no limit on
time or memory. Another checks, on a few long searches, that a lone vowel in the titles makes them
at most five times as slow as an ASCII bar does. It also checks that a slow search gets its reply,
and that other apps get theirs within a second beside 16 slow searches on one core.
slow/long_search.stet tries the 20-second search above, and has to be run by hand.

## The code

These are the modules in src/, from the bottom up. NOTES.md has the rules that a change has to keep.

| Modules | What they do |
|-|-|
| `letters`, `hangul`, `composer` | Describe the alphabet, and put letters together into syllables |
| `keypad` | Lays out the number pad |
| `field` | Holds the text, the cursor and the mode, and edits them |
| `simplifying`, `strokes` | Turn text and titles into the keys that a search compares |
| `matching` | Decides whether some keys match one title |
| `correct_typing` | Defines what the claims mean by typing a title correctly |
| `catalog` | Loads the titles. Its parts in src/catalog/ define the list's order, and search |
| `protocol`, `refusal`, `session` | Read a request, carry it out and write the reply |
| `turn`, `talk`, `main` | Share a core between apps, handle a connection and start the server |

The lemmas are in src/proofs/. A module's tests are beside it. drawn_titles.tests and
drawn_sessions.tests try whole sessions at random, with the plain version in plain_field.tests, and
they drive a session by helpers.tests. The scripts in test/ share test/apps.stet.
