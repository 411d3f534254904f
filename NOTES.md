# Notes

## Open questions about the spec
None.

## Rules that must always hold
1. Every letter that I type appears once, at the cursor and in the order that I typed it, however
   the syllables regroup. That includes the key that takes me back to typing.
2. My letters make the syllables that a Korean keyboard would make, whether I type them or press and
   close them on the number pad. A final consonant moves into the next syllable when a vowel
   follows.
3. Backspace in an unfinished syllable removes only the last letter that I typed.
4. Pressing never changes or takes back settled text.
5. Changing modes never loses or doubles a character, and I come back to the alphabet that I was
   last in, however often I've gone between `cursor` and `choose`.
6. A title that I'm typing or pressing correctly is among the matches after every key. That's so
   while a consonant is attached to the previous syllable, halfway through a letter, and whether I
   enter its lone ㅣ and ㅡ or leave any of them out.
7. The list never has a title twice, or a blank one, because of U+FEFF, U+200B, U+2060 or U+3164 at
   a line's ends.
8. When I choose a title, I get the one that was highlighted.
9. A key that's refused changes nothing. In `cursor` or `choose`, its error is the typing mode's,
   but my field stays in its mode, with its list and its highlight.
10. Every request that I send gets its one line of reply. Nobody else's keys change my field, and
    nobody's slow search holds mine up.

## Other rules

### Typing and editing
- Two consonants pair up only as a final, so ㄱ and ㅅ alone stay two initials. ㄱ twice is never ㄲ.
- Backspace just after a consonant has moved on removes only the vowel: 간 and ㅏ make 가나, and
  Backspace leaves 가ㄴ. But if that ㅏ is still open, nothing was settled, so it leaves 간.
- A settled syllable is never reopened, by Backspace or by coming back to `hangul`.
- Asking for the current mode does nothing, so it leaves the syllable unfinished.
- Backspace and the cursor go by code point, so Backspace can leave half of 🇰🇷.
- A move or a Backspace at the edge of the text or of the matches does nothing, and isn't an error.
  In `choose`, that Backspace still goes back to typing.
- The text that `open` or `select` puts in a field is converted to NFC.

### The number pad
- A third 2 doesn't continue two dots, so it closes them and opens another. Once dots are closed,
  Backspace removes them one at a time.
- Backspace doesn't reopen the letter that the removed one's first press closed.
- Whatever a press shows counts toward the 500 characters, be it a dot or a consonant. So the pad
  can't finish a 500th character such as 거, which passes through ㄱㆍ, or 않, which passes through
  안ㅅ, though `type` can.

### Searching and choosing
- A field with nothing to search for matches every title.
- A double consonant is a letter of its own in a search, so ㄱ doesn't find 꽃.
- A title's lone vowel, other than ㅣ or ㅡ, has to be typed even among initials: ㄴㅠㄱ finds 뉴ㅠ가,
  and ㄴㄱ doesn't.
- If that vowel is a pair in its usual form, such as ㅘ or ㅢ, its first letter is enough: 간ㅗ나 finds
  간ㅘ나. A pair's half-width or conjoining form counts as two separate letters, so with that ㅘ in
  the title, 간ㅗ나 doesn't find it, and ㅏ나 does.
- Otherwise, a Hangul letter's conjoining and half-width forms count as that letter, so those of ㅣ
  and ㅡ may be left out too. æ, œ and ß count as ae, oe and ss.
- A numeral that's a form of digits or Latin letters counts as them: ① as 1, and Ⅱ as ii, not 2.
- A symbol counts as nothing, even ㎞, ™ or ㈜, and so does an emoji or a Chinese character. None is
  found by how it's read, so 영웅 doesn't find 英雄.
- Open dots stand for a vowel to come, so a ㆍ in a title is skipped like punctuation, not pressed.
- While a syllable that spans the cursor is retyped, its title may not match until the last key.
- The highlight starts at the first match each time that the mode changes to `choose`.
- The reply to `close` has the first page of matches and no highlight, even from `choose`. They're
  the matches of the closed text, without those that an open letter had added.

### The server
- `type` or `press` with no character, or with more than one, is `bad_request`.
- A line that stops partway for 60 seconds closes the connection, with no reply.
- A search that's still going at the end of a shutdown, after about 3.5 seconds, gets no reply.
- On a full server, a connection that hasn't sent a first line may lose its place to a new one.
- The catalog's blank lines and repeated titles are dropped, once each line's ends are trimmed.
- The server exits with 1 if the catalog can't be read, isn't UTF-8, or has a title with a control
  character or over 500 characters.
