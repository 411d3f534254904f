# Notes

## Open questions about the spec
None.

## Rules that must always hold
1. Every letter that I type appears once, in the order that I typed it, however the syllables regroup.
2. My letters make the syllables that a Korean keyboard would make. A final consonant moves into the
   next syllable when a vowel follows.
3. Backspace in an unfinished syllable removes only the last letter that I typed.
4. Changing modes never loses or doubles a character.
5. A title that I'm typing correctly stays among the matches, even while a consonant is attached to
   the previous syllable.
6. When I choose a title, I get the one that was highlighted.
7. A key that's refused changes nothing, and nobody else's keys change my field.
8. A title that I'm pressing correctly is among the matches after every press, even halfway through
   a letter.
9. Once its letter is closed, the number pad gives the same text as typing those letters would.
10. Pressing never changes or takes back settled text.
11. The key that takes me back to typing goes in once, at the cursor.
12. I come back to the alphabet that I was last in, however often I've gone between `cursor` and
    `choose`.
13. The list never has a title twice, or a blank one, because of U+FEFF, U+200B, U+2060 or U+3164 at
    a line's ends.
14. A title that I'm typing or pressing correctly stays among the matches, whether I enter its lone
    ㅣ and ㅡ or leave any of them out.
15. Every request that I send gets its one line of reply, and nobody's slow search holds mine up.
16. A key that's refused doesn't go back to typing. The error is the typing mode's, and my field
    stays in `cursor` or `choose`, with its list and its highlight.

## Other rules
- `type` takes the 33 letters of the two-set (dubeolsik) keyboard, and `press` is Cheonjiin.
- A reply has a page of 10 matches and the total. The rest are reached in `choose`.
- Backspace just after a consonant has moved on removes only the vowel: 간 and ㅏ make 가나, and
  Backspace leaves 가ㄴ. But if that ㅏ is still open, nothing was settled, so it leaves 간.
- The catalog's order isn't a ranking. Shorter titles come first, and it only breaks ties.
- Backspace and the cursor go by code point, so Backspace can leave half of 🇰🇷.
- 英雄 and ㈜ aren't found by how they're read, so 영웅 doesn't find 英雄.
- Two consonants pair up only as a final, so ㄱ and ㅅ alone stay two initials. ㄱ twice is never ㄲ.
- A double consonant is a letter of its own in a search too, so ㄱ doesn't find 꽃.
- A vowel other than ㅣ or ㅡ that stands alone in a title has to be typed, even among initials: ㄴㅠㄱ
  finds 뉴ㅠ가, and ㄴㄱ doesn't. If it's a pair, such as ㅘ or ㅢ, its first letter is enough.
- A settled syllable is never reopened, by Backspace or by coming back to `hangul`.
- Asking for the current mode does nothing, and leaves the syllable unfinished and the letter open.
- A third 2 doesn't continue two dots, so it closes them and opens another. Once dots are closed,
  Backspace removes them one at a time.
- Open dots stand for a vowel to come, so a ㆍ in a title is skipped like punctuation, not pressed.
- Backspace doesn't reopen the letter that the removed one's first press closed.
- `press` with no character, or with more than one, is `bad_request`, as it is for `type`.
- A move or a Backspace at the edge of the text or of the matches does nothing, and isn't an error.
  In `choose`, that Backspace still goes back to typing.
- In `cursor` and `choose`, `type`, `space` and `press` go back to the typing mode, and so does
  Backspace in `choose`. The key doesn't pick the alphabet, so after `hangul`, `type a` is `bad_key`.
- Whatever a press shows counts toward the 500 characters, be it a dot or a consonant. So the pad
  can't finish a 500th character such as 거, which passes through ㄱㆍ, or 않, which passes through
  안ㅅ, though `type` can.
- The highlight starts at the first match each time that the mode changes to `choose`.
- The reply to `close` has the first page of matches and no highlight, even from `choose`. They're
  the matches of the closed text, without those that an open letter had added.
- Dots that `mode` or `close` closes stay in the text, so `close` can give the app 오징ㅇㆍ.
- While a syllable that spans the cursor is retyped, its title may not match until the last key.
- The text after the cursor may carry on from the text before it, or match separately, anywhere in
  the title. So a title that the whole text finds is found wherever the cursor is.
- A Hangul letter's conjoining and half-width forms count as that letter in a search, so those of
  ㅣ and ㅡ may be left out too. æ, œ and ß count as ae, oe and ss.
- A numeral that's a form of digits or Latin letters counts as them in a search: ① as 1, and Ⅱ as ii,
  not 2. A symbol counts as nothing, even ㎞ or ™, and so does a Chinese character or an emoji.
- A field with nothing to search for matches every title.
- The text that `open` or `select` puts in a field is converted to NFC.
- A line that stops partway for 60 seconds closes the connection, with no reply.
- A search that's still going at the end of a shutdown, after about 3.5 seconds, gets no reply.
- On a full server, a connection that hasn't sent a first line may lose its place to a new one.
- The catalog's blank lines and repeated titles are dropped, once each line's ends are trimmed.
- The server exits with 1 if the catalog can't be read, isn't UTF-8, or has a title with a control
  character or over 500 characters.
