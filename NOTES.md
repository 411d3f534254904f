# Notes

## Open questions about the spec
- **Which keyboard?** The spec says "individual letters". We take the 33 letters of the standard
  two-set (dubeolsik) keyboard. A 12-key layout such as Cheonjiin is left to the app.
- **How many matches go in a reply?** One letter can match thousands of titles. A reply has one page
  of them and the total, and the rest are reached in the mode for choosing.
- **What does Backspace do just after a consonant has moved on?** It removes only the vowel, and the
  settled syllable stays settled: 간 and ㅏ make 가나, and Backspace leaves 가ㄴ, not 간.
- **Is the catalog's order a ranking?** We assume not, and suggest shorter titles first, so that one
  that's typed in full isn't buried under its sequels. If it's by popularity, that should win.
- **Is an emoji one character?** Backspace and the cursor go by code point, so in a title with 🇰🇷,
  Backspace leaves half of the flag. They could go by what a viewer sees as one character instead.
- **Should 英雄 or ㈜ be found by how it's read?** They're ignored, so 영웅 doesn't find 英雄, and 주대박
  doesn't find ㈜대박. A title with nothing else is only listed while there's nothing to search for.
  The catalog could give a reading beside each title.

## Rules that must always hold
1. Every letter that I type appears once, in the order that I typed it, however the syllables regroup.
2. My letters make the syllables that a Korean keyboard would make. A final consonant moves into the
   next syllable when a vowel follows.
3. Backspace in an unfinished syllable removes only the last letter that I typed.
4. Changing modes never loses or doubles a character.
5. A title that I'm typing correctly stays among the matches, even while a consonant is attached to
   the previous syllable.
6. When I choose a title, I get the one that was highlighted.
7. A key that's refused changes nothing, and nobody else's keys change my field.

## Other rules
- Two consonants pair up only as a final, so ㄱ and ㅅ alone stay two initials. ㄱ twice is never ㄲ.
- A double consonant is a letter of its own in a search too, so ㄱ doesn't find 꽃.
- A vowel that stands alone in a title has to be typed, even among initials: ㄴㅠㄱ finds 뉴ㅠ가, and
  ㄴㄱ doesn't. If it's a pair, such as ㅘ, its first letter is enough.
- A settled syllable is never reopened, by Backspace or by coming back to `hangul`.
- Asking for the current mode does nothing, and leaves the syllable unfinished.
- A move or a Backspace at the edge of the text or of the matches does nothing, and isn't an error.
- In `cursor` and `choose`, `type` and `space` are refused with `bad_key`, and not `wrong_mode`.
- The highlight starts at the first match each time that the mode changes to `choose`.
- The reply to `close` has the first page of matches and no highlight, even from `choose`.
- The text after the cursor may carry on from the text before it, or match separately, anywhere in
  the title. So a title that the whole text finds is found wherever the cursor is.
- A Hangul letter's conjoining and half-width forms count as that letter in a search. æ, œ and ß
  count as ae, oe and ss.
- A character that can't be typed, such as a Chinese one or an emoji, is ignored in a search. A field
  with nothing to search for matches every title.
- The text that `open` or `select` puts in a field is converted to NFC.
- A line that stops partway for 60 seconds closes the connection, with no reply.
- On a full server, a connection that hasn't sent a first line may lose its place to a new one.
- The catalog's blank lines, repeated titles, byte-order mark and space around a title are dropped.
- The server exits with 1 if the catalog can't be read, isn't UTF-8, or has a title with a control
  character or over 500 characters.
