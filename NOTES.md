# Notes

## Open questions about the spec
- **Which keyboard?** The spec says "individual letters". We take the 33 letters of the standard
  two-set (dubeolsik) keyboard. A 12-key layout such as Cheonjiin is left to the app.
- **How many matches go in a reply?** One letter can match thousands of titles. A reply has one page
  of them and the total, and the rest are reached in the mode for choosing.
- **What does Backspace do just after a consonant has moved on?** It removes only the vowel, and the
  settled syllable stays settled: 간 and ㅏ make 가나, and Backspace leaves 가ㄴ, not 간.

## Rules that must always hold
1. Every letter that I type appears once, in the order that I typed it, however the syllables regroup.
2. My letters make the syllables that a Korean keyboard would make. A final consonant moves into the
   next syllable when a vowel follows.
3. Backspace in an unfinished syllable removes only the last letter that I typed.
4. Changing modes never loses or doubles a character.
5. A title that I'm typing correctly stays among the matches, even while a consonant is attached to
   the previous syllable.
6. When I choose a title, I get the one that was highlighted.
7. A key that's refused changes nothing, and nobody else's keys change my field.
