# Reviews

The owner has settled questions 1 to 12. The program was changed for 6, 7, 9, 12 and the `next` in
10, and the rest stand as they were. README.md and NOTES.md say what holds today.

## 2027-01-07, at 26354ff

**No bug was found.**

### What was tried
All of it was on the built server, over TCP.
- About 214,000 random requests, in every mode and in nearly full fields, on 40 catalogs. Each reply
  was the same as that of a separate model in Python. Each title was also pressed in full on the
  number pad, and was then in the list to choose from.
- Lines that were empty, cut short, not UTF-8, like HTTP, sent a byte at a time, or of 8,192 and
  8,193 bytes, and the server's own reply as a request.
- 200 apps at once beside one that never reads, 4,001 queued requests, a stop while busy, a restart,
  and a second server on the same port.
- Catalogs that were empty, cut short, in UTF-16, joined to themselves, reached through a link, or
  rewritten while in use. Titles with full-width, half-width, old and accented letters, and symbols.
- With 100,000 titles, a key took 12 to 24 ms. A million loaded in 6 s and 430 MB.

### For the owner to decide
These follow from the notes or look deliberate, but could hurt a viewer. The first three use
titles.txt.
1. **Should moving the cursor reorder the list?** `open 도전` gives 도전 골든벨, 정도전, 무한도전. After
   `mode cursor`, `home`, it's 정도전, 무한도전, 도전 골든벨, so the title that starts with 도전 is last.
   Only the text before the cursor counts for "from their start". README.md's "Matching" doesn't
   say so.
2. **Should the two sides of the cursor match in any order?** `open 전무`, `mode cursor`, `left`
   matches 무한도전. So does 무무, whose two sides both match its one 무.
3. **Should a double consonant be found by its single one?** `open ㄱㅂㄷ` doesn't find 꽃보다 남자.
4. **Should text that can't be typed match everything?** `open 英雄本色` and `open !!!` list the
   whole catalog. Titles with no typeable letter come first in it, and no key narrows the list to one.
5. **Which signs count as letters?** ① counts as 1, so 스타워즈보 doesn't find 스타워즈① 보이지, though
   NOTES.md says that what can't be typed is ignored. Ⅱ counts as ii, so 로키2 doesn't find 로키 Ⅱ. ㎞
   counts as nothing, so 5km doesn't find 5㎞ 달리기.
6. **Should invisible characters be dropped from the catalog?** If two files that each have a
   byte-order mark are joined, the second mark stays in its title. When both begin with 무한도전, it's
   listed twice, and `select` on the second gives it with U+FEFF in front. A line with only U+200B
   or U+3164 is a title too, which looks blank and heads an empty field's list.
7. **Should a search have a bound?** With 100,000 titles `뉴ㅠ가 N회`, `open ㄴㅠ` followed by 498 뷁
   held a core for 9 s. On another run it passed the server library's limit of 10 s, and the
   connection was reset with no reply. It takes a lone vowel in a great many titles, so a real
   catalog is unlikely to do it. On an ordinary one of that size, one app's 4,001 queued requests
   delayed others' replies by up to 0.4 s.
8. **Should the pad finish any 500th character?** NOTES.md says that dots can prevent it, but so can a
   consonant. After 499 가, the presses 0 1 2 5 show 안, and 8 is `field_full`, since 않 passes through
   안ㅅ. `type ㅎ` does make 않.

## 2027-01-07, at 096763e

**No bug was found.** The code is the same as at the review above, so this one looked elsewhere.

### What was tried
All of it was on the built server, over TCP.
- 2,793 titles that together have all 11,172 syllables, in about 400,000 requests that mixed `type`
  and `press`. Each was entered whole, by initials, into a gap, and with trips to `cursor` and
  `choose`, with wrong presses taken back. The title was listed after every right key, and no letter
  was lost.
- Every code point after `open`, and 40,000 mixes of marks and conjoining letters, against Python's
  NFC. A catalog with a title for each of about 144,000 characters, and accented Latin in both cases.
- With 100,000 titles: `down` through all 2,915 matches of one search, ties included, and 150 titles
  typed from their start, none of which moved down. 3,000 apps at once each got their own field.
- Apps that half-close or vanish with requests queued, a bad line among 20,000 good ones, a server
  paused for 15 s, and one that's full on four cores. Memory stayed level over 20,000 connections
  and 270,000 requests on one.
- The 60-second and 30-minute limits, on the real clock. An open letter outlasted a 29-minute pause.
- Port 0, IPv6 and a host name. A catalog that's a pipe, a folder, one 39 MB line, or has CR endings.

### For the owner to decide
These follow from the notes or look deliberate, but could hurt a viewer or an app.

9. **Should a ㅣ or ㅡ that's used as punctuation have to be typed?** Korean titles often have these
   vowels for a bar or a dash. 뉴스속보, ㄴㅅㅅㅂ and 뉴스|속보 (with an ASCII bar) don't find 뉴스ㅣ속보,
   and 무한도전 특집 doesn't find 무한도전ㅡ특집. With an ASCII bar in the title, it's found.
   This also makes question 7 less remote. With 100,000 titles `세상 이야기ㅣN회 우리 동네 사람들의 하루`,
   `open` with one of them took 0.5 s, where README.md gives 8 to 20 ms. With 이야기 and 497 ㅋ, it
   took 3 s, and with 497 뷁 the connection was reset after 10 s.
10. **Should dots that were closed by `next` or `mode` stay in the text?** With titles.txt,
    `open 오징`, 0, 2 finds 오징어 게임. If the app's timer now sends `next`, or the viewer looks at the
    list, the 1 that would have made 어 leaves 오징ㅇㆍㅣ, with no matches. `close` also hands the app
    any dots, as in 오징ㅇㆍ.
11. **Should a title be found while a syllable that spans the cursor is retyped?** `open 뭏ㄴ도전` is
    무한도전 with its ㅏ missed. After `mode cursor`, `home`, `right`, `backspace`, typing ㅁ, ㅜ and ㅎ
    gives no matches. Only the last key, ㅏ, finds it, and `close` then gives 무하ㄴ도전.
12. **Should U+2028 and U+2029 be escaped in a reply?** They're accepted in a title and after `open`,
    and are sent as they are. That's valid JSON, but an app that splits at every Unicode line ending,
    as Python's `str.splitlines` does, would see one reply as two lines.
