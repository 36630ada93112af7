# Reviews

## 2027-01-06, at 8488fb7
Two small bugs. Neither spoils a box or loses a file.

### Bugs, worst first
1. **A 20-letter message is refused on Letter.**
   - Input: `last-message "I ♥ Grandma always x o x o x" --paper letter`
   - Right answer: a box. README.md says that messages of up to 20 letters, in words of up to 8, fit,
     and the tests demand that of every paper. This has 20, and its longest word has 7.
   - It exits with 1: "the message doesn't fit on Letter with windows that can be cut by hand".
     Of all 510,994 ways to split 20 Ws into such words, only this one (1, 1, 7, 6, 1, 1, 1, 1, 1) is
     refused on Letter. Other lengths, letters and papers were only sampled.
2. **Two of the preview's captions can print over each other.**
   - Input: `last-message "WOW MOM WOW MOM WOW MOM WOW MOM WOW MOM WOW MOM WOW MOM" --paper a3`
   - Right answer: each caption in preview.svg can be read, under its own picture.
   - In Chromium, with Liberation Sans, the first caption's last word lies over the second's "Opening".
     It takes very wide letters: the widest real farewell that I tried filled 96% of the room.

### Gaps for the owner to decide
The figures in the first three are worked out from the sheets, and not from real card.
1. **Nothing stops the box at square until it's on its stand.** About 4 mm past square, letters from
   one ring come into the next ring's windows. Pressed flat the wrong way, "good night earth" shows
   parts of nine letters and no message. The stand says "press flat to hear the probe again", but not
   which way. Should it?
2. **"Straight on" is narrow.** In five square boxes, a letter's edge showed from 2 to 7 degrees to one
   side. "Miss you" on Tabloid shows MISS at 30 degrees, and all five showed their whole message at 45.
   From dead ahead, an edge shows within 0.4 m for "good night earth", and 1.3 m for that Tabloid box.
   Is that quiet enough for a shelf?
3. **The stand allows almost no error in the box itself.** For "Bye" on A4, a stand made 0.5 mm small
   lets a true box lean 2.9 mm. If the box's inside is 0.2 mm large each way, it leans 3.2 mm, and the
   B shows from 3.1 mm.
4. **A run without `--cuts` deletes face-cuts.svg and doesn't say so,** even for the same message. That
   file has no marks for lining up, so a user may well have added some to it. Should the run say so?
5. **A signature can be taken for an option.** `bye -oscar` makes BYE in the folder `scar`, as README.md
   warns, and `bye -- sam` makes BYE SAM. Both exit with 0, and `--help` warns of neither.

### What else I tried, with nothing wrong
- 9,000 random messages on all four papers, mostly near the limit: no panic, and none took over 0.2 s.
- 313 messages with and without `--cuts`: the cuts are sheet 1's, in order and rightly counted, and the
  other six files are the same.
- Accents, ligatures, odd spaces, emoji, dashes, and repeated, empty or misspelt options.
- Links, a pipe, a folder and a cut-short file in place of its files, a linked folder, and a write that
  fails part way. Each left one whole box, and touched nothing else.
- 500 kills, and 30 rounds of eight runs at once, with and without `--cuts`: never two boxes in a folder.
- Looked at the four sheets, the cuts and the preview in Chromium, and read the instructions against them.

Not tried: real card, a cutting machine, or a user who lacks permission to write.

## 2027-01-06, a second review, at 6c47f54
No new bug. The code hasn't changed since the review above, so its two bugs stand.

Its first bug is no wider than it says. I tried all 1,024,023 ways to split 1 to 20 Ws into words of up
to 8, on A4 and Letter, and each split of 20 again with a random mix of wide and narrow letters. A4
takes them all, and Letter refuses only the word lengths given above.

### More gaps for the owner to decide
The angles and lengths are worked out from the sheets, and not from real card.
1. **Letters show from above too, even in the preview's last picture.** For `arrivederci --paper letter`,
   "Open, from above, on its stand" has a whole R and I in the windows, and the A through the open top.
   "good night earth" shows half an O. In 122 of 157 boxes for real farewells, that picture has at least
   half of a letter's rectangle in a window. In those two boxes, one enters a window from 5 and 9 degrees
   above. The spec only asks for straight on, but a shelf is often below the eye. Is that quiet enough?
2. **A cutting machine has little room to miss the print, and nothing says how little.** The ticks come
   away with the waste, so one scores on the printed creases, and any miss moves every window against
   its letter. Over 1.5 mm to the left clips letters of "Good luck in Australia, Sam" in the flat box.
   In the open box, the G of "goodbye" is hidden by 3.0 mm, of which the stand may take 2.9. Should
   README.md give the tolerance, or say to measure the creases from the cut edge?
3. **The card between two windows has a least width, but no greatest length.** "Unforgettable" on Tabloid
   has twelve strips 3 mm wide, five of them from 52 to 68 mm long. On A4 its longest is 43 mm. Whether
   those hold (rule 6 in NOTES.md) is worth trying first in real card.
4. **Someone with Letter card is sent to A4 or A3.** `Congratulations --paper letter` says "use --paper
   a3", and `"Good luck in Australia, Sam" --paper letter` says "use --paper a4". Both fit on Tabloid,
   which that user is likelier to find.
5. **Some everyday words are refused, though their language's other letters are there:** "cœur", "kære"
   and "dziękuję". So is the capital ẞ, while ß becomes SS. Each refusal names the letter. Should Œ, Æ
   and ẞ become OE, AE and SS?
6. **A run replaces a preview.svg or opening.svg that isn't a box's, and doesn't say so.** `bye -o .` in a
   folder with my own files of those names, and no box, overwrote both and exited with 0. README.md
   lists the names, but they're common ones.

### What else I tried
- 33,353 characters, each between two letters: all of Python's Unicode but NUL, private use, and the
  large Han, Hangul and Tangut blocks. Each became the right letters, or a space, or was refused by
  name. Only the variation selectors were dropped.
- 40 real farewells on four papers, of which 157 fit. The release and debug builds write the same seven
  files, whatever the case of the message or the locale. Each is well-formed XML, with no repeated id
  or broken reference.
- Looked in Chromium at 50 accented letters, the punctuation, look-alike letters and digits, and eight
  previews. Sheets 3 and 4 of the deepest box on Letter still fit in DejaVu Sans, a wider font.
- The longest word is 13 letters on A4 and Letter, 19 on A3 and 18 on Tabloid, in W, I or ! alike.
  100,000 words, and a letter with 60,000 accents, are each refused in under 0.2 s.
- `--out` as `.`, `..`, `-`, a nested path, a file, and a name that's too long, has a newline or isn't
  UTF-8. A private file stays private when it's replaced. With standard output full or closed, the box
  is written, and the run exits with 101, a code that README.md doesn't list.

Not tried: real card, a printer, a cutting machine, any viewer but Chromium, or a user who lacks
permission to write.
