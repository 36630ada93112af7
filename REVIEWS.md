# Reviews

## 2027-01-06, at 8488fb7
Two small bugs. Neither spoils a box or loses a file.

### Bugs, worst first
1. **A 20-letter message is refused on Letter.**
   - Input: `last-message "I ♥ Grandma always x o x o x" --paper letter`
   - Right answer: a box. README.md says that messages of up to 20 letters, in words of up to 8, fit,
     and the tests demand that of every paper. This has 20, and its longest word has 7.
   - It exits with 1: "the message doesn't fit on Letter with windows that can be cut by hand".
     Of all 510,994 ways to split 20 Ws into such words, only this one (1, 1, 7, 6, 1, 1, 1, 1, 1) is
     refused on Letter. Other lengths, letters and papers were only sampled.
2. **Two of the preview's captions can print over each other.**
   - Input: `last-message "WOW MOM WOW MOM WOW MOM WOW MOM WOW MOM WOW MOM WOW MOM" --paper a3`
   - Right answer: each caption in preview.svg can be read, under its own picture.
   - In Chromium, with Liberation Sans, the first caption's last word lies over the second's "Opening".
     It takes very wide letters: the widest real farewell that I tried filled 96% of the room.

### Gaps for the owner to decide
The figures in the first three are worked out from the sheets, and not from real card.
1. **Nothing stops the box at square until it's on its stand.** About 4 mm past square, letters from
   one ring come into the next ring's windows. Pressed flat the wrong way, "good night earth" shows
   parts of nine letters and no message. The stand says "press flat to hear the probe again", but not
   which way. Should it?
2. **"Straight on" is narrow.** In five square boxes, a letter's edge showed from 2 to 7 degrees to one
   side. "Miss you" on Tabloid shows MISS at 30 degrees, and all five showed their whole message at 45.
   From dead ahead, an edge shows within 0.4 m for "good night earth", and 1.3 m for that Tabloid box.
   Is that quiet enough for a shelf?
3. **The stand allows almost no error in the box itself.** For "Bye" on A4, a stand made 0.5 mm small
   lets a true box lean 2.9 mm. If the box's inside is 0.2 mm large each way, it leans 3.2 mm, and the
   B shows from 3.1 mm.
4. **A run without `--cuts` deletes face-cuts.svg and doesn't say so,** even for the same message. That
   file has no marks for lining up, so a user may well have added some to it. Should the run say so?
5. **A signature can be taken for an option.** `bye -oscar` makes BYE in the folder `scar`, as README.md
   warns, and `bye -- sam` makes BYE SAM. Both exit with 0, and `--help` warns of neither.

### What else I tried, with nothing wrong
- 9,000 random messages on all four papers, mostly near the limit: no panic, and none took over 0.2 s.
- 313 messages with and without `--cuts`: the cuts are sheet 1's, in order and rightly counted, and the
  other six files are the same.
- Accents, ligatures, odd spaces, emoji, dashes, and repeated, empty or misspelt options.
- Links, a pipe, a folder and a cut-short file in place of its files, a linked folder, and a write that
  fails part way. Each left one whole box, and touched nothing else.
- 500 kills, and 30 rounds of eight runs at once, with and without `--cuts`: never two boxes in a folder.
- Looked at the four sheets, the cuts and the preview in Chromium, and read the instructions against them.

Not tried: real card, a cutting machine, or a user who lacks permission to write.
