# Last Message in Paper

This program turns a few words of farewell into a paper shadow box, printed like wax cloth, that you
can post in an envelope. While the box is flat, your words run down the radio rings that spread from
a little paper probe. Ease it open, and the probe drifts off, the letters slip away from the last to
the first, and stars take their places. A stand holds it square on a shelf.

## Making a box
You need a printer, four sheets of ordinary card from 0.2 to 0.4 mm thick, a knife, a ruler and glue.
With Stet installed, build the program in this folder, and give it your message:

    stet build -o tmp/last-message
    tmp/last-message good night earth

The second command prints this:

    GOOD NIGHT EARTH
    The box is 232 x 186 x 35 mm.
    Flat, with its stand, it is 267 x 186 mm.
    Print the four sheets in box on A4 card at 100%.
    To see it first, open preview.svg or opening.svg.

It writes six files to the folder `box`:

| File | What it is |
|-|-|
| 1-face.svg | The face with its windows, one wall and two tabs |
| 2-sky.svg | The back with its letters and stars, and the other wall |
| 3-probe.svg | The probe, its pop-up strut, a jacket for one wall, and the box's instructions |
| 4-stand.svg | The stand and its instructions |
| preview.svg | Six pictures of the box as it opens, the last on its stand |
| opening.svg | The box opening and shutting, for a browser |

Print the four sheets on one side of the card, at 100%. Then score, cut and glue them as sheets 3 and
4 say. The stand is a step 8 mm high, which folds flat and goes in the same envelope. The person who
gets it pops it up and lowers the open box over it. The open box goes flat either way, but only shows
its message if the face moves to the left, so the words under the stand say which way to push.

### Your message
A message may use A to Z with the common accents, 0 to 9, and `. , ' - : ! ? ¡ ¿ & ♥`. A4 holds about
25 letters, Letter about 22, and A3 and Tabloid about 45. To choose the paper, give `--paper` one of
`a4` (the default), `letter`, `a3` or `tabloid`. To choose the folder, use `--out`:

    tmp/last-message "My battery is low and it's getting dark" --paper a3 --out rover

A word that begins with a dash is taken for an option, so `bye -oscar` writes BYE to the folder
`scar`. To keep it in the message, put `--` first, as in `tmp/last-message -- bye -oscar`.

The program exits with 1 for a message that it can't make, 2 for a wrong option, and 3 if it can't
write a file or a picture of yours is in the way.

### With a cutting machine
Add `--cuts`, and the run also writes face-cuts.svg and prints how many cuts it has. They are sheet
1's, on a page of the same size: the letters' windows in reading order, the probe's porthole, and last
the outline. Keep that size, place and order in the machine's software. Score the creases, and cut the
other sheets, by hand. The ticks that mark the creases come away with the waste.

The file has no marks for lining the print up with the blade. A machine that misses the print by over
1.5 mm can clip letters in the flat box.

### Using a folder again
In a folder that has any of the four sheets, a run replaces all six files. Without `--cuts`, it also
removes any face-cuts.svg, since an earlier box's cuts would ruin the new face.

In a folder that has no sheet, a run won't replace a preview.svg or opening.svg of your own. It names
the file and changes nothing. It knows its own pictures by a piece of text in their first 4 KB, so one
that you've edited may still be replaced. Keep such a copy under another name.

## What's proved, and what's only tested
Nobody has yet built a box from real card, so its spring, and any bowing of the face, are untried. So
are the strips between its windows, which can be 3 mm wide and 68 mm long. Nor has face-cuts.svg been
given to a real machine.

All that follows about what you see is for a box seen straight on, which means square to the face and
from across a room. From a few degrees to one side, or from close up, letters can show in the open
box. They can show from above too, as in the preview's last picture.

### Proved
The proofs are about flat, stiff panels and the rectangles on them, and not about the SVG files.

**The box folds,** at every size and angle, if its card has no thickness (src/fold.stet). Every tab
meets its partner, every crease bends as it's marked, and no panel passes through another or sticks
out. Pressing it flat to show the message tears no crease or joint.

**The message shows, and then is lost.** Every run checks its layout before it writes anything, and
it's proved that one which passes has these properties (src/plan.stet and src/main.stet):
- When the box is flat, each letter that was read is whole in its own window, and no letter's star
  shows in those windows. Each letter, with any accent, has a space at least 7 mm tall.
- The letters vanish in turn, though several may be part way out at once. None comes back or enters
  another window, unless you push the box more than 3 mm past square.
- When the box is square, each letter's window holds a whole star. No part of any letter shows, even
  if the box leans by 3 mm.
- No wall, tab, strut or probe comes between a window and its letter or its star.
- Every window is at least 10 mm each way, 3 mm from any other and 10 mm from the edge.

**The stand holds the box** to less than 3 mm of lean, without friction, so no letter shows
(src/stand.stet). The box goes down over the step, at worst just touching it, and then the step can't
fold over and the box can't slide off. The stand stays below the windows, the strut and the probe.
This allows for card from 0.2 to 0.4 mm thick, centred on the step's creases, and for a step that's up
to 0.5 mm off each way. But the box has to be made true, no larger inside than it's drawn, and heavy
enough to stay down. Leaving thickness aside, the stand folds as it's marked, holds the box level and
packs within the flat box's outline.

It's also proved that every piece is placed at least 7 mm from the paper's edges (src/card.stet), and
that a run looks for your own pictures before it saves its files or removes the old ones.

### Only tested
- Messages of up to 20 letters, in words of up to 8, fit on all four papers. No proof says that any
  message is accepted.
- What you type becomes the right letters, in reading order, with their ink inside their rectangles.
  The probe shows in its porthole.
- The files draw the box and the stand that the proofs describe. Scripts in test/ measure the sheets,
  fold them by real angles, read the message, and compare the two pictures with the result.
- Each sheet prints on one page at true size, and the preview's captions stay under their pictures.
  These tests need Chromium, and are skipped without it. The text uses your computer's fonts, and is
  only measured in those of the one that runs the tests.
- A cutting machine's cuts are sheet 1's, and `--cuts` changes no other file.
- A run tells your pictures from its own, and spares them. A kill, a power cut, a failing disk or a
  second run never leaves files of two boxes in one folder.

Nothing checks that the instructions are clear, or that their two small diagrams are right. The two
pictures leave out tabs A and B, the jacket and the crease lines.
