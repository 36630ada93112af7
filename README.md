# Last Message in Paper

Give it a few words of farewell, and it writes the sheets for a shadow box that folds flat, printed
like wax cloth. While the box is flat, your words run down the radio rings that spread from a little
paper probe. Ease it open, and the probe drifts off, the letters slip away from the last to the
first, and stars take their places. A stand holds it square on a shelf.

    stet release -o out/last-message
    out/last-message good night earth
    out/last-message "My battery is low and it's getting dark" --paper a3 --out rover

It writes six files to the folder `box`, or to the one that `--out` names:

| File | What it is |
|-|-|
| 1-face.svg | The face with its windows, one wall and two tabs |
| 2-sky.svg | The back with its letters and stars, and the other wall |
| 3-probe.svg | The probe, the pop-up strut that it rides on, a jacket for one wall, and the instructions |
| 4-stand.svg | The stand, with its own instructions and diagram |
| preview.svg | Six pictures of the box as it opens, the last on its stand |
| opening.svg | The box opening and shutting, for a browser |

In a folder that has any of the four sheets, a run replaces all six files. In one that has none, it
won't replace a preview.svg or opening.svg of your own: it names the file, changes nothing and exits
with 3. It takes a picture for its own if the first 4 KB hold the text
`<defs><g id='panel5'><clipPath id="sky-edge">`, as all of its pictures do. So one of them that you've
edited is still replaced if that text is still there. Keep such a copy under another name.

Print the four sheets on one side of ordinary card, 0.2 to 0.4 mm thick, at 100%. You'll need a knife,
a ruler and glue. A run prints the flat box's size, to help in choosing an envelope.

If you have a cutting machine, add `--cuts`. The run then also writes face-cuts.svg, and prints how
many cuts it has. Its page is the size of sheet 1's, with only that sheet's cuts, each in the same place:
the letters' windows in reading order, the porthole, and last the outline. Keep that size, place and
order in the machine's software. Score the creases, and cut the other sheets, by hand. The ticks that
mark the creases are outside the outline, so they come away with the waste. A run without `--cuts`
removes any face-cuts.svg from its folder, so that an earlier box's cuts can't be used on the new face.

The stand is a step 8 mm high, glued from one strip, which folds flat and goes in the same envelope.
The person who gets it pops it up and lowers the open box over it, as the words on its underside say.
The box rests on two cloth brims, and the top of the step is its starry floor. That floor keeps the box
from leaning, and the box keeps the step from folding over. The open box goes flat either way, but only
shows its message if the face moves to the left of the sky, so the stand's words say which way to push.

`--paper` is `a4` (the default), `letter`, `a3` or `tabloid`. A4 holds about 25 letters, Letter about
22, and the larger two about 45. A message may use A to Z with the common accents, 0 to 9, and
`. , ' - : ! ? ¡ ¿ & ♥`. It exits with 1 for a message that it can't make, 2 for a wrong option, and
3 if it can't write a file, or a picture of yours is in the way.

A word that begins with a dash is taken for an option, so `bye -oscar` writes BYE to the folder
`scar`. To keep it in the message, put `--` first: `out/last-message --paper a3 -- bye -oscar`.

## What's proved, and what isn't
The proofs are about panels and rectangles. That the SVG files draw those is only tested.

"Straight on" means square to the face, from across a room. From a few degrees to one side, or from
close up, letters can show in the open box.

**Proved** for every size of box, of card with no thickness (src/fold.stet). The proofs measure along
the face and the walls, so they hold at every angle. Folding by real angles is tested to agree.
- Every tab lies on its partner, glued side to glued side, and every crease bends as it's marked.
- No panel passes through another, or sticks out of the box.
- Pressed flat to show its message, the box tears no crease or glued joint, and nothing is caught
  inside one. No two panels have to change places as it shuts.

**Proved** of the stand, for every box that a run can make (src/stand.stet). The card may be 0.2 to
0.4 mm thick, and the step up to 0.5 mm off in its length, width and height. Panels are taken to be flat
and stiff, the box to be made true, and its weight to keep it down on the brims.
- However it sits on the stand, the box leans less than 3 mm either way. So no part of any letter shows
  in any window, straight on. This needs no friction or stiff creases, but the box's inside must be no
  larger than it's drawn.
- The square box goes straight down over the step, allowing for the thickness of the walls and of tabs
  A and B. At worst, box and step just touch. The step's card is taken to be centred on its creases.
- The stand stays below every window, and over 20 mm below the strut and the probe.
- Between the face and the sky, the step can't tip far enough to bring its floor below 7 mm, and the
  box can't slide off a brim.
- Leaving thickness aside, its creases bend as they're marked, and no part passes through another. Both
  brims lie on the base, so the face and the sky rest at one level. It folds to within the flat box's
  outline.

It's also proved that each of the six pieces is placed at least 7 mm from its paper's edges
(src/sheets.stet), and that files are only written once a message has been read and a layout of that
message has passed the check below (src/main.stet).

**Checked on every run,** before anything is written. It's proved that a layout which passes the
check has these properties, seen straight on (src/plan.stet):
- It has one window for each letter of the message that was read, and no letter is missing or added.
  Each letter's rectangle, which includes any accent, is at least 7 mm tall and has its proportions.
- When the box is flat, each letter is whole in its own window, and no letter's star shows in any
  letter's window.
- When it's open and square, each of those windows holds a whole star, drawn in a space at least 7 mm
  each way. No part of any letter shows, even if the box leans by 3 mm.
- The letters vanish in turn, from the message's last to its first, and the sky slides at least 1 mm
  from one to the next. Several may be part way out at once. None comes back or enters another window,
  unless you push the box more than 3 mm past square.
- No wall, tab or part of the strut or the probe comes between a window and its letter or its star.
- Every window, the porthole too, is at least 10 mm each way, 3 mm from any other and 10 mm from the
  edge.

**Only tested.** A program that refused every message would keep all of the above, so it's tested that
messages of up to 20 letters, in words of up to 8, fit on all four papers. slow/every_short_message.sh
tries every way to split one into words, with the widest letters, the narrowest and the worst mix of
them. The other tests try the tightest splits, and samples. Tests also check that what you typed becomes
the right letters, that their ink stays in its rectangles, that the windows are in reading order, and
that the probe shows in its porthole.

It's proved that a run looks for pictures of your own before it saves its files or removes the old ones.
That it then knows yours from its own, and spares them, is only tested.

It's tested that a kill, a power cut, a failing disk or a second run never leaves
files of two boxes in one folder, even one that held an older box of five, or a face-cuts.svg. That
the machine's cuts are sheet 1's, and that `--cuts` changes no other file, are only tested too. Seven
scripts in test/ look at the files themselves:

| Script | Messages | What it checks |
|-|-|-|
| build_from_sheets.py | 13 fixed, 48 generated | It measures the sheets, folds them through 361 angles and looks in. The ink has to match the pictures in test/letters.txt, stand out from the sky, and read down the rings with its spaces. It also checks the glue marks, the creases' dashes, the page size and the 50 mm rule. |
| stand_from_sheets.py | 18 fixed, 24 generated | It measures the stand, folds it through 181 angles and sets the box on it. It finds the greatest lean by search, which is 2.9 mm, and looks for letters at that lean. The floor has to be night sky and the brims cloth, and the directions at least 3 mm tall and facing the shelf. Held and pressed as they say, the box has to show its message. |
| cuts_from_sheet.py | 13 fixed, 24 generated | face-cuts.svg has sheet 1's page and exactly its cuts, each once and in order, and nothing else. The printed count is right, and the other six files are the same byte for byte. |
| compare_pictures.py | 19 fixed, 24 generated | preview.svg and opening.svg have the sheets' art and windows, with each panel where the folded sheets put it. The preview's first five pictures open step by step, and the captions say what shows. Its last has the stand in place. |
| in_a_browser.py | One for each paper | In Chromium, each of the box's sheets prints on one page of the right size, and no ink is in the 7 mm margin but half the width of a cut line. The letters and stars show as pixels, alike on the sheet and in both pictures. It's skipped if there's no Chromium. |
| stand_in_a_browser.py | One for each paper | The same printing and margins for the stand's sheet, and that its text is clear of the stand and the caption. |
| captions_in_a_browser.py | 66 fixed, 16 generated | In two fonts, each of the preview's captions is under its own picture, inside the page, clear of the others and over half the usual size. The fixed messages include a long one of each character. For five, it also looks for any part of a picture behind a caption. |

**Neither.** Nobody has yet built one from real card, so its spring, and any bowing of the face, are
untried. Nor has face-cuts.svg been given to a real machine, and it has no marks for lining the print
up with the blade. Nothing checks that the instructions are clear, or their two small diagrams. The two
pictures leave out tabs A and B, the jacket and the crease lines. The captions, and the sheets' instructions,
use your computer's font, and are only measured in those of the one that runs the tests.
