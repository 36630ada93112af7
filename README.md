# Last Message in Paper

Give it a few words of farewell, and it writes the sheets for a shadow box that folds flat, printed
like wax cloth. While the box is flat, your words run down the radio rings that spread from a little
paper probe. Ease it open, and the probe drifts off, the letters slip away from the last to the
first, and stars take their places.

    stet release -o out/last-message
    out/last-message good night earth
    out/last-message "My battery is low and it's getting dark" --paper a3 --out rover

It writes five files to the folder `box`, or to the one that `--out` names:

| File | What it is |
|-|-|
| 1-face.svg | The face with its windows, one wall and two tabs |
| 2-sky.svg | The back with its letters and stars, and the other wall |
| 3-probe.svg | The probe, the pop-up strut that it rides on, a jacket for one wall, and the instructions |
| preview.svg | Six pictures of the box as it opens |
| opening.svg | The box opening and shutting, for a browser |

Print the three sheets on one side of ordinary card, at 100%. You'll need a knife, a ruler and glue.

`--paper` is `a4` (the default), `letter`, `a3` or `tabloid`. A4 holds about 25 letters, Letter about
22, and the larger two about 45. A message may use A to Z with the common accents, 0 to 9, and
`. , ' - : ! ? ¡ ¿ & ♥`. It exits with 1 for a message that it can't make, 2 for a wrong option, and
3 if it can't write a file.

## What's proved, and what isn't
**Proved** for every size of box, of card with no thickness (src/fold.stet). The proofs measure along
the face and the walls, so they don't depend on the angle. Folding by real angles is tested to agree.
- Every tab lies on its partner, glued side to glued side, and every crease bends as it's marked.
- No panel passes through another, or sticks out of the box.

**Checked on every run,** before anything is written. It's proved that a layout which passes the
check has these properties, seen straight on (src/plan.stet):
- When the box is flat, each letter is whole in its own window, and no letter's star shows in any
  letter's window.
- When it's open, each of those windows holds a whole star. No part of any letter shows, even if the
  box leans by 3 mm.
- The letters leave in turn, at least 1 mm of slide apart. None comes back or enters another window.
- Each letter's window is at least 10 mm each way, 3 mm from any other window and 10 mm from the edge.

**Only tested:** that the letters are your message's, in order, and that their ink stays in the
rectangles which the proofs speak of; that short messages fit; that the probe shows in its porthole;
and that the SVG files draw this same box, inside a 7 mm margin. For the last,
test/build_from_sheets.py measures the sheets, folds them through 361 angles and looks in.

Nobody has yet built one from real card.
