# Notes

## Open questions about the spec
None.

## Rules that must always hold
1. When the box is flat, I can read my whole message, each letter in a window of its own.
2. When the box is open, I can't see any part of any letter, and there's a star in each one's window.
3. The letters leave one after another. None comes back, or turns up in another window on its way.
4. Every tab meets its partner, however far the box is open.
5. Nothing passes through anything else as the box opens and shuts.
6. I can cut every window by hand, and the card between the windows holds.
7. What I print is that box: at true size, whole, and inside my printer's margins.
8. The files in a folder are all of one box, whatever stopped the run that wrote them.
9. On its stand, the box stays square enough that I can't see any part of any letter, straight on.
10. The stand fits its own box, hides no window, and passes through nothing.
11. A cutting machine cuts just what I'd have cut by hand on sheet 1: every line, once, in the same
    place, and nothing else.
12. The four sheets and the two pictures are the same with `--cuts` as without it.
13. In a folder that has no box's sheets, a run never replaces my own preview.svg or opening.svg.
14. Any message of up to 20 letters, in words of up to 8, makes a box on every paper.

## Other rules
- "A few words" is as much as the paper holds with windows that can be cut by hand. A longer message
  is refused, and never shrunk further or cut short.
- That refusal names the first of A4, Letter, A3 and Tabloid that the message fits on. On Letter, it
  tries Tabloid first.
- "Straight on" means square to the face, as from across a room. From the side, or from close up, one
  can peek behind the face and find letters in the open box.
- The box has no latch. On its stand it can't lean more than 3 mm either way, with all the play taken
  up. The stand's shape does that, and not friction or the stiffness of a crease.
- The stand goes into place without forcing, and holds the box that square, in any card from 0.2 to
  0.4 mm thick, and when it's made up to 0.5 mm too long, short, wide or narrow.
- The box stands level on the stand, which never touches the strut or the probe, and never shows in a
  window straight on. It gives the box a floor of night sky, and leaves the top open. Whatever else
  shows of it is printed like the cloth.
- The floor has about 1 mm of play on each side, so from straight above a sliver of the shelf can show
  at its ends. The side walls hang two thicknesses of card above the shelf.
- The stand packs within the outline of the flat box. It's set up and taken away with no glue or tool,
  and the box then presses shut as before.
- The stand says how to open the box, stand it and hear the probe again, in words at least 3 mm tall
  that are hidden once it's in place. They say which way to press it: with the windows facing you and
  the probe on your left, the front goes to your left.
- Every sheet has a 7 mm margin. The outermost cut lines are centred on its edge.
- The flat size that a run prints is the box's width plus its depth, by its height, each rounded down
  to a whole millimetre.
- The message is set in capitals. It reads down each ring, from the innermost outward, and a word is
  never split between rings. So no word can be longer than a ring, which is 13 letters on A4.
- A punctuation mark counts as a letter, and has a window. Curly apostrophes, long dashes and an
  ellipsis become their plain forms. Any other character that the font lacks is refused, with its
  Unicode number unless it's plain ASCII.
- The box's depth and the letters' size, from 7 mm to 25 mm, are chosen to suit the message. Where
  rule 14 needs it, and only there, words may curve a little further round their rings.
- Each of the preview's captions is one line under its own picture. A long one is set smaller, so that
  it's no wider than that picture.
- The same message on the same paper always gives the same files.
- face-cuts.svg has a page the size of sheet 1's, and only closed lines on it, which are black, 0.1 mm
  wide and unfilled. The letters' windows come in reading order, then the porthole, and last the
  outline, so that the card is held while the windows are cut. A run's sixth line counts them.
- Unless rule 13 stops it, a run replaces its six files in the folder, or an older box's five. It also
  replaces face-cuts.svg, or without `--cuts` removes it, since an earlier box's cuts would ruin the
  new face (rule 8). It leaves any other files alone.
- For rule 13, a sheet is anything but a folder that has a sheet's name. A link, a pipe or a folder that
  has a picture's name is mine. A bad message or option is reported first.
- A refused message writes and removes nothing. A run that's cut short may leave some of its files
  missing, and the next run replaces what's left. A second run in the same folder waits for the first.
