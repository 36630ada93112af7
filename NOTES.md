# Notes

## Open questions about the spec
None.

## Rules that must always hold
1. When the box is flat, I can read my whole message, each letter in a window of its own.
2. When the box is open, I can't see any part of any letter straight on, and there's a star in each
   one's window.
3. The letters leave one after another. None comes back, or turns up in another window on its way.
4. Every tab meets its partner, however far the box is open.
5. Nothing passes through anything else as the box opens and shuts.
6. I can cut every window by hand, and the card between the windows holds.
7. What I print is that box: at true size, whole, and inside my printer's margins.
8. The files in a folder are all of one box, and mine are left alone. A run that's cut short may leave
   some files missing, which the next run replaces, and a second run waits for the first. A refused
   message writes and removes nothing. Where there's no sheet, a run never replaces my own preview.svg
   or opening.svg, and refuses once it has found the message and the options good. Anything but a
   folder counts as a sheet if it has a sheet's name, and a link, a pipe or a folder that has a
   picture's name is mine.
9. The stand fits its own box, within the tolerances in README.md, and its shape alone holds that box
   level and so square that I can't see any part of any letter, straight on. It passes through nothing,
   never touches the strut or the probe, and neither hides a window nor shows in one. It needs no glue
   or tool to set up or take away, and packs within the flat box's outline. It leaves the top open,
   and shows only a floor of night sky and two brims of cloth. The floor has about 1 mm of play on each
   side, where the shelf can show from above, and the side walls hang two thicknesses of card above
   the shelf. Words at least 3 mm tall, which are hidden once it's in place, say how to open the box,
   stand it and press it flat: with the windows facing me and the probe on my left, the front goes to
   my left.
10. A cutting machine cuts just what I'd have cut by hand on sheet 1: every line, once, in the same
    place, and nothing else. Its lines are closed, black, 0.1 mm wide and unfilled, and asking for them
    changes no sheet or picture.
11. Any message of up to 20 letters, in words of up to 8, makes a box on every paper. Where that needs
    it, and only there, words may curve a little further round their rings.

## Other rules
- "A few words" is as much as the paper holds with windows that can be cut by hand. A longer message
  is refused, and never shrunk further or cut short. The refusal names the first of A4, Letter, A3 and
  Tabloid that the message fits on. On Letter, it tries Tabloid first.
- The message is set in capitals. It reads down each ring, from the innermost outward, and a word is
  never split between rings. So no word can be longer than a ring, which is 13 letters on A4.
- A punctuation mark counts as a letter, and has a window. Curly apostrophes, long dashes and an
  ellipsis become their plain forms. Any other character that the font lacks is refused, with its
  Unicode number unless it's plain ASCII.
- The box's depth and the letters' size, from 7 mm to 25 mm, are chosen to suit the message.
- The box has no latch, so nothing but its stand stops it at square.
- Every sheet has a 7 mm margin. The outermost cut lines are centred on its edge.
- The flat size that a run prints is the box's width plus its depth, by its height, each rounded down
  to a whole millimetre.
- Each of the preview's captions is one line under its own picture. A long one is set smaller, so that
  it's no wider than that picture.
- The same message on the same paper always gives the same files.
- A picture is the program's own if its first 4 KB hold `<defs><g id='panel5'><clipPath id="sky-edge">`,
  as those of every version do.
