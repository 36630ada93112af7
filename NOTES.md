# Notes

## Open questions about the spec
- How long is "a few words"? Here it's as much as the paper holds with windows that can be cut by
  hand. A longer message is refused, and never shrunk further or cut short.
- "Seen straight on" is taken to mean along lines square to the face, as from across a room. From
  the side, or from close up, one can peek behind the face and find letters in the open box. Facing
  its middle, their edges can show from about 55 cm on A4 or Letter, and from about 2 m on the larger
  papers. Should it be silent from nearer? The rings would be further apart, and hold fewer letters.
- Should the open box latch? Only the stiffness of its creases keeps it square, and a letter can show
  once it leans by more than 3 mm, which is 2 to 6 degrees. A latch would be one more piece to make,
  and to release before pressing it shut.
- Is a 7 mm margin enough? A printer that needs more loses the edge of the box. The outermost cut lines
  are centred on that margin, so half of each, 0.1 mm, is in it. A wider one makes a smaller box.

## Rules that must always hold
1. When the box is flat, I can read my whole message, each letter in a window of its own.
2. When the box is open, I can't see any part of any letter, and there's a star in each one's window.
3. The letters leave one after another. None comes back, or turns up in another window on its way.
4. Every tab meets its partner, however far the box is open.
5. Nothing passes through anything else as the box opens and shuts.
6. I can cut every window by hand, and the card between the windows holds.
7. What I print is that box: at true size, whole, and inside my printer's margins.
8. The files in a folder are all of one box, whatever stopped the run that wrote them.

## Other rules
- The message is set in capitals. It reads down each ring, from the innermost outward, and a word is
  never split between rings. So no word can be longer than a ring, which is 13 letters on A4.
- A punctuation mark counts as a letter, and has a window. Curly apostrophes, long dashes and an
  ellipsis become their plain forms. Any other character that the font lacks is refused, with its
  Unicode number unless it's plain ASCII.
- The box's depth and the letters' size, from 7 mm to 25 mm, are chosen to suit the message.
- The same message on the same paper always gives the same files.
- A run replaces its five files in the folder, and leaves any others alone. A refused message writes
  nothing. A run that's cut short may leave some of the five missing, and a second run in the same
  folder waits for the first.
