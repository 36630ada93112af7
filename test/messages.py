"""Runs the program, and makes up messages for it. The same seed always gives the same ones."""
import bisect
import os
import random
import subprocess

import letters

PAPERS = {"a4": (297, 210), "letter": (279.4, 215.9), "a3": (420, 297), "tabloid": (431.8, 279.4)}

FIXED = [
    ("X", "letter"),
    ("BYE", "tabloid"),
    ("GOOD NIGHT EARTH", "a4"),
    ("¡ADIÓS, ÇA & ♥!", "a4"),
    ("UNFORGETTABLE", "a4"),
    ("THANK YOU FOR LISTENING", "letter"),
    ("I ♥ GRANDMA ALWAYS X O X O X", "letter"),
    ("REMEMBER ME TO THE PALE BLUE DOT", "a4"),
    ("MY BATTERY IS LOW AND IT'S GETTING DARK", "a3"),
    ("SO LONG AND THANKS FOR ALL THE FISH, SEE YOU OUT THERE", "a3"),
    # Between them, these have every character in letters.txt.
    ("ABCDE FGHIJ KLMNO PQRST", "a4"),
    ("UVWXYZ Ø0123 456789", "letter"),
    ("&♥?., '-:!¡¿ ÀÉÎÑÜÅŠÇ", "tabloid"),
]

# These are for the browser, which is slow. The first has the deepest box on the narrowest paper,
# which pushes the instructions furthest right.
ONE_FOR_EACH_PAPER = [("X", "letter"), ("GOOD NIGHT EARTH", "a4"), ("¡ADIÓS, ÇA & ♥!", "a3"), ("INCOMPREHENSIBLY SO", "tabloid")]

# Besides the whole font: the widest letter, the narrowest, and the two side by side.
ALPHABETS = [list(letters.SPECIMEN)] * 3 + ["W", "!", "W!.Ç"]


def run(text, paper, *options):
    """Writes the folder box. Returns what is printed, or false if the message is refused as too long."""
    ended = subprocess.run([os.environ["PROGRAM"], "--paper", paper, *options, "--", text], capture_output=True)
    if ended.returncode == 1 and b"doesn't fit" in ended.stderr:
        words = text.split()
        assert sum(map(len, words)) > 20 or max(map(len, words)) > 8, f"{text} is refused on {paper}"
        return False
    assert ended.returncode == 0, f"{text} on {paper}: {ended.stderr}"
    return ended.stdout.decode()


def generated(seed, count):
    """Yields (text, paper). Every second text is so long that its paper won't take another letter."""
    rng = random.Random(seed)
    for i in range(count):
        paper = list(PAPERS)[i // 2 % len(PAPERS)]
        alphabet, longest_word = rng.choice(ALPHABETS), rng.choice([1, 3, 5, 8, 13, 30])
        words = ["".join(rng.choices(alphabet, k=rng.randint(1, longest_word))) for _ in range(80)]
        starts = [" ".join(words)[:size].strip() for size in range(1, 120 if i % 2 else rng.randint(2, 25))]
        first_refused = bisect.bisect(starts, False, key=lambda text: not run(text, paper))
        yield starts[first_refused - 1], paper
