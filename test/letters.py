"""Reads a letter from its ink, by comparing that with the pictures in letters.txt."""
import functools
import pathlib
import re

ROWS = 14  # A letter is this many cells tall, and its pen is two cells wide.


def load_specimen():
    specimen = {}
    _, *bands = (pathlib.Path(__file__).parent / "letters.txt").read_text("utf-8").split("\n\n")
    for band in bands:
        names, *rows = [line.split() for line in band.splitlines()]
        specimen.update(zip(names, zip(*rows, strict=True), strict=True))
    return specimen


SPECIMEN = load_specimen()


def segments(path):
    """A path of moves, lines and curves, as short straight lines between complex numbers."""
    for command, arguments in re.findall(r"([A-Za-z])([^A-Za-z]*)", path):
        found = [float(number) for number in arguments.split()]
        points = [complex(x, y) for x, y in zip(found[::2], found[1::2], strict=True)]
        assert len(points) == {"M": 1, "L": 1, "Q": 2}[command]
        if command == "L":
            yield at, points[0]
        elif command == "Q":
            steps = [i / 12 for i in range(13)]
            curve = [(1 - t) ** 2 * at + 2 * t * (1 - t) * points[0] + t * t * points[1] for t in steps]
            yield from zip(curve, curve[1:])
        at = points[-1]


def distance(point, start, end):
    along = ((point - start) / (end - start)).real if end != start else 0
    return abs(start + min(max(along, 0), 1) * (end - start) - point)


def cell_centres(box, window, cell):
    """Lays the specimen's grid over some ink, half way up its window."""
    top = (window[1] + window[3] - ROWS * cell) / 2
    columns = range(round((box[2] - box[0]) / cell))
    return [[complex(box[0] + (x + 0.5) * cell, top + (y + 0.5) * cell) for x in columns] for y in range(ROWS)]


@functools.cache
def recognize(rows):
    """Each cell is # for ink, . for none, or + if the ink's edge runs through its centre."""
    found = [
        name
        for name, picture in SPECIMEN.items()
        if len(picture[0]) == len(rows[0])
        and all(seen in (wanted, "+") for seen, wanted in zip("".join(rows), "".join(picture)))
    ]
    assert len(found) == 1, "this isn't a letter:\n" + "\n".join(rows)
    return found[0]


def read(group, box, window):
    """Reads the strokes of a group, whose ink has these bounds."""
    paths = group.findall("{*}path")
    assert all(path.get("fill") == "none" for path in paths), "a letter is filled in"
    lines = [(ends, float(path.get("stroke-width")) / 2) for path in paths for ends in segments(path.get("d"))]
    cell = max(radius for _, radius in lines)
    assert 69.9 < ROWS * cell < 252.1, "a letter is too small or too large"

    def mark(point):
        depth = max(radius - distance(point, *ends) for ends, radius in lines) / cell
        return "+" if abs(depth) < 0.05 else "#" if depth > 0 else "."

    return recognize(tuple("".join(map(mark, row)) for row in cell_centres(box, window, cell)))
