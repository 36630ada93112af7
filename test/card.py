"""Reads the pieces of card from the sheets in the folder box, and folds and glues them.

This knows only what's drawn, in tenths of a millimetre. It fails on a sheet that can't be printed
or put together, so each script that reads one finds that out for its own messages.

A point of the box seen from above is a complex number: right, and away. A point of the stand seen
from the right is one too: back, and up.
"""
import cmath
import itertools
import math
import re
import xml.etree.ElementTree as ElementTree

import letters
import messages
from drawing import bounds, cross, gap, ink, is_inside, margin, moved, numbers, of_class, pairs

ACROSS, DOWN = 0, 1

# The stand's parts, in their order down its sheet.
BASE, BACK_BRIM, BACK_RISER, FLOOR, FRONT_RISER, FRONT_BRIM = range(6)


def window_bounds(path):
    """A window is a rectangle, or the porthole, whose right end is a half circle."""
    if rounded := re.fullmatch(r"M(\d+) (\d+) H(\d+) A(\d+) \4 0 0 1 \3 (\d+) H\1 Z", path):
        left, top, centre, radius, bottom = map(float, rounded.groups())
        assert bottom - top == 2 * radius
        return (left, top, centre + radius, bottom)
    return tuple(map(float, re.fullmatch(r"M(\d+) (\d+) H(\d+) V(\d+) H\1 Z", path).groups()))


def fold_direction(line):
    """The instructions say that dash-dot creases are mountains, and dashed ones are valleys."""
    dashes = numbers(line.get("stroke-dasharray"))[::2]
    return {(True, False): 1, (True,): -1}[tuple(dash > 5 for dash in dashes)]


class Strip:
    """A piece of card whose creases are all parallel. It's measured from its own top left corner.

    `place` is where that corner is on the sheet, and `texts` is what the sheet says, as (text, x, y).
    A subclass gives the `axis` that its panels follow each other along, and which texts are labels.
    """

    def __init__(self, group, place, texts):
        self.group, self.place = group, place
        self.corners = pairs(group.find("{*}polygon[@class='cut']").get("points"))
        self.box = bounds(self.corners)
        assert self.box[:2] == (0, 0)
        along, aside, size = self.axis, 1 - self.axis, self.box[2:]

        self.creases = []
        for line in group.findall("{*}line"):
            start, end = ((float(line.get(f"x{i}")), float(line.get(f"y{i}"))) for i in (1, 2))
            assert (end[along], start[aside], end[aside]) == (start[along], 0, size[aside]), "a crease isn't straight across"
            self.creases.append((start[along], fold_direction(line)))
        assert self.creases == sorted(self.creases)
        self.edges = [0] + [at for at, _ in self.creases] + [size[along]]

        # A letter that's printed next to a panel says where that panel's back is glued.
        nearby = [(text, (x - place[0], y - place[1])) for text, x, y in texts]
        self.labels = [
            "".join(text for text, point in nearby if start < point[along] < end and self.is_label_at(*point))
            for start, end in itertools.pairwise(self.edges)
        ]

    def fold(self, bends, x, place, heading):
        """Bends each crease, and sets the piece down with its point x at a place and heading."""
        self.points, self.headings = [0j], [1 + 0j]
        for (_, sign), bend in zip(self.creases, bends, strict=True):
            self.headings.append(self.headings[-1] * cmath.rect(1, sign * bend))
        for (left, right), step in zip(itertools.pairwise(self.edges), self.headings):
            self.points.append(self.points[-1] + (right - left) * step)
        start, way = self.at(x)
        self.points = [place + (point - start) * heading / way for point in self.points]
        self.headings = [step * heading / way for step in self.headings]

    def at(self, x):
        panel = sum(x > crease for crease, _ in self.creases)
        return self.points[panel] + (x - self.edges[panel]) * self.headings[panel], self.headings[panel]


class Piece(Strip):
    """One of the box's pieces, whose panels lie side by side, with their labels just above."""

    axis = ACROSS

    def __init__(self, group, place, texts):
        super().__init__(group, place, texts)
        self.marks = {
            patch.find("{*}text").text: moved(bounds(pairs(patch[0].get("points"))), x, y)
            for patch, x, y in of_class(group, "glue")
        }

    def is_label_at(self, x, y):
        return -30 < y < 0

    def mark(self, letter):
        left, top, right, bottom = self.marks[letter]
        assert top + bottom == self.box[3], f"mark {letter} isn't level with its tab"
        return (left + right) / 2

    def printed_on(self, panel, name):
        """The elements of a class, which all have to be measured from this panel's corner."""
        found = list(of_class(self.group, name))
        assert all((x, y) == (self.edges[panel], 0) for _, x, y in found), f"a {name} has been moved"
        return [element for element, _, _ in found]

    def covers(self, panel, partner, letter):
        """Whether this panel hides a mark when it's glued to the middle of it."""
        left, top, right, bottom = partner.marks[letter]
        start, end = self.edges[panel : panel + 2]
        xs = [(start + end + side * (right - left - 1)) / 2 for side in (-1, 1)]
        ys = [(self.box[3] + side * (bottom - top - 1)) / 2 for side in (-1, 1)]
        return all(start < x < end and is_inside((x, y), self.corners) for x in xs for y in ys)


class Stand(Strip):
    """A rectangle whose parts lie one below another, with their labels just to the right."""

    axis = DOWN

    def __init__(self, group, place, texts):
        super().__init__(group, place, texts)
        _, _, self.length, bottom = self.box
        assert self.corners == [(0, 0), (self.length, 0), (self.length, bottom), (0, bottom)]
        self.parts = group.findall("{*}g")
        self.widths = [b - a for a, b in itertools.pairwise(self.edges)]
        for part, top, width in zip(self.parts, self.edges[:-1], self.widths, strict=True):
            assert part.get("transform") == f"translate(0 {top:.0f})"
            assert bounds(pairs(part[0][0].get("d"))) == (0, 0, self.length, width), "a part isn't all printed"

    def is_label_at(self, x, y):
        return 0 < x - self.box[2] < 60

    def raise_to(self, angle):
        """Folds the base under and sets it on the shelf. A right angle raises the step fully."""
        self.fold([math.pi, math.pi - angle, math.pi - angle, angle, angle], 0, 0, 1)

    def looks(self, part):
        return self.headings[part] * -1j


def check_true_size(root, width, height):
    style = re.fullmatch(r"@page { margin: 0; size: (\S+)(mm|in) (\S+)\2 }", root.find("{*}style").text)
    scale = {"mm": 1, "in": 25.4}[style[2]]
    assert [round(float(style[i]) * scale, 1) for i in (1, 3)] == [width, height], "a browser would shrink it"

    rule, label = root[-2:]
    assert label.text == "50 mm" and rule.get("transform") is None
    assert re.fullmatch(r"M\d+ \d+ v(\d+) h500 v-\1", rule.get("d")), "the rule isn't 50 mm long"


def read_sheet(path, paper, kind=Piece):
    root = ElementTree.parse(path).getroot()
    width, height = messages.PAPERS[paper]
    assert (root.get("width"), root.get("height")) == (f"{width}mm", f"{height}mm")
    page = tuple(numbers(root.get("viewBox")))
    assert page == (0, 0, round(width * 10), round(height * 10))
    check_true_size(root, width, height)
    texts = [(label.text, float(label.get("x")), float(label.get("y"))) for label in root.findall("{*}text")]
    pieces = [kind(group, (x, y), texts) for group, x, y in of_class(root, "piece")]
    boxes = [moved(piece.box, *piece.place) for piece in pieces]
    assert all(margin(page, box) >= 70 for box in boxes), "a piece is in the printer's margin"
    assert all(gap(a, b) >= 30 for a, b in itertools.combinations(boxes, 2)), "two pieces touch"
    return pieces


def read_stand(paper):
    (stand,) = read_sheet("box/4-stand.svg", paper, Stand)
    return stand


def assemble(front, rear, strut, angle):
    """Glues A and C, and checks that B and D meet. Returns how far right of the face the sky is."""
    front.fold([math.pi - angle, angle, math.pi - angle], front.edges[1] + 1, 1, 1)
    place, heading = front.at(front.mark("A"))
    rear.fold([angle], rear.mark("A"), place, -heading)
    strut.fold([angle] * 3, strut.edges[1] / 2, *rear.at(rear.mark("C")))

    (tab, tab_way), (mark, mark_way) = front.at(front.mark("B")), rear.at(rear.mark("B"))
    assert abs(tab - mark) < 1e-6 and abs(tab_way + mark_way) < 1e-6, "tab B misses"
    foot, foot_way = strut.at((strut.edges[3] + strut.edges[4]) / 2)
    mark, mark_way = rear.at(rear.mark("D"))
    assert abs(foot - mark) < 1e-6 and abs(foot_way - mark_way) < 1e-6, "tab D misses"

    panels = [ends for piece in (front, rear, strut) for ends in itertools.pairwise(piece.points)]
    assert not any(cross(*a, *b) for a, b in itertools.combinations(panels, 2)), "panels cross"
    assert all(-1e-6 <= point.imag <= rear.points[1].imag + 1e-6 for point in strut.points)
    return rear.points[1].real


def read_flat(porthole, windows, prints, offset):
    """Reads down each ring, from the innermost. Returns its words, as (character, ink, window)."""
    radius = (porthole[3] - porthole[1]) / 2
    beacon = complex(porthole[2] - radius, porthole[1] + radius)
    found = []
    for window in windows:
        (group,) = [group for group in prints if gap(window, moved(ink(group), offset)) < 0]
        box = ink(group)
        middle = complex((box[0] + box[2]) / 2 + offset, (window[1] + window[3]) / 2)
        found.append((abs(middle - beacon), (letters.read(group, box, window), box, window)))

    rings, last = [], -math.inf
    for distance, letter in sorted(found):
        if distance - last > 5:
            rings.append([])
        rings[-1].append(letter)
        last = distance

    words = []
    for ring in rings:
        bottom = -math.inf
        for name, box, window in sorted(ring, key=lambda letter: letter[2][1]):
            if window[1] - bottom > (window[3] - window[1]) / 2:
                words.append([])
            words[-1].append((name, box, window))
            bottom = window[3]
    return words


class Box:
    """The five pieces that the program draws for a message, and what can be read through them."""

    def __init__(self, text, paper):
        assert messages.run(text, paper)
        (self.front,) = read_sheet("box/1-face.svg", paper)
        (self.rear,) = read_sheet("box/2-sky.svg", paper)
        self.jacket, self.strut, self.probe = read_sheet("box/3-probe.svg", paper)
        self.porthole, *windows = [window_bounds(w.get("d")) for w in self.front.printed_on(1, "window")]
        self.prints = self.rear.printed_on(1, "letter")
        self.words = read_flat(self.porthole, windows, self.prints, self.open_to(0))
        self.windows = [window for word in self.words for _, _, window in word]

    def open_to(self, angle):
        offset = assemble(self.front, self.rear, self.strut, angle)
        self.probe.fold([], self.probe.box[2] / 2, *self.strut.at(self.strut.mark("E")))
        return offset
