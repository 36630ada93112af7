#!/usr/bin/env python3
"""Builds the box from the SVG files alone, as someone with a knife would, and looks through it.

This knows nothing of the program's model. It measures the cuts, creases, marks and ink that are
drawn, in tenths of a millimetre. A point seen from above is a complex number: right, and away.

To try other messages by hand, set PROGRAM and pass a number as the seed.
"""
import cmath
import itertools
import math
import re
import sys
import xml.etree.ElementTree as ElementTree

import letters
import messages

CASES = [
    ("X", "letter"),
    ("BYE", "tabloid"),
    ("GOOD NIGHT EARTH", "a4"),
    ("¡ADIÓS, ÇA & ♥!", "a4"),
    ("UNFORGETTABLE", "a4"),
    ("THANK YOU FOR LISTENING", "letter"),
    ("I ♥ GRANDMA ALWAYS X O X O X", "letter"),
    ("REMEMBER ME TO THE PALE BLUE DOT", "a4"),
    ("MY BATTERY IS LOW AND IT'S GETTING DARK", "a3"),
    ("SO LONG AND THANKS FOR ALL THE FISH, SEE YOU OUT THERE", "a3"),
    # Between them, these have every character in letters.txt.
    ("ABCDE FGHIJ KLMNO PQRST", "a4"),
    ("UVWXYZ Ø0123 456789", "letter"),
    ("&♥?., '-:!¡¿ ÀÉÎÑÜÅŠÇ", "tabloid"),
]


def numbers(text):
    return [float(number) for number in re.findall(r"-?\d*\.?\d+", text)]


def pairs(text):
    found = numbers(text)
    return list(zip(found[::2], found[1::2]))


def bounds(points, grow=0):
    xs, ys = zip(*points)
    return (min(xs) - grow, min(ys) - grow, max(xs) + grow, max(ys) + grow)


def moved(box, dx, dy=0):
    return (box[0] + dx, box[1] + dy, box[2] + dx, box[3] + dy)


def gap(a, b):
    return max(a[0] - b[2], b[0] - a[2], a[1] - b[3], b[1] - a[3])


def margin(outer, inner):
    return min(inner[0] - outer[0], inner[1] - outer[1], outer[2] - inner[2], outer[3] - inner[3])


def descendants(element, dx=0, dy=0):
    """Everything inside an element, each with how far it has been moved."""
    for child in element:
        transform = child.get("transform", "translate(0 0)")
        assert re.fullmatch(r"translate\(\S+ \S+\)", transform), "a sheet is scaled or turned"
        shift = numbers(transform)
        x, y = dx + shift[0], dy + shift[1]
        yield child, x, y
        yield from descendants(child, x, y)


def of_class(element, name):
    return ((child, x, y) for child, x, y in descendants(element) if child.get("class") == name)


def is_inside(point, corners):
    x, y = point
    edges = itertools.pairwise(corners + corners[:1])
    return sum((b > y) != (d > y) and x < a + (y - b) * (c - a) / (d - b) for (a, b), (c, d) in edges) % 2 == 1


def ink(group):
    corners = []
    for path in group.findall("{*}path"):
        box = bounds(pairs(path.get("d").replace("h.1", " ")), float(path.get("stroke-width", 0)) / 2)
        corners += [box[:2], box[2:]]
    return bounds(corners)


def contrast(one, other):
    """The ratio of two colours' brightness, as WCAG defines it. It's from 1 to 21."""

    def brightness(color):
        levels = [byte / 255 for byte in bytes.fromhex(color.removeprefix("#"))]
        red, green, blue = [v / 12.92 if v <= 0.04045 else ((v + 0.055) / 1.055) ** 2.4 for v in levels]
        return 0.2126 * red + 0.7152 * green + 0.0722 * blue + 0.05

    return max(brightness(one) / brightness(other), brightness(other) / brightness(one))


def colors(group):
    return [path.get("stroke", path.get("fill")) for path in group.findall("{*}path")]


def window_bounds(path):
    """A window is a rectangle, or the porthole, whose right end is a half circle."""
    if rounded := re.fullmatch(r"M(\d+) (\d+) H(\d+) A(\d+) \4 0 0 1 \3 (\d+) H\1 Z", path):
        left, top, centre, radius, bottom = map(float, rounded.groups())
        assert bottom - top == 2 * radius
        return (left, top, centre + radius, bottom)
    return tuple(map(float, re.fullmatch(r"M(\d+) (\d+) H(\d+) V(\d+) H\1 Z", path).groups()))


def fold_direction(line):
    """The instructions say that dash-dot creases are mountains, and dashed ones are valleys."""
    dashes = numbers(line.get("stroke-dasharray"))[::2]
    return {(True, False): 1, (True,): -1}[tuple(dash > 5 for dash in dashes)]


class Piece:
    def __init__(self, group):
        self.group = group
        self.corners = pairs(group.find("{*}polygon[@class='cut']").get("points"))
        self.box = bounds(self.corners)
        assert self.box[:2] == (0, 0)
        self.creases = []
        for line in group.findall("{*}line"):
            x, top, x2, bottom = (float(line.get(name)) for name in ["x1", "y1", "x2", "y2"])
            assert (x2, top, bottom) == (x, 0, self.box[3]), "a crease isn't straight across"
            self.creases.append((x, fold_direction(line)))
        self.creases.sort()
        self.edges = [0] + [x for x, _ in self.creases] + [self.box[2]]
        self.marks = {
            patch.find("{*}text").text: moved(bounds(pairs(patch[0].get("points"))), x, y)
            for patch, x, y in of_class(group, "glue")
        }

    def fold(self, bends, x, place, heading):
        """Bends each crease, and sets the piece down with its point x at a place and heading."""
        self.points, self.headings = [0j], [1 + 0j]
        for (_, sign), bend in zip(self.creases, bends, strict=True):
            self.headings.append(self.headings[-1] * cmath.rect(1, sign * bend))
        for (left, right), step in zip(itertools.pairwise(self.edges), self.headings):
            self.points.append(self.points[-1] + (right - left) * step)
        start, way = self.at(x)
        self.points = [place + (point - start) * heading / way for point in self.points]
        self.headings = [step * heading / way for step in self.headings]

    def at(self, x):
        panel = sum(x > crease for crease, _ in self.creases)
        return self.points[panel] + (x - self.edges[panel]) * self.headings[panel], self.headings[panel]

    def mark(self, letter):
        left, top, right, bottom = self.marks[letter]
        assert top + bottom == self.box[3], f"mark {letter} isn't level with its tab"
        return (left + right) / 2

    def printed_on(self, panel, name):
        """The elements of a class, which all have to be measured from this panel's corner."""
        found = list(of_class(self.group, name))
        assert all((x, y) == (self.edges[panel], 0) for _, x, y in found), f"a {name} has been moved"
        return [element for element, _, _ in found]

    def covers(self, panel, partner, letter):
        """Whether this panel hides a mark when it's glued to the middle of it."""
        left, top, right, bottom = partner.marks[letter]
        start, end = self.edges[panel : panel + 2]
        xs = [(start + end + side * (right - left - 1)) / 2 for side in (-1, 1)]
        ys = [(self.box[3] + side * (bottom - top - 1)) / 2 for side in (-1, 1)]
        return all(start < x < end and is_inside((x, y), self.corners) for x in xs for y in ys)


def check_true_size(root, width, height):
    style = re.fullmatch(r"@page { margin: 0; size: (\S+)(mm|in) (\S+)\2 }", root.find("{*}style").text)
    scale = {"mm": 1, "in": 25.4}[style[2]]
    assert [round(float(style[i]) * scale, 1) for i in (1, 3)] == [width, height], "a browser would shrink it"

    rule, label = root[-2:]
    assert label.text == "50 mm" and rule.get("transform") is None
    assert re.fullmatch(r"M\d+ \d+ v(\d+) h500 v-\1", rule.get("d")), "the rule isn't 50 mm long"


def read_sheet(path, paper, kind=Piece):
    root = ElementTree.parse(path).getroot()
    width, height = messages.PAPERS[paper]
    assert (root.get("width"), root.get("height")) == (f"{width}mm", f"{height}mm")
    page = tuple(numbers(root.get("viewBox")))
    assert page == (0, 0, round(width * 10), round(height * 10))
    check_true_size(root, width, height)
    found = [(kind(group), x, y) for group, x, y in of_class(root, "piece")]
    boxes = [moved(piece.box, x, y) for piece, x, y in found]
    assert all(margin(page, box) >= 70 for box in boxes), "a piece is in the printer's margin"
    assert all(gap(a, b) >= 30 for a, b in itertools.combinations(boxes, 2)), "two pieces touch"
    # A letter that's printed just above a panel says where that panel's back is glued.
    labels = [(label.text, float(label.get("x")), float(label.get("y"))) for label in root.findall("{*}text")]
    for piece, left, top in found:
        piece.labels = [
            "".join(text for text, x, y in labels if start < x - left < end and 0 < top - y < 30)
            for start, end in itertools.pairwise(piece.edges)
        ]
    return [piece for piece, _, _ in found]


def cross(a, b, c, d):
    def side(p, q, r):
        return ((q - p).conjugate() * (r - p)).imag / abs(q - p)

    return side(a, b, c) * side(a, b, d) < -1e-3 and side(c, d, a) * side(c, d, b) < -1e-3


def assemble(front, rear, strut, angle):
    """Glues A and C, and checks that B and D meet. Returns how far right of the face the sky is."""
    front.fold([math.pi - angle, angle, math.pi - angle], front.edges[1] + 1, 1, 1)
    place, heading = front.at(front.mark("A"))
    rear.fold([angle], rear.mark("A"), place, -heading)
    strut.fold([angle] * 3, strut.edges[1] / 2, *rear.at(rear.mark("C")))

    (tab, tab_way), (mark, mark_way) = front.at(front.mark("B")), rear.at(rear.mark("B"))
    assert abs(tab - mark) < 1e-6 and abs(tab_way + mark_way) < 1e-6, "tab B misses"
    foot, foot_way = strut.at((strut.edges[3] + strut.edges[4]) / 2)
    mark, mark_way = rear.at(rear.mark("D"))
    assert abs(foot - mark) < 1e-6 and abs(foot_way - mark_way) < 1e-6, "tab D misses"

    panels = [ends for piece in (front, rear, strut) for ends in itertools.pairwise(piece.points)]
    assert not any(cross(*a, *b) for a, b in itertools.combinations(panels, 2)), "panels cross"
    assert all(-1e-6 <= point.imag <= rear.points[1].imag + 1e-6 for point in strut.points)
    return rear.points[1].real


def read_flat(porthole, windows, prints, offset):
    """Reads down each ring, from the innermost. Returns its words, as (character, ink, window)."""
    radius = (porthole[3] - porthole[1]) / 2
    beacon = complex(porthole[2] - radius, porthole[1] + radius)
    found = []
    for window in windows:
        (group,) = [group for group in prints if gap(window, moved(ink(group), offset)) < 0]
        box = ink(group)
        middle = complex((box[0] + box[2]) / 2 + offset, (window[1] + window[3]) / 2)
        found.append((abs(middle - beacon), (letters.read(group, box, window), box, window)))

    rings, last = [], -math.inf
    for distance, letter in sorted(found):
        if distance - last > 5:
            rings.append([])
        rings[-1].append(letter)
        last = distance

    words = []
    for ring in rings:
        bottom = -math.inf
        for name, box, window in sorted(ring, key=lambda letter: letter[2][1]):
            if window[1] - bottom > (window[3] - window[1]) / 2:
                words.append([])
            words[-1].append((name, box, window))
            bottom = window[3]
    return words


class Box:
    """The five pieces that the program draws for a message, and what can be read through them."""

    def __init__(self, text, paper):
        assert messages.run(text, paper)
        (self.front,) = read_sheet("box/1-face.svg", paper)
        (self.rear,) = read_sheet("box/2-sky.svg", paper)
        self.jacket, self.strut, self.probe = read_sheet("box/3-probe.svg", paper)
        self.porthole, *windows = [window_bounds(w.get("d")) for w in self.front.printed_on(1, "window")]
        self.prints = self.rear.printed_on(1, "letter")
        self.words = read_flat(self.porthole, windows, self.prints, self.open_to(0))
        self.windows = [window for word in self.words for _, _, window in word]

    def open_to(self, angle):
        offset = assemble(self.front, self.rear, self.strut, angle)
        self.probe.fold([], self.probe.box[2] / 2, *self.strut.at(self.strut.mark("E")))
        return offset


def check(text, paper):
    built = Box(text, paper)
    front, rear, jacket, strut, probe = built.front, built.rear, built.jacket, built.strut, built.probe
    words, prints, windows = built.words, built.prints, built.windows
    for picture in ["preview", "opening"]:
        ElementTree.parse(f"box/{picture}.svg")

    assert front.box[3] == rear.box[3]
    assert jacket.box[2] < rear.edges[1] and jacket.box[3] < rear.box[3]
    assert strut.edges[1] <= strut.mark("E") - probe.box[2] / 2
    assert strut.mark("E") + probe.box[2] / 2 <= strut.edges[2]

    assert strut.labels == ["C", "", "", "D"]
    tabs = [(front, 0, rear, "A"), (front, 3, rear, "B"), (strut, 0, rear, "C"), (strut, 3, rear, "D")]
    for piece, panel, partner, letter in [*tabs, (probe, 0, strut, "E")]:
        assert piece.covers(panel, partner, letter), f"mark {letter} shows"

    holes = [built.porthole, *windows]
    face = (0, 0, front.edges[2] - front.edges[1], front.box[3])
    for hole in holes:
        assert min(hole[2] - hole[0], hole[3] - hole[1], margin(face, hole)) >= 100, "too small to cut"
    assert all(gap(a, b) >= 30 for a, b in itertools.combinations(holes, 2)), "a bridge is too thin"

    reading = " ".join("".join(name for name, _, _ in word) for word in words)
    assert reading == text, f"it reads {reading}"
    inks = [(name, box) for word in words for name, box, _ in word]
    spelled = heard = text.replace(" ", "")
    assert len(windows) == len(prints) == len(spelled)

    night = rear.group.find("{*}g[@id='sky']//{*}rect").get("fill")
    star_prints = rear.printed_on(1, "star")
    assert all(contrast(color, night) >= 7 for group in prints for color in colors(group)), "a letter is faint"
    assert all(contrast(colors(group)[0], night) >= 3 for group in star_prints), "a star is faint"
    stars = [ink(group) for group in star_prints]
    assert all(gap(star, box) > 0 for star in stars for _, box in inks), "a star is on a letter"

    # The sky only slides sideways, so a hole can only show the letters that are level with it.
    lanes = [[(name, box) for name, box in inks if box[1] < hole[3] and hole[1] < box[3]] for hole in holes]
    for quarter_degrees in range(361):
        offset = built.open_to(math.radians(quarter_degrees / 4))
        seen = [
            [(name, box) for name, box in lane if gap(hole, moved(box, offset)) < 0]
            for hole, lane in zip(holes, lanes)
        ]
        assert not seen[0], "a letter shows in the porthole"
        now = "".join(name for shown in seen for name, _ in shown)
        assert now in (heard, heard[:-1]), f"{heard} became {now}"
        assert all(len(shown) == 1 for shown in seen[1 : 1 + len(now)]), "a letter strayed"
        heard = now
        if quarter_degrees == 0:
            assert now == spelled
            for window, [(_, box)] in zip(windows, seen[1:]):
                assert margin(window, moved(box, offset)) > 14.9, "a letter is cut off"
            assert all(gap(hole, moved(star, offset)) > 0 for hole in holes for star in stars)

    assert heard == ""
    assert all(any(margin(window, star) > 0 for star in stars) for window in windows), "no star"


if __name__ == "__main__":
    assert set("".join(text for text, _ in CASES)) >= set(letters.SPECIMEN)
    seed = int(sys.argv[1]) if len(sys.argv) > 1 else 0
    for case in [*CASES, *messages.generated(seed, 48)]:
        print(*case)
        check(*case)
