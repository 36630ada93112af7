#!/usr/bin/env python3
"""Checks that preview.svg and opening.svg show the box that the sheets make.

Each picture has to use the sheets' own art and windows, put every panel where the folded sheets put
it, and paint nearer panels over further ones. A matrix is SVG's (a, b, c, d, e, f).
"""
import cmath
import itertools
import math
import re
import xml.etree.ElementTree as ElementTree

import messages
from card import FLOOR, FRONT_BRIM, FRONT_RISER, Box, read_stand
from drawing import bounds, gap, margin, moved, numbers, pairs, tag

IDENTITY = (1, 0, 0, 1, 0, 0)

# These have the fewest exits to choose the preview's moments from.
SHORTEST = [(letter * size, "a4") for letter in "W!" for size in (1, 2, 3)]


def matrix_of(kind, values):
    match kind, values:
        case "translate", [x, y]:
            return (1, 0, 0, 1, x, y)
        case "scale", [x, y]:
            return (x, 0, 0, y, 0, 0)
        case "matrix", _:
            return tuple(values)
    raise ValueError(f"an unknown transform, {kind} {values}")


def apply(m, x, y):
    return complex(m[0] * x + m[2] * y + m[4], m[1] * x + m[3] * y + m[5])


def product(outer, inner):
    origin = apply(outer, 0, 0)
    columns = [apply(outer, *inner[:2]) - origin, apply(outer, *inner[2:4]) - origin, apply(outer, *inner[4:])]
    return tuple(part for column in columns for part in (column.real, column.imag))


def transform_at(element, seconds):
    motion = element.find("{*}animateTransform")
    if motion is None:
        kind, _, values = element.get("transform", "translate(0 0)").partition("(")
        return matrix_of(kind, numbers(values))

    assert set(motion.attrib) == {"attributeName", "type", "values", "keyTimes", "dur", "repeatCount"}
    assert (motion.get("attributeName"), motion.get("repeatCount")) == ("transform", "indefinite")
    time = seconds / float(motion.get("dur").removesuffix("s")) % 1
    keys = list(zip(numbers(motion.get("keyTimes")), map(numbers, motion.get("values").split(";")), strict=True))
    assert keys[0][1] == keys[-1][1], "the animation jumps as it starts again"
    (start, first), (end, second) = next(pair for pair in itertools.pairwise(keys) if time <= pair[1][0])
    return matrix_of(motion.get("type"), [a + (b - a) * (time - start) / (end - start) for a, b in zip(first, second)])


def painted(element, seconds=0, outer=IDENTITY):
    """Yields the id of each panel in the order that it's painted, with its matrix."""
    matrix = product(outer, transform_at(element, seconds))
    if tag(element) == "use":
        yield element.get("href").removeprefix("#"), matrix
    for child in element:
        assert tag(child) in ("g", "use", "text", "animateTransform"), "something else is in the picture"
        yield from painted(child, seconds, matrix)


def panels_of(built):
    """Each panel's name, with its piece and its place in that. A later piece is glued over an earlier one."""
    return {
        group.get("id"): (piece, i)
        for piece in (built.rear, built.strut, built.probe, built.front)
        for i, group in enumerate(piece.group.findall("{*}g"))
    }


def parts_of(stand):
    return {group.get("id"): i for i, group in enumerate(stand.parts)}


def check_art(root, built, stand):
    """Checks that each panel is drawn as on its sheet. Returns the sheets' name for each id."""
    names, panels = {}, panels_of(built)
    for art in root.find("{*}defs"):
        name, is_pierced = art.get("id"), art[0].get("id") == "windows-edge"
        if is_pierced:
            (edge,), art = art
            assert art.attrib == {"clip-path": "url(#windows-edge)"} and edge.get("clip-rule") == "evenodd"
            outline, *holes = re.findall(r"M[^Z]*Z", edge.get("d"))
            assert outline == art[0][0].get("d")
            assert holes == [window.get("d") for window in built.front.printed_on(1, "window")]

        names[name] = panel = art[0].get("id").removesuffix("-edge")
        assert is_pierced == (panel == "face")
        if panel in parts_of(stand):
            on_sheet = stand.parts[parts_of(stand)[panel]]
            assert list(map(ElementTree.tostring, art)) == list(map(ElementTree.tostring, on_sheet)), panel
            continue

        piece, i = panels[panel]
        on_sheet = piece.group.findall("{*}g")[i][:2]  # Glue marks and cuts come after these.
        assert list(map(ElementTree.tostring, art)) == list(map(ElementTree.tostring, on_sheet)), panel
        assert bounds(pairs(art[0][0].get("d"))) == (0, 0, piece.edges[i + 1] - piece.edges[i], piece.box[3])
    return names


def check_stand(built, stand, drawn, eye, rise):
    """The stand is in the middle of the open box, under its bottom edge. Returns its corners in the picture."""
    order, matrices = [name for name, _ in drawn], dict(drawn)
    shown = [name for name in order if name in parts_of(stand)]
    assert [parts_of(stand)[name] for name in shown] == [FLOOR, FRONT_RISER, FRONT_BRIM]
    assert order[:5] == ["sky", "left_wall", *shown], "the stand is painted out of turn"

    stand.raise_to(math.pi / 2)
    depth, height = built.rear.edges[1], built.rear.box[3]
    left = (built.rear.box[2] - depth - stand.length) // 2
    front = (depth - stand.widths[FLOOR]) // 2 - stand.points[FRONT_BRIM].real
    corners = []
    for name in shown:
        i = parts_of(stand)[name]
        for x, (y, section) in itertools.product([0, stand.length], zip([0, stand.widths[i]], stand.points[i:])):
            point = complex(left + x, front + section.real) * eye
            expected = apply(matrices["face"], 0, height - section.imag) + complex(point.real, -point.imag * rise)
            assert abs(apply(matrices[name], x, y) - expected) < 0.2, f"{name} is out of place"
            corners.append((expected.real, expected.imag))
    return corners


def check_view(built, stand, drawn):
    """Finds the angle and the eye that a picture claims, from its face and its sky, and checks the rest.

    Returns the angle in degrees, whether it's seen straight on, and the picture's bounds. The stand has
    to be in a picture from above, and in no other.
    """
    matrices, panels = dict(drawn), panels_of(built)
    order = [name for name, _ in drawn if name in panels]
    face = matrices["face"]
    rise = math.sqrt(1 - face[3] ** 2)
    eye = cmath.rect(1, -math.atan2(face[1] / rise, face[0]) if rise else 0)
    slide = (matrices["sky"][4] - face[4]) / built.rear.edges[1]
    assert -1e-9 < slide < 1 + 1e-9
    angle = math.acos(min(slide, 1)) - cmath.phase(eye)

    def ends(name):
        piece, i = panels[name]
        return [(point - built.front.points[1]) * eye for point in piece.points[i : i + 2]]

    built.open_to(angle)
    assert rise or len(order) == len(drawn), "the stand is under a box that's being opened"
    corners = check_stand(built, stand, drawn, eye, rise) if rise else []
    for name, (piece, i) in panels.items():
        start, end = ends(name)
        if name not in matrices:
            assert end.real - start.real < 1, f"{name} faces the eye, and isn't drawn"
            continue

        top = (built.front.box[3] - piece.box[3]) / 2
        for (x, point), y in itertools.product([(0, start), (abs(end - start), end)], [0, piece.box[3]]):
            expected = apply(face, 0, top + y) + complex(point.real, -point.imag * rise)
            assert abs(apply(matrices[name], x, y) - expected) < 0.2, f"{name} is out of place"
            corners.append((expected.real, expected.imag))

    # The flat box's layers are in the order that they have when it's a little open.
    built.open_to(max(angle, 0.01))
    for under, over in itertools.combinations(order, 2):
        (a, b), (c, d) = ends(under), ends(over)
        left, right = max(a.real, c.real), min(b.real, d.real)
        if right - left > 1:
            x = (left + right) / 2
            far, near = [p.imag + (q - p).imag * (x - p.real) / (q - p).real for p, q in [(a, b), (c, d)]]
            is_glued_over = abs(far - near) < 1e-6 and list(panels).index(over) > list(panels).index(under)
            assert near < far - 1e-6 or is_glued_over, f"{over} is painted over {under}"

    return math.degrees(angle), rise == 0 and eye == 1, bounds(corners)


def heard(built, degrees):
    offset = built.open_to(math.radians(degrees))
    words = [[name for name, box, window in word if gap(window, moved(box, offset)) < -0.2] for word in built.words]
    return " ".join("".join(word) for word in words).strip()


def read_picture(name, built, stand):
    root = ElementTree.parse(f"box/{name}.svg").getroot()
    assert [tag(child) for child in root[:3]] == ["title", "rect", "defs"]
    names = check_art(root, built, stand)

    def view(frame, seconds=0):
        degrees, is_straight_on, box = check_view(built, stand, [(names[id], m) for id, m in painted(frame, seconds)])
        assert margin(numbers(root.get("viewBox")), box) >= 0, "the box runs off the picture"
        return degrees, is_straight_on, box

    return root[3:], view


def check(text, paper):
    built, stand = Box(text, paper), read_stand(paper)
    frames, view = read_picture("preview", built, stand)
    angles, straight, boxes = zip(*map(view, frames))
    assert straight == (True,) * 5 + (False,)
    assert all(b - a > 1 for a, b in itertools.pairwise(angles[:5])), "a picture is no further open than the last"
    assert [round(angles[i], 1) for i in (0, 4, 5)] == [0, 90, 90]
    assert all(gap(a, b) > 0 for a, b in itertools.combinations(boxes, 2)), "two pictures overlap"
    opening = [f"Opening: {heard(built, degrees)}" for degrees in angles[1:4]]
    captions = [frame.find("{*}text").text for frame in frames]
    assert captions == [f"Flat: {text}", *opening, "Open", "Open, from above, on its stand"], captions

    (film,), view = read_picture("opening", built, stand)
    angles, straight, _ = zip(*(view(film, quarters / 4) for quarters in range(65)))
    angles = [round(degrees, 1) for degrees in angles]
    opened = angles.index(90)
    assert all(straight) and angles[0] == angles[-1] == 0 and len(set(angles)) > 30
    assert angles == sorted(angles[:opened]) + sorted(angles[opened:], reverse=True), "it doesn't open and shut"


for case in [*messages.FIXED, *SHORTEST, *messages.generated(1, 24)]:
    print(*case)
    check(*case)
