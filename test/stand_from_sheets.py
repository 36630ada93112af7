#!/usr/bin/env python3
"""Makes the stand from its sheet, sets the box from the other three on it, and pushes the box over.

Like build_from_sheets.py, this only knows what's drawn, in tenths of a millimetre.
"""
import cmath
import itertools
import math
import re
import sys

import messages
from card import BACK_BRIM, BACK_RISER, BASE, FLOOR, FRONT_BRIM, FRONT_RISER, Box, read_stand
from drawing import colors, contrast, cross, gap, ink, margin, moved, of_class

THICKNESSES, ERRORS = (2, 3, 4), (-5, 0, 5)

# The deepest and the shallowest boxes leave the least room on the sheet, and the most play.
EXTREMES = [("BYE", paper) for paper in messages.PAPERS] + [("GO DEAR THE JOURNEY THE", "letter")]

DIRECTIONS = [
    "OPEN THE BOX BY EASING ITS SIDES TOGETHER. POP UP THIS STAND, STARS ON TOP,",
    "AND SET THE BOX OVER IT. LIFT OFF AND PRESS FLAT TO HEAR THE PROBE AGAIN.",
    "TO PRESS IT FLAT, HOLD THE BOX WITH ITS WINDOWS FACING YOU",
    "AND THE PROBE ON YOUR LEFT. THEN PUSH ITS FRONT TO YOUR LEFT.",
]


def check_folding(stand, built):
    assert min(stand.widths) >= 80, "a part is narrower than the box's tabs"
    assert stand.labels == ["", "G", "", "", "", "H"]

    for degrees in range(181):
        stand.raise_to(math.radians(degrees))
        assert abs(stand.points[-1] - stand.points[0]) < 1e-6, "brim H misses the base's edge"
        for brim in (BACK_BRIM, FRONT_BRIM):
            assert abs(stand.points[brim].imag) < 1e-6 and abs(stand.looks(brim) + stand.looks(BASE)) < 1e-6
        parts = list(itertools.pairwise(stand.points))
        assert not any(cross(*a, *b) for a, b in itertools.combinations(parts, 2)), "parts cross"
        assert all(point.imag > -1e-6 for point in stand.points), "a part goes through the shelf"
        if degrees in (0, 180):
            across = [point.real for point in stand.points]
            assert all(abs(point.imag) < 1e-6 for point in stand.points), "it doesn't fold flat"
            assert max(across) - min(across) <= built.rear.box[3] and stand.length <= built.rear.box[2]


def dyes(group):
    return [rect.get("fill") for rect in group.iterfind(".//{*}rect")]


def check_print(stand, built):
    stand.raise_to(math.pi / 2)
    assert all(abs(stand.looks(part) - 1j) < 1e-6 for part in (BACK_BRIM, FLOOR, FRONT_BRIM))
    assert abs(stand.looks(BASE) + 1j) < 1e-6, "the words don't face the shelf"

    night = dyes(built.rear.group.find("{*}g[@id='sky']"))[0]
    assert all(dyes(stand.parts[part]) == [night] for part in (BACK_RISER, FLOOR, FRONT_RISER))
    for brim in (BACK_BRIM, FRONT_BRIM):
        assert night not in dyes(stand.parts[brim]) and dyes(stand.parts[brim])[-1] in dyes(built.jacket.group)


def read_directions(stand):
    lines = {}
    for group, x, y in of_class(stand.group, "letter"):
        box = moved(ink(group), x, y)
        assert margin((0, 0, stand.length, stand.widths[BASE]), box) >= 30, "a word is off the base"
        assert all(contrast(color, dyes(stand.parts[BASE])[0]) >= 7 for color in colors(group))
        name = group.find("{*}desc").text
        assert not name.isalpha() or box[3] - box[1] >= 30, "a word is under 3 mm tall"
        line, right = lines.get(y, ("", box[0] - 1))
        assert box[0] > right, "two letters touch"
        lines[y] = (line + " " * (box[0] - right > 10) + name, box[2])
    return [line for _, (line, _) in sorted(lines.items())]


def check_obeying(directions, built, text):
    """Holds the open box and presses it as the directions say, and reads what shows."""
    said = " ".join(directions)
    hold, push = (re.search(f"{words} YOUR (LEFT|RIGHT)", said) for words in ["PROBE ON", "FRONT TO"])
    assert hold and push and "WINDOWS FACING YOU" in said, "the directions leave the way to chance"
    hold, push = ({"LEFT": -1, "RIGHT": 1}[found[1]] for found in (hold, push))

    built.open_to(math.pi / 2)
    probe_side = math.copysign(1, (built.probe.points[0] - sum(built.front.points[1:3]) / 2).real)
    assert hold == probe_side, "it's held upside down"

    # The sky goes the other way from the front.
    offset = built.open_to(math.pi / 2 + push * math.pi / 2)
    shown = [[name for name, box, window in word if margin(window, moved(box, offset)) > 0] for word in built.words]
    assert " ".join(map("".join, shown)) == text, "it's pressed the wrong way"


def most_lean(depth, room, floor):
    """How far the sky can slide before a floor jams, however that twists. Both are (length, width)."""

    def fits(lean, twist):
        tilt = math.asin(lean / depth)
        corners = [complex(x, z) * cmath.rect(1, twist) for x in (0, floor[0]) for z in (0, floor[1])]
        across, deep = zip(*((corner.real - corner.imag * math.tan(tilt), corner.imag) for corner in corners))
        return max(across) - min(across) <= room[0] and max(deep) - min(deep) <= room[1] * math.cos(tilt)

    widest = (room[1] - floor[1]) / floor[0]
    twists = [widest * i / 50 for i in range(-51, 52)]
    low, high = 0, depth
    while high - low > 0.05:
        middle = (low + high) / 2
        low, high = (middle, high) if any(fits(middle, twist) for twist in twists) else (low, middle)
    return high


def check_in_place(stand, built):
    depth, width, height = built.rear.edges[1], built.rear.box[2] - built.rear.edges[1], built.rear.box[3]
    floor, top = stand.widths[FLOOR], stand.widths[FRONT_RISER] + max(ERRORS) + max(THICKNESSES)
    assert all(top < height - window[3] for window in [built.porthole, *built.windows]), "it shows in a window"
    assert top < min(100, (height - max(built.strut.box[3], built.probe.box[3])) / 2)

    # At the worst, each wall is wholly inside its line, with a tab inside that.
    card, error = max(THICKNESSES), max(ERRORS)
    assert stand.length + error <= width - 3 * card, "it's too long"
    assert floor + card + error <= depth - 3 * card, "it's too wide"

    # At its loosest, the step can tip this far, and the box can slide as far out on a brim.
    sway = depth - floor - min(ERRORS)
    assert sway < stand.widths[FRONT_RISER] / 2 and sway < min(stand.widths[BACK_BRIM], stand.widths[FRONT_BRIM]) / 2

    leans = [most_lean(depth, (width, depth), (stand.length + min(ERRORS), floor + min(ERRORS)))]
    for card, longer, wider in itertools.product(THICKNESSES[::2], ERRORS[::2], ERRORS[::2]):
        # Tab A may push the left wall outward, and with it the sky's print to the left.
        leans.append(card + most_lean(depth, (width - card, depth), (stand.length + longer, floor + card + wider)))
    assert max(leans) <= 30, f"it leans by {max(leans) / 10} mm"

    for _, box, _ in itertools.chain(*built.words):
        swept = (box[0] - max(leans), box[1], box[2] + max(leans), box[3])
        assert all(gap(window, swept) >= 0 for window in [built.porthole, *built.windows]), "a letter shows"
    return max(leans)


seed = int(sys.argv[1]) if len(sys.argv) > 1 else 2
for text, paper in [*messages.FIXED, *EXTREMES, *messages.generated(seed, 24)]:
    built, stand = Box(text, paper), read_stand(paper)
    print(text, paper)
    check_folding(stand, built)
    check_print(stand, built)
    directions = read_directions(stand)
    check_obeying(directions, built, text)
    assert directions == DIRECTIONS
    print(f"  leans by {check_in_place(stand, built) / 10:.2f} mm at most")
