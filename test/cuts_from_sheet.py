#!/usr/bin/env python3
"""Follows face-cuts.svg as a cutting machine would, and compares that with a knife on sheet 1.

Like build_from_sheets.py, this reads only the files, and takes a number as the seed.
"""
import itertools
import pathlib
import re
import sys
import xml.etree.ElementTree as ElementTree

import messages
from card import Box
from drawing import bounds, descendants, moved, of_class, pairs, tag


def follow(path, dx, dy):
    """One closed line, as its strokes on the page. Each is (start, end, arc), with no arc if it's straight."""
    assert re.fullmatch(r"M[\d ,HVA]*Z", path), "a cut isn't one closed line"
    stops = []
    for command, arguments in re.findall(r"([MHVA])([^A-Z]*)", path):
        found = [int(number) for number in re.findall(r"\d+", arguments)]
        if command == "M":
            stops += [(point, ()) for point in pairs(arguments)]
        elif command == "A":
            stops.append((tuple(found[5:]), tuple(found[:5])))
        else:
            (x, y), (to,) = stops[-1][0], found
            stops.append(((to, y) if command == "H" else (x, to), ()))
    placed = [((x + dx, y + dy), arc) for (x, y), arc in stops]
    return [(start, end, arc) for (start, _), (end, arc) in itertools.pairwise(placed + placed[:1])]


def by_machine(page):
    """Every line on the page, in order. There may be nothing else, and nothing that restyles one."""
    lines = []
    for element, x, y in descendants(page):
        if tag(element) == "path":
            lines.append(follow(element.attrib.pop("d"), x, y))
            assert element.attrib == {"fill": "none", "stroke": "#000000", "stroke-width": "1"}
        else:
            assert (tag(element), list(element.attrib)) in [("title", []), ("g", ["transform"])], "more is drawn"
    return lines


def by_hand(sheet, built):
    """Sheet 1's windows in the order that their letters are read, its porthole, and its outline."""
    porthole, *windows = [follow(window.get("d"), x, y) for window, x, y in of_class(sheet, "window")]
    ((edge, left, top),) = of_class(sheet, "cut")
    at = {bounds([start for start, _, _ in window]): window for window in windows}
    in_order = [at[moved(window, left + built.front.edges[1], top)] for window in built.windows]
    assert sorted(in_order) == sorted(windows)
    return [*in_order, porthole, follow(f"M{edge.get('points')} Z", left, top)]


def files():
    return {path.name: path.read_bytes() for path in pathlib.Path("box").iterdir()}


def check(text, paper):
    built, without = Box(text, paper), files()
    assert "face-cuts.svg" not in without, "the last box's cuts are still there"
    printed = messages.run(text, paper, "--cuts").splitlines()
    written = files()
    page, sheet = ElementTree.fromstring(written.pop("face-cuts.svg")), ElementTree.fromstring(written["1-face.svg"])
    assert written == without, "the option changes another file"
    assert page.attrib == sheet.attrib, "the page isn't sheet 1's"

    lines = by_machine(page)
    assert lines == by_hand(sheet, built), "the machine and the knife differ"
    assert len(lines) == len(text.replace(" ", "")) + 2
    assert printed[5:] == [f"face-cuts.svg has {len(lines)} cuts, for a cutting machine."]

    # A blade that goes over a line again tears it.
    strokes = [frozenset(stroke[:2]) for line in lines for stroke in line]
    assert len(set(strokes)) == len(strokes) and all(len(ends) == 2 for ends in strokes), "a line is cut twice"


seed = int(sys.argv[1]) if len(sys.argv) > 1 else 0
for case in [*messages.FIXED, *messages.generated(seed, 24)]:
    print(*case)
    check(*case)
