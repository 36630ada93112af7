#!/usr/bin/env python3
"""Builds the box from the SVG files alone, as someone with a knife would, and looks through it.

This knows nothing of the program's model. It measures the cuts, creases, marks and ink that are
drawn, in tenths of a millimetre.

To try other messages by hand, set PROGRAM and pass a number as the seed.
"""
import itertools
import math
import sys
import xml.etree.ElementTree as ElementTree

import letters
import messages
from card import Box
from drawing import colors, contrast, gap, ink, margin, moved


def check(text, paper):
    built = Box(text, paper)
    front, rear, jacket, strut, probe = built.front, built.rear, built.jacket, built.strut, built.probe
    words, prints, windows = built.words, built.prints, built.windows
    for picture in ["preview", "opening"]:
        ElementTree.parse(f"box/{picture}.svg")

    assert front.box[3] == rear.box[3]
    assert jacket.box[2] < rear.edges[1] and jacket.box[3] < rear.box[3]
    assert strut.edges[1] <= strut.mark("E") - probe.box[2] / 2
    assert strut.mark("E") + probe.box[2] / 2 <= strut.edges[2]

    assert strut.labels == ["C", "", "", "D"]
    tabs = [(front, 0, rear, "A"), (front, 3, rear, "B"), (strut, 0, rear, "C"), (strut, 3, rear, "D")]
    for piece, panel, partner, letter in [*tabs, (probe, 0, strut, "E")]:
        assert piece.covers(panel, partner, letter), f"mark {letter} shows"

    holes = [built.porthole, *windows]
    face = (0, 0, front.edges[2] - front.edges[1], front.box[3])
    for hole in holes:
        assert min(hole[2] - hole[0], hole[3] - hole[1], margin(face, hole)) >= 100, "too small to cut"
    assert all(gap(a, b) >= 30 for a, b in itertools.combinations(holes, 2)), "a bridge is too thin"

    reading = " ".join("".join(name for name, _, _ in word) for word in words)
    assert reading == text, f"it reads {reading}"
    inks = [(name, box) for word in words for name, box, _ in word]
    spelled = heard = text.replace(" ", "")
    assert len(windows) == len(prints) == len(spelled)

    night = rear.group.find("{*}g[@id='sky']//{*}rect").get("fill")
    star_prints = rear.printed_on(1, "star")
    assert all(contrast(color, night) >= 7 for group in prints for color in colors(group)), "a letter is faint"
    assert all(contrast(colors(group)[0], night) >= 3 for group in star_prints), "a star is faint"
    stars = [ink(group) for group in star_prints]
    assert all(gap(star, box) > 0 for star in stars for _, box in inks), "a star is on a letter"

    # The sky only slides sideways, so a hole can only show the letters that are level with it.
    lanes = [[(name, box) for name, box in inks if box[1] < hole[3] and hole[1] < box[3]] for hole in holes]
    for quarter_degrees in range(361):
        offset = built.open_to(math.radians(quarter_degrees / 4))
        seen = [
            [(name, box) for name, box in lane if gap(hole, moved(box, offset)) < 0]
            for hole, lane in zip(holes, lanes)
        ]
        assert not seen[0], "a letter shows in the porthole"
        now = "".join(name for shown in seen for name, _ in shown)
        assert now in (heard, heard[:-1]), f"{heard} became {now}"
        assert all(len(shown) == 1 for shown in seen[1 : 1 + len(now)]), "a letter strayed"
        heard = now
        if quarter_degrees == 0:
            assert now == spelled
            for window, [(_, box)] in zip(windows, seen[1:]):
                assert margin(window, moved(box, offset)) > 14.9, "a letter is cut off"
            assert all(gap(hole, moved(star, offset)) > 0 for hole in holes for star in stars)

    assert heard == ""
    assert all(any(margin(window, star) > 0 for star in stars) for window in windows), "no star"


assert set("".join(text for text, _ in messages.FIXED)) >= set(letters.SPECIMEN)
seed = int(sys.argv[1]) if len(sys.argv) > 1 else 0
for case in [*messages.FIXED, *messages.generated(seed, 48)]:
    print(*case)
    check(*case)
