#!/usr/bin/env python3
"""Has Chromium print and paint the stand's sheet, as in_a_browser.py does the others."""
import messages
from card import read_stand
from drawing import moved
from in_a_browser import check_margins, check_printing, paint, source

# The first two have the tallest stand and the longest, which leave the least room for the rest.
CASES = [("BYE", "a4"), ("GO DEAR THE JOURNEY THE", "letter"), ("BYE", "a3"), ("♥", "tabloid")]


def check_beside_stand(paper):
    """Nothing runs into the stand from below or beside its base, or down into the sheet's caption."""
    stand, (width, height) = read_stand(paper), (round(10 * mm) for mm in messages.PAPERS[paper])
    _, top, right, bottom = moved(stand.box, *stand.place)
    strips = [
        (0, bottom + 2, width, bottom + 25),
        (right + 2, 0, right + 35, top + stand.widths[0] - 2),
        (0, height - 128, width, height - 108),
    ]
    (found,) = paint([(source("4-stand"), strips)])
    assert all(set(pixels) == {255} for pixels in found), "the stand's sheet is crowded"


for text, paper in CASES:
    print(text, paper)
    assert messages.run(text, paper)
    check_printing(paper, ["4-stand"])
    check_margins(paper, ["4-stand"])
    check_beside_stand(paper)
