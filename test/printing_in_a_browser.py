#!/usr/bin/env python3
"""Has Chromium print and paint each sheet, which shows the size of its page and where its text reaches."""
import messages
from browser import paint, printed_pages, skip_without_chromium, source
from card import read_stand
from drawing import moved

# The first two have the tallest stand and the longest, which leave the least room for the rest.
STANDS = [("BYE", "a4"), ("GO DEAR THE JOURNEY THE", "letter"), ("BYE", "a3"), ("♥", "tabloid")]


def check_printing(paper, sheets):
    for name in sheets:
        pages = printed_pages(f"box/{name}.svg")
        assert len(pages) == 1, f"{name} prints on {len(pages)} pages"
        # Chromium rounds a page to about a hundredth of an inch.
        assert all(abs(found - wanted) < 0.3 for found, wanted in zip(pages[0], messages.PAPERS[paper]))


def check_margins(paper, sheets):
    width, height = (round(10 * mm) for mm in messages.PAPERS[paper])
    clear = 69  # A cut line is 0.2 mm wide, and its middle may be 7 mm from the edge.
    strips = [(0, 0, width, clear), (0, 0, clear, height), (width - clear, 0, width, height), (0, height - clear, width, height)]
    for name, found in zip(sheets, paint([(source(name), strips) for name in sheets])):
        assert all(set(pixels) == {255} for pixels in found), f"{name} has ink in the printer's margin"


def check_beside_stand(paper):
    """Nothing runs into the stand from below or beside its base, or down into the sheet's caption."""
    stand, (width, height) = read_stand(paper), (round(10 * mm) for mm in messages.PAPERS[paper])
    _, top, right, bottom = moved(stand.box, *stand.place)
    strips = [
        (0, bottom + 2, width, bottom + 25),
        (right + 2, 0, right + 35, top + stand.widths[0] - 2),
        (0, height - 128, width, height - 108),
    ]
    (found,) = paint([(source("4-stand"), strips)])
    assert all(set(pixels) == {255} for pixels in found), "the stand's sheet is crowded"


def check_sheets(text, paper, sheets):
    print(text, paper, *sheets)
    assert messages.run(text, paper)
    check_printing(paper, sheets)
    check_margins(paper, sheets)


skip_without_chromium()
for text, paper in messages.ONE_FOR_EACH_PAPER:
    check_sheets(text, paper, ["1-face", "2-sky", "3-probe"])
for text, paper in STANDS:
    check_sheets(text, paper, ["4-stand"])
    check_beside_stand(paper)
