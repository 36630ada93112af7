#!/usr/bin/env python3
"""Has Chromium lay out preview.svg, and measures its captions. A pixel is a tenth of a millimetre."""
import itertools
import re
import xml.etree.ElementTree as ElementTree

import letters
import messages
from browser import colors_in, paint, report_of, skip_without_chromium, source
from drawing import bounds, gap, margin, numbers, pairs

# The deepest boxes have the narrowest pictures, and their stands come closest to the last caption.
CASES = [(" ".join(["WOW MOM"] * 7), "a3"), *(("♥", paper) for paper in messages.PAPERS)]

# Each character fills a message. A browser may draw the second heart as an emoji.
CHARACTERS = [*letters.SPECIMEN, "❤", "Ŵ", "Ḿ", "W\u0303"]
FULL = [(" ".join([character * 5] * 9), "tabloid") for character in CHARACTERS]

# The second stands for a computer that has neither Helvetica nor Arial, and is wider.
FONTS = ["Helvetica, Arial, sans-serif", "DejaVu Sans, Verdana, sans-serif"]

MEASURER = """
onload = () => {
  document.body.textContent = JSON.stringify([...document.querySelectorAll("svg")].map(page => {
    return [...page.querySelectorAll("text")].map(caption => {
      const { x, y, width, height } = caption.getBBox();
      const { e, f } = caption.parentNode.transform.baseVal[0].matrix;
      return [e + x, f + y, e + x + width, f + y + height];
    });
  }));
};
"""


def measure(previews):
    """Returns the bounds of each preview's captions."""
    sized = "".join(svg.replace('width="100%" height="100%"', 'width="12000" height="12000"') for svg in previews)
    return report_of(f"<meta charset=utf-8><script>{MEASURER}</script><body>{sized}")


def preview_of(text, paper):
    assert messages.run(text, paper)
    return source("preview")


def check_places(preview, captions):
    root = ElementTree.fromstring(preview)
    _, _, width, height = bounds(pairs(root.find(".//*[@id='sky-edge']")[0].get("d")))
    assert all(gap(a, b) > 0 for a, b in itertools.combinations(captions, 2)), "two captions overlap"
    for frame, caption in zip(root[3:], captions, strict=True):
        x, y = numbers(frame.get("transform"))
        slide = numbers(frame[0].get("transform"))[4]
        # A letter may overhang its place by a little, as J does.
        below = (x - 10, y + height, x + slide + width + 10, y + height + 360)
        assert margin(below, caption) >= 0, "a caption isn't under its own picture"
        assert margin(numbers(root.get("viewBox")), caption) > 0, "a caption runs off the page"
        assert float(frame[-1].get("font-size")) >= 55, "a caption is too small to read"


def check_ground(preview, captions):
    """With the captions taken out, there's only the wall where they were."""
    boxes = [[round(edge) for edge in caption] for caption in captions]
    (found,) = paint([(re.sub(r"<text .*?</text>", "", preview), boxes)])
    assert all(set(colors_in(pixels)) == {"efe6d4"} for pixels in found), "a caption is on a picture"


skip_without_chromium()
cases = [*CASES, *FULL, *messages.generated(3, 16)]
previews = [preview_of(*case) for case in cases]
for font in FONTS:
    # The art is slow to load, and has no part in a caption's place.
    found = measure(re.sub(r"<defs>.*</defs>", "", svg, flags=re.S).replace(FONTS[0], font) for svg in previews)
    for case, preview, captions in zip(cases, previews, found, strict=True):
        print(*case, font)
        check_places(preview, captions)
        if case in CASES:
            check_ground(preview, captions)
