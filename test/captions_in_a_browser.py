#!/usr/bin/env python3
"""Has Chromium lay out preview.svg, and measures its captions. A pixel is a tenth of a millimetre."""
import itertools
import json
import pathlib
import re

import messages
from build_from_sheets import gap
from in_a_browser import browse, source

CASES = [(" ".join(["WOW MOM"] * 7), "a3")]

MEASURER = """
onload = () => {
  document.body.textContent = JSON.stringify([...document.querySelectorAll("svg")].map(page => {
    return [...page.querySelectorAll("text")].map(caption => {
      const { x, y, width, height } = caption.getBBox();
      const { e, f } = caption.parentNode.transform.baseVal[0].matrix;
      return [e + x, f + y, e + x + width, f + y + height];
    });
  }));
};
"""


def measure(previews):
    """Returns the bounds of each preview's captions."""
    sized = "".join(svg.replace('width="100%" height="100%"', 'width="12000" height="12000"') for svg in previews)
    pathlib.Path("page.html").write_text(f"<meta charset=utf-8><script>{MEASURER}</script><body>{sized}", "utf-8")
    return json.loads(re.search(r"<body[^>]*>(.*)</body>", browse("page.html", "--dump-dom"))[1])


for text, paper in CASES:
    print(text, paper)
    assert messages.run(text, paper)
    (captions,) = measure([source("preview")])
    assert all(gap(a, b) > 0 for a, b in itertools.combinations(captions, 2)), "two captions overlap"
