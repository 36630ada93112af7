#!/usr/bin/env python3
"""Has Chromium print the box's three sheets and paint them and the two pictures, and looks at the pixels.

The other scripts trust their own reading of the SVG. This sees what they can't: the size of text,
and a letter that's clipped, faded or painted over. A pixel is a tenth of a millimetre.
"""
import base64
import json
import operator
import os
import pathlib
import re
import shutil
import statistics
import subprocess
import sys
import xml.etree.ElementTree as ElementTree

import letters
import messages
from card import Box
from drawing import contrast, descendants, moved, numbers

BROWSER = shutil.which("chromium") or shutil.which("chromium-browser") or shutil.which("google-chrome")
SHEETS = ["1-face", "2-sky", "3-probe"]

# The first has the deepest box on the narrowest paper, which pushes the instructions furthest right.
CASES = [("X", "letter"), ("GOOD NIGHT EARTH", "a4"), ("¡ADIÓS, ÇA & ♥!", "a3"), ("INCOMPREHENSIBLY SO", "tabloid")]

PAINTER = """
onload = () => {
  document.body.textContent = JSON.stringify([...document.images].map((image, i) => {
    return wanted[i].map(([left, top, right, bottom]) => {
      const [width, height] = [right - left, bottom - top];
      const canvas = new OffscreenCanvas(width, height).getContext("2d", { willReadFrequently: true });
      canvas.fillStyle = "white";
      canvas.fillRect(0, 0, width, height);
      canvas.drawImage(image, -left, -top);
      const bytes = canvas.getImageData(0, 0, width, height).data;
      let text = "";
      for (let at = 0; at < bytes.length; at += 8192) text += String.fromCharCode.apply(null, bytes.subarray(at, at + 8192));
      return btoa(text);
    });
  }));
};
"""


def browse(path, *options):
    command = [BROWSER, "--headless", "--no-sandbox", "--disable-gpu", "--disable-background-networking"]
    command += [f"--user-data-dir={os.path.abspath('profile')}", *options, pathlib.Path(path).resolve().as_uri()]
    return subprocess.run(command, check=True, capture_output=True, timeout=120).stdout.decode()


def paint(jobs):
    """Takes (svg, boxes) pairs. Returns the RGBA bytes in each of each one's boxes."""
    page = f"<script>wanted = {json.dumps([boxes for _, boxes in jobs])};{PAINTER}</script><body hidden>"
    for svg, _ in jobs:
        _, _, width, height = numbers(re.search(r'viewBox="([^"]*)"', svg)[1])
        sized = re.sub(r'width="[^"]*" height="[^"]*"', f'width="{width}" height="{height}"', svg, count=1)
        page += f'<img src="data:image/svg+xml;base64,{base64.b64encode(sized.encode()).decode()}">'
    pathlib.Path("page.html").write_text(page)
    found = json.loads(re.search(r"<body[^>]*>(.*)</body>", browse("page.html", "--dump-dom"))[1])
    return [[base64.b64decode(pixels) for pixels in boxes] for boxes in found]


def source(name):
    return pathlib.Path(f"box/{name}.svg").read_text("utf-8")


def film_at(share):
    """The animation, held still at this share of the way through."""
    return re.sub(r'dur="[^"]*"', f'dur="100000s" begin="-{share * 100000:.0f}s"', source("opening"))


def colors_in(pixels):
    return [pixels[i : i + 3].hex() for i in range(0, len(pixels), 4)]


def check_printing(paper, sheets=SHEETS):
    for name in sheets:
        browse(f"box/{name}.svg", "--no-pdf-header-footer", "--print-to-pdf=sheet.pdf")
        pages = re.findall(r"/MediaBox \[0 0 ([^]]*)]", pathlib.Path("sheet.pdf").read_text("latin-1"))
        assert len(pages) == 1, f"{name} prints on {len(pages)} pages"
        # Chromium rounds a page to about a hundredth of an inch.
        assert all(abs(points * 25.4 / 72 - mm) < 0.3 for points, mm in zip(numbers(pages[0]), messages.PAPERS[paper]))


def check_margins(paper, sheets=SHEETS):
    width, height = (round(10 * mm) for mm in messages.PAPERS[paper])
    clear = 69  # A cut line is 0.2 mm wide, and its middle may be 7 mm from the edge.
    strips = [(0, 0, width, clear), (0, 0, clear, height), (width - clear, 0, width, height), (0, height - clear, width, height)]
    for name, found in zip(sheets, paint([(source(name), strips) for name in sheets])):
        assert all(set(pixels) == {255} for pixels in found), f"{name} has ink in the printer's margin"


def check_letter(pixels, name, box, window):
    """The specimen's ink is light, and the rest is dark. An edge may fall a pixel to either side."""
    colors, width = colors_in(pixels), int(window[2] - window[0])
    night = statistics.mode(colors)
    picture = letters.SPECIMEN[name]
    for centres, row in zip(letters.cell_centres(box, window, (box[2] - box[0]) / len(picture[0])), picture):
        for centre, wanted in zip(centres, row, strict=True):
            at = int(centre.imag - window[1]) * width + int(centre.real - window[0])
            near = [colors[at + down * width + across] for down in (-1, 0, 1) for across in (-1, 0, 1)]
            assert any((contrast(color, night) >= 7) == (wanted == "#") for color in near), f"{name} can't be read"


def check_windows(built):
    """Looks at the part of the sky sheet that's behind each window, and at that window in the pictures."""
    sheet = ElementTree.parse("box/2-sky.svg").getroot()
    sky = next((x, y) for child, x, y in descendants(sheet) if child.get("id") == "sky")
    frames = [numbers(frame.get("transform")) for frame in ElementTree.parse("box/preview.svg").getroot()[3:]]
    film = numbers(ElementTree.parse("box/opening.svg").getroot()[3].get("transform"))
    depth = built.rear.edges[1]

    def windows_at(x, y):
        return [moved(window, x, y) for window in built.windows]

    flat, opened, preview, film_flat, film_opened = paint([
        (source("2-sky"), windows_at(sky[0] - depth, sky[1])),
        (source("2-sky"), windows_at(*sky)),
        (source("preview"), windows_at(*frames[0]) + windows_at(*frames[4])),
        (film_at(0.05), windows_at(*film)),
        (film_at(0.8), windows_at(*film)),
    ])

    for pixels, (name, box, window) in zip(flat, [letter for word in built.words for letter in word], strict=True):
        check_letter(pixels, name, moved(box, depth), window)

    for colors, window in zip(map(colors_in, opened), built.windows):
        night = statistics.mode(colors)
        bright = {color for color in set(colors) if contrast(color, night) >= 3}
        assert sum(color in bright for color in colors) > (window[3] - window[1]) ** 2 / 20, "no star shows"

    for on_sheet, in_picture in zip(2 * (flat + opened), preview + film_flat + film_opened, strict=True):
        assert max(map(abs, map(operator.sub, on_sheet, in_picture))) < 64, "a picture differs from the sheet"


if BROWSER is None:
    pathlib.Path(os.environ["SKIP_FILE"]).write_text("Chromium isn't installed")
    sys.exit()

if __name__ == "__main__":
    for text, paper in CASES:
        print(text, paper)
        built = Box(text, paper)
        check_printing(paper)
        check_margins(paper)
        check_windows(built)
