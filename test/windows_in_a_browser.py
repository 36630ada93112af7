#!/usr/bin/env python3
"""Has Chromium paint the sky's sheet and the two pictures, and looks at the pixels in each window.

The scripts without a browser trust their own reading of the SVG. This sees what they can't: a letter
that's clipped, faded or painted over. A pixel is a tenth of a millimetre.
"""
import operator
import re
import statistics
import xml.etree.ElementTree as ElementTree

import letters
import messages
from browser import colors_in, paint, skip_without_chromium, source
from card import Box
from drawing import contrast, descendants, moved, numbers


def film_at(share):
    """The animation, held still at this share of the way through."""
    return re.sub(r'dur="[^"]*"', f'dur="100000s" begin="-{share * 100000:.0f}s"', source("opening"))


def check_letter(pixels, name, box, window):
    """The specimen's ink is light, and the rest is dark. An edge may fall a pixel to either side."""
    colors, width = colors_in(pixels), int(window[2] - window[0])
    night = statistics.mode(colors)
    picture = letters.SPECIMEN[name]
    for centres, row in zip(letters.cell_centres(box, window, (box[2] - box[0]) / len(picture[0])), picture):
        for centre, wanted in zip(centres, row, strict=True):
            at = int(centre.imag - window[1]) * width + int(centre.real - window[0])
            near = [colors[at + down * width + across] for down in (-1, 0, 1) for across in (-1, 0, 1)]
            assert any((contrast(color, night) >= 7) == (wanted == "#") for color in near), f"{name} can't be read"


def check_windows(built):
    """Looks at the part of the sky sheet that's behind each window, and at that window in the pictures."""
    sheet = ElementTree.parse("box/2-sky.svg").getroot()
    sky = next((x, y) for child, x, y in descendants(sheet) if child.get("id") == "sky")
    frames = [numbers(frame.get("transform")) for frame in ElementTree.parse("box/preview.svg").getroot()[3:]]
    film = numbers(ElementTree.parse("box/opening.svg").getroot()[3].get("transform"))
    depth = built.rear.edges[1]

    def windows_at(x, y):
        return [moved(window, x, y) for window in built.windows]

    flat, opened, preview, film_flat, film_opened = paint([
        (source("2-sky"), windows_at(sky[0] - depth, sky[1])),
        (source("2-sky"), windows_at(*sky)),
        (source("preview"), windows_at(*frames[0]) + windows_at(*frames[4])),
        (film_at(0.05), windows_at(*film)),
        (film_at(0.8), windows_at(*film)),
    ])

    for pixels, (name, box, window) in zip(flat, [letter for word in built.words for letter in word], strict=True):
        check_letter(pixels, name, moved(box, depth), window)

    for colors, window in zip(map(colors_in, opened), built.windows):
        night = statistics.mode(colors)
        bright = {color for color in set(colors) if contrast(color, night) >= 3}
        assert sum(color in bright for color in colors) > (window[3] - window[1]) ** 2 / 20, "no star shows"

    for on_sheet, in_picture in zip(2 * (flat + opened), preview + film_flat + film_opened, strict=True):
        assert max(map(abs, map(operator.sub, on_sheet, in_picture))) < 64, "a picture differs from the sheet"


skip_without_chromium()
for text, paper in messages.ONE_FOR_EACH_PAPER:
    print(text, paper)
    check_windows(Box(text, paper))
