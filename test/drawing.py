"""Measures the shapes and colours in an SVG file. A box here is (left, top, right, bottom)."""
import itertools
import re


def numbers(text):
    return [float(number) for number in re.findall(r"-?\d*\.?\d+", text)]


def pairs(text):
    found = numbers(text)
    return list(zip(found[::2], found[1::2]))


def bounds(points, grow=0):
    xs, ys = zip(*points)
    return (min(xs) - grow, min(ys) - grow, max(xs) + grow, max(ys) + grow)


def moved(box, dx, dy=0):
    return (box[0] + dx, box[1] + dy, box[2] + dx, box[3] + dy)


def gap(a, b):
    return max(a[0] - b[2], b[0] - a[2], a[1] - b[3], b[1] - a[3])


def margin(outer, inner):
    return min(inner[0] - outer[0], inner[1] - outer[1], outer[2] - inner[2], outer[3] - inner[3])


def tag(element):
    return element.tag.removeprefix("{http://www.w3.org/2000/svg}")


def descendants(element, dx=0, dy=0):
    """Everything inside an element, each with how far it has been moved."""
    for child in element:
        transform = child.get("transform", "translate(0 0)")
        assert re.fullmatch(r"translate\(\S+ \S+\)", transform), "a sheet is scaled or turned"
        shift = numbers(transform)
        x, y = dx + shift[0], dy + shift[1]
        yield child, x, y
        yield from descendants(child, x, y)


def of_class(element, name):
    return ((child, x, y) for child, x, y in descendants(element) if child.get("class") == name)


def is_inside(point, corners):
    x, y = point
    edges = itertools.pairwise(corners + corners[:1])
    return sum((b > y) != (d > y) and x < a + (y - b) * (c - a) / (d - b) for (a, b), (c, d) in edges) % 2 == 1


def cross(a, b, c, d):
    def side(p, q, r):
        return ((q - p).conjugate() * (r - p)).imag / abs(q - p)

    return side(a, b, c) * side(a, b, d) < -1e-3 and side(c, d, a) * side(c, d, b) < -1e-3


def ink(group):
    corners = []
    for path in group.findall("{*}path"):
        box = bounds(pairs(path.get("d").replace("h.1", " ")), float(path.get("stroke-width", 0)) / 2)
        corners += [box[:2], box[2:]]
    return bounds(corners)


def contrast(one, other):
    """The ratio of two colours' brightness, as WCAG defines it. It's from 1 to 21."""

    def brightness(color):
        levels = [byte / 255 for byte in bytes.fromhex(color.removeprefix("#"))]
        red, green, blue = [v / 12.92 if v <= 0.04045 else ((v + 0.055) / 1.055) ** 2.4 for v in levels]
        return 0.2126 * red + 0.7152 * green + 0.0722 * blue + 0.05

    return max(brightness(one) / brightness(other), brightness(other) / brightness(one))


def colors(group):
    return [path.get("stroke", path.get("fill")) for path in group.findall("{*}path")]
