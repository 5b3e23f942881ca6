"""Reads an SVG's shapes in the order that they're painted.

It refuses any element, attribute or command that it doesn't understand, since that could change the
look unseen.
"""
import math
import re
from collections import namedtuple

STYLE = {"fill", "stroke", "stroke-width", "stroke-linecap", "stroke-linejoin"}
DEFAULT_STYLE = {"fill": "#000", "stroke": "none", "stroke-width": 1}  # SVG's own
ATTRIBUTES = {
    "svg": {"viewBox", "width", "height"},
    "title": set(),
    "g": STYLE,
    "rect": {"x", "y", "width", "height", "fill"},
    "path": STYLE | {"id", "d", "transform"},
}
RECTANGLE = "M{x} {y}h{width}v{height}h-{width}z"

# `lines` is a list of lines, each a list of points. A point is a complex number, x + yj.
Shape = namedtuple("Shape", "name lines fill stroke thickness")


def read_color(text):
    if text == "none":
        return None
    digits = re.fullmatch(r"#([0-9a-f]{3}|[0-9a-f]{6})", text)[1]
    return tuple(bytes.fromhex(digits if len(digits) == 6 else "".join(2 * d for d in digits)))


def read_lines(data, transform):
    assert re.fullmatch(r"(M[-\d. MmHhvlz]*)?", data), data
    lines, here = [], 0j
    for command, rest in re.findall(r"([MmHhvlz])([-\d. ]*)", data):
        numbers = [float(number) for number in rest.split()]
        assert len(numbers) == {"M": 2, "m": 2, "l": 2, "z": 0}.get(command, 1), data
        if command == "M":
            here = complex(*numbers)
        elif command in "ml":
            here += complex(*numbers)
        elif command == "H":
            here = complex(numbers[0], here.imag)
        elif command == "z":
            here = lines[-1][0]
        else:
            here += numbers[0] * (1 if command == "h" else 1j)
        if command in "Mm":
            lines.append([])
        lines[-1].append(here)

    placing = re.fullmatch(r"translate\((\S+) (\S+)\) rotate\((\S+)\)", transform)
    x, y, degrees = map(float, placing.groups())
    turn = complex(math.cos(math.radians(degrees)), math.sin(math.radians(degrees)))
    return [[rounded(complex(x, y) + point * turn) for point in line] for line in lines]


def rounded(point):
    return complex(round(point.real, 6), round(point.imag, 6))


def read_shapes(element, inherited=DEFAULT_STYLE):
    kind = element.tag.removeprefix("{http://www.w3.org/2000/svg}")
    assert element.attrib.keys() <= ATTRIBUTES[kind], element.attrib
    style = inherited | {key: value for key, value in element.items() if key in STYLE}
    if kind in ("rect", "path"):
        data = element.get("d") if kind == "path" else RECTANGLE.format(**element.attrib)
        lines = read_lines(data, element.get("transform", "translate(0 0) rotate(0)"))
        colors = read_color(style["fill"]), read_color(style["stroke"])
        yield Shape(element.get("id", kind), lines, *colors, float(style["stroke-width"]))
    for child in element:
        yield from read_shapes(child, style)
