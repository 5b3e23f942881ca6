#!/usr/bin/env python3
"""Runs the built program, $PROGRAM, and looks at each card as it would be printed.

It finds the color at each point that matters, by painting the SVG's shapes in order.
"""
import random
import xml.etree.ElementTree as ElementTree
from collections import Counter

from helpers import pictures, program, solver
from helpers.shapes import read_shapes, rounded

WHITE = (255, 255, 255)


def contrast(a, b):
    """The ratio that WCAG defines, from 1 for equal colors to 21 for black on white."""

    def luminance(color):
        linear = [c / 3294.6 if c <= 10 else ((c / 255 + 0.055) / 1.055) ** 2.4 for c in color]
        return 0.2126 * linear[0] + 0.7152 * linear[1] + 0.0722 * linear[2] + 0.05

    return max(luminance(a), luminance(b)) / min(luminance(a), luminance(b))


def segments(shape):
    return [segment for line in shape.lines for segment in zip(line, line[1:])]


def is_filled(point, line):
    """Whether a ray from the point crosses the closed line an odd number of times."""
    crossings = 0
    for a, b in zip(line, line[1:] + line[:1]):
        if (a.imag > point.imag) != (b.imag > point.imag):
            crossings += (a + (b - a) * (point - a).imag / (b - a).imag).real > point.real
    return crossings % 2 == 1


def distance(point, a, b):
    return abs(a + (b - a) * min(max(((point - a) / (b - a)).real, 0), 1) - point)


class Card:
    def __init__(self, file):
        root = ElementTree.parse(file).getroot()
        self.view = [float(number) for number in root.get("viewBox").split()]
        self.size = float(root.get("width")), float(root.get("height"))
        self.shapes = list(read_shapes(root))

    def color_at(self, point):
        """The topmost paint, or None where there's none or the view crops it."""
        left, top, width, height = self.view
        if not (left <= point.real <= left + width and top <= point.imag <= top + height):
            return None
        for shape in reversed(self.shapes):
            reach = shape.thickness / 2
            if shape.stroke and any(distance(point, a, b) <= reach for a, b in segments(shape)):
                return shape.stroke
            if shape.fill and any(is_filled(point, line) for line in shape.lines):
                return shape.fill

    def has_ink(self, point):
        color = self.color_at(point)
        assert color, f"{point} is off the paper"
        return contrast(color, WHITE) >= 7


def middle(cell):
    return complex(cell[0] + 0.5, cell[1] + 0.5)


def check_page(card, columns, rows):
    """The maze is in the middle of white paper, and its cells are square and large enough."""
    left, top, width, height = card.view
    assert (2 * left + width, 2 * top + height) == (columns, rows) and left == top < 0
    assert card.size[0] / width == card.size[1] / height >= 8
    for x in left + 0.01, left + width - 0.01:
        for y in top + 0.01, top + height - 0.01:
            assert card.color_at(complex(x, y)) == WHITE


def check_walls(card, ways):
    """A wall is at least 0.1 of a cell thick, and a passage is clear for 0.7 of its width."""
    for cell, open_to in ways.items():
        for dx, dy in solver.STEPS:
            outward = complex(dx, dy)
            edge = middle(cell) + outward / 2
            if (cell[0] + dx, cell[1] + dy) in open_to:
                assert not any(card.has_ink(edge + outward * 1j * off) for off in (-0.35, 0, 0.35))
            else:
                assert all(card.has_ink(edge + outward * off) for off in (-0.05, 0.05))


def check_arrows(card, doors):
    """Each door has an arrow just outside it, one pointing in and one out. Returns their kinds."""
    arrows = [shape for shape in card.shapes if shape.name == "path"]
    assert len(arrows) == 2
    kinds = []
    for cell, outward in doors:
        # Seen from here, the doorway is at 0 and the outside lies along the x axis.
        def seen(point):
            return rounded((point - middle(cell)) / outward - 0.5)

        def is_outside_door(point):
            return seen(point).imag == 0 and 0 < seen(point).real <= 2

        [arrow] = [each for each in arrows if all(map(is_outside_door, segments(each)[0]))]
        assert arrow.fill is None and 0.1 <= arrow.thickness <= 0.3
        assert all(card.has_ink(point) for line in arrow.lines for point in line)

        ends = Counter(seen(end) for segment in segments(arrow) for end in segment)
        [tip] = [end for end, count in ends.items() if count == 3]
        barb, tail, other_barb = sorted(ends.keys() - {tip}, key=lambda end: end.imag)
        assert barb == other_barb.conjugate() and 0.2 <= other_barb.imag < 0.5
        assert 0 < (barb.real - tip.real) / (tail.real - tip.real) < 1 <= abs(tail - tip)
        assert 0.1 <= min(tip.real, tail.real) <= 0.5
        kinds.append(("in" if tip.real < tail.real else "out", outward))
    assert sorted(way for way, _ in kinds) == ["in", "out"]
    return kinds


def check_shading(maze, reveal, dark, route, background):
    assert {maze.color_at(middle(cell)) for cell in route | background} == {WHITE}
    assert {reveal.color_at(middle(cell)) for cell in background} <= {WHITE}

    [strong] = {reveal.color_at(middle(cell)) for cell in dark}
    assert contrast(strong, WHITE) >= 3, "the picture doesn't stand out from the paper"
    for pale in {reveal.color_at(middle(cell)) for cell in route - dark}:
        assert 1.25 <= contrast(pale, WHITE) <= contrast(strong, WHITE) / 2

    [walls] = [shape for shape in reveal.shapes if shape.name == "walls"]
    assert contrast(walls.stroke, strong) >= 3, "the shading hides the walls"


def look(rows, seed):
    """Checks one picture's two drawings, and returns the kinds of arrow that they have."""
    route, background, ways = solver.check(rows, seed)
    maze, reveal = map(Card, program.DRAWINGS)
    dark = {(x, y) for x, y in ways if rows[y // 2][x // 2] == "#"}
    gaps = [(cell, way) for cell in ways for way in ways[cell] if way not in ways]
    doors = [(cell, middle(way) - middle(cell)) for cell, way in gaps]
    for card in maze, reveal:
        check_page(card, 2 * len(rows[0]), 2 * len(rows))
        check_walls(card, ways)
    check_shading(maze, reveal, dark, route, background)

    kinds = check_arrows(maze, doors)
    assert check_arrows(reveal, doors) == kinds
    return kinds


def main():
    random.seed(1)
    kinds = set()
    for dot in [".#./.../...", ".../..#/...", ".../.../.#.", ".../#../..."]:
        kinds.update(look(dot.split("/"), 1))
    for seed in range(20):
        kinds.update(look(pictures.noise(random.randint(1, 7), random.randint(1, 5), 0.4), seed))
    assert len(kinds) == 8, "some side has had no entrance, or no exit"


if __name__ == "__main__":
    main()
