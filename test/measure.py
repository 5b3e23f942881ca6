#!/usr/bin/env python3
"""Runs the built program, $PROGRAM, with --card and --margin, and measures what it would print.

Each picture is also laid out here, by trying every size, and typed in with no options. The card has
to have that very maze, which is solved, in the shapes that look.py judges. That picture is also
what --save-picture has to save.
"""
import itertools
import os
import random
import re
import shutil
import xml.etree.ElementTree as ElementTree
from fractions import Fraction

from helpers import pictures, solver
from helpers.program import DRAWINGS, make_card
from helpers.shapes import read_shapes


def trim(rows):
    for _ in range(2):
        dark = [y for y, row in enumerate(rows) if "#" in row]
        rows = ["".join(column) for column in zip(*rows[dark[0] : dark[-1] + 1])]
    return rows


def place(rows, scale, width, height):
    rows = ["".join(pixel * scale for pixel in row) for row in rows for _ in range(scale)]
    left, top = (width - len(rows[0])) // 2, (height - len(rows)) // 2
    rows = [""] * top + ["." * left + row for row in rows]
    return [row.ljust(width, ".") for row in rows + [""] * (height - len(rows))]


def fits(side, pixels, cell):
    return 5 + (2 + 2 * pixels + 2) * cell + 5 <= side


def last(numbers, holds):
    return max(itertools.takewhile(holds, numbers), default=None)


def read_files():
    return [open(file).read() for file in DRAWINGS]


def ink_of(file):
    _paper, *ink = read_shapes(ElementTree.parse(file).getroot())
    return ink


def check_saving(typed, seed, options, rows):
    """Repeats the last run with --save-picture, and returns what it prints."""
    drawings = read_files()
    outcome = make_card(typed, seed, [*options, "--save-picture"])
    outcome.check_returncode()
    assert read_files() == drawings
    with open("card/picture.txt", newline="") as file:
        assert file.read() == "".join(row + "\n" for row in rows)
    return outcome.stdout


def measure(file, size, cell, pixels):
    """Checks where a card's ink falls, in millimetres, and returns its shapes in cells."""
    root = ElementTree.parse(file).getroot()
    width, height = size
    page = {"viewBox": f"0 0 {width} {height}", "width": f"{width}mm", "height": f"{height}mm"}
    assert root.attrib == page
    _title, paper, group = root
    assert paper.attrib == dict(x="0", y="0", width=str(width), height=str(height), fill="#fff")

    placing = re.fullmatch(r"translate\((\S+) (\S+)\) scale\((\S+)\)", group.attrib.pop("transform"))
    left, top, scale = map(Fraction, placing.groups())
    assert scale == cell
    assert (2 * left + 2 * pixels[0] * cell, 2 * top + 2 * pixels[1] * cell) == size

    shapes = list(read_shapes(group))
    corner, cell = complex(left, top), float(cell)
    for shape in shapes:
        clear = 5 + (shape.thickness / 2 * cell if shape.stroke else 0)
        for point in itertools.chain(*shape.lines):
            ink = corner + point * cell
            assert clear <= ink.real <= width - clear and clear <= ink.imag <= height - clear
    return shapes


def check_card(typed, size, min_cell, margin, seed=1):
    """Returns whether the picture fits."""
    shutil.rmtree("card", ignore_errors=True)
    options = ["--card", "{}x{}".format(*size), "--min-cell", min_cell, "--margin", str(margin)]
    outcome = make_card(typed, seed, options)
    picture, min_cell = trim(typed), Fraction(min_cell)
    spans = len(picture[0]), len(picture)

    def both_fit(scale, cell):
        return all(fits(side, scale * span + 2 * margin, cell) for side, span in zip(size, spans))

    scale = last(itertools.count(1), lambda scale: both_fit(scale, min_cell))
    if scale is None:
        needed = [
            next(side for side in itertools.count(20) if fits(side, span + 2 * margin, min_cell))
            for span in spans
        ]
        message = "picture-maze: the picture needs a card of at least {}x{} mm\n".format(*needed)
        assert (outcome.returncode, outcome.stdout, outcome.stderr) == (1, "", message)
        assert not os.path.exists("card")
        return False

    outcome.check_returncode()
    cell = last(itertools.count(min_cell, Fraction(1, 10)), lambda cell: both_fit(scale, cell))
    pixels = [last(itertools.count(), lambda count: fits(side, count, cell)) for side in size]
    rows = place(picture, scale, *pixels)
    shapes = [measure(file, size, cell, pixels) for file in DRAWINGS]
    assert check_saving(typed, seed, options, rows) == outcome.stdout

    line = f"Card: {size[0]} by {size[1]} mm, cells {float(cell):.1f} mm, picture scale {scale}\n"
    by_hand = make_card(rows, seed).stdout
    assert outcome.stdout == by_hand.replace(" cells\n", " cells\n" + line)
    assert shapes == [ink_of(file) for file in DRAWINGS]
    solver.check(rows, seed)
    return True


def check_margin(typed, margin, seed):
    outcome = make_card(typed, seed, ["--margin", str(margin)])
    outcome.check_returncode()
    saved, picture = read_files(), trim(typed)
    rows = place(picture, 1, len(picture[0]) + 2 * margin, len(picture) + 2 * margin)
    assert check_saving(typed, seed, ["--margin", str(margin)], rows) == outcome.stdout
    assert (outcome.stdout, saved) == (make_card(rows, seed).stdout, read_files())


def main():
    random.seed(1)
    fitted = []
    for seed in range(60):
        width, height = random.randint(1, 12), random.randint(1, 12)
        typed = pictures.noise(width, height, random.uniform(0.05, 0.6))
        size = random.randint(20, 150), random.randint(20, 150)
        margin = random.randint(0, 3)
        fitted.append(check_card(typed, size, str(random.randint(10, 40) / 10), margin, seed))
        check_margin(typed, margin, seed)
    assert 15 <= sum(fitted) <= 45, "too few cards fit, or too few are refused"

    # The ends of each option's range.
    check_margin(["#"], 100, 1)
    assert check_card(["#"], (20, 20), "1", 0)
    assert check_card(["#"], (20, 1000), "1", 1)
    assert check_card(["#.", ".#"], (1000, 1000), "20", 0)
    assert not check_card(["#"], (1000, 1000), "20", 100)

    # The largest maze that a card can have.
    options = "--card 1000x1000 --min-cell 1 --margin 100 --save-picture".split()
    outcome = make_card(pictures.ring(25), 1, options)
    assert "Maze: 986 by 986 cells\nCard: 1000 by 1000 mm, cells 1.0 mm" in outcome.stdout
    for file in DRAWINGS:
        measure(file, (1000, 1000), 1, (493, 493))
    assert [len(line) for line in open("card/picture.txt")] == [494] * 493


if __name__ == "__main__":
    main()
