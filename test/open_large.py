#!/usr/bin/env python3
"""Runs the built program, $PROGRAM, on the largest pictures, and opens the drawings in librsvg.

That's the renderer of many Linux viewers. What it paints is looked at in the bottom right corner,
since that's what comes last in the file.
"""
import ctypes
import itertools
import re

from helpers import program, solver
from helpers.pictures import chessboard

CORNER, CELL = 12, 16  # how many cells are painted each way, and the pixels for each
MARGIN = 3
INK, PAPER, SHADES = 0xFF2B2233, 0xFFFFFFFF, {"#": 0xFFE8506E, "+": 0xFFF9CCD5}


class GError(ctypes.Structure):
    _fields_ = [("domain", ctypes.c_uint32), ("code", ctypes.c_int), ("message", ctypes.c_char_p)]


def call(function, *arguments):
    """Calls a C function, and returns its result as a pointer."""
    function.restype = ctypes.c_void_p
    return ctypes.c_void_p(function(*arguments))


def open_drawing(rsvg, file):
    error = ctypes.POINTER(GError)()
    handle = call(rsvg.rsvg_handle_new_from_file, file.encode(), ctypes.byref(error))
    assert handle, f"{file}: {error.contents.message.decode().strip()}"
    return handle


def paint_corner(rsvg, file, size):
    """Returns the color at a point, which is measured in cells from the maze's top left."""
    handle, side = open_drawing(rsvg, file), CORNER * CELL
    pixels = (ctypes.c_uint32 * (side * side))()
    surface = call(rsvg.cairo_image_surface_create_for_data, pixels, 0, side, side, 4 * side)
    context = call(rsvg.cairo_create, surface)
    start, page = side - (MARGIN + size) * CELL, (size + 2 * MARGIN) * CELL
    viewport = (ctypes.c_double * 4)(start, start, page, page)
    assert rsvg.rsvg_handle_render_document(handle, context, viewport, None)
    rsvg.cairo_destroy(context)
    rsvg.cairo_surface_destroy(surface)
    rsvg.g_object_unref(handle)
    first = size - CORNER
    return lambda x, y: pixels[int((y - first) * CELL) * side + int((x - first) * CELL)]


def length(data):
    return sum(map(int, re.findall(r"M\d+ \d+[hv](\d+)", data)))


def check(rsvg, rows):
    outcome = program.make_card(rows, 1)
    outcome.check_returncode()
    preview, size = outcome.stdout.split("\n\n")[0], 2 * len(rows)
    maze, reveal = map(solver.path_data, program.DRAWINGS)

    # No wall or shading is missing. A passage leads to each cell but one, and there are two doors.
    data = maze["walls"]
    assert data == reveal["walls"]
    assert length(data) == 2 * size * (size + 1) - (size * size - 1) - 2
    assert length(reveal["dark"]) == preview.count("#")
    assert length(reveal["borrowed"]) == preview.count("+")

    marks = preview.split("\n")
    parts = re.finditer(r"M(\d+) (\d+)(h|v)\d+", data)
    near = [part[0] for part in parts if int(part[2 if part[3] == "h" else 1]) >= size - CORNER]
    walls = solver.read_walls("".join(near))
    for file, shades in (program.MAZE, {}), (program.REVEAL, SHADES):
        color_at = paint_corner(rsvg, file, size)
        for x, y in itertools.product(range(size - CORNER, size), repeat=2):
            assert color_at(x + 0.5, y + 0.5) == shades.get(marks[y][x], PAPER)
            assert (color_at(x, y + 0.5) == INK) == (((x - 1, y), (x, y)) in walls)
            assert (color_at(x + 0.5, y) == INK) == (((x, y - 1), (x, y)) in walls)


def main():
    try:
        rsvg = ctypes.CDLL("librsvg-2.so.2")
    except OSError:
        program.skip("librsvg isn't installed")

    check(rsvg, chessboard(20))
    check(rsvg, chessboard(500))  # Only the whole reveal is over 10 MB.
    check(rsvg, ["#" * 1000] * 1000)  # So are the walls alone.


if __name__ == "__main__":
    main()
