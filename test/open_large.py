#!/usr/bin/env python3
"""Runs the built program, $PROGRAM, on the largest pictures, and opens the drawings in librsvg.

That's the renderer of many Linux viewers.
"""
import ctypes
import os
from pathlib import Path

import solve


class GError(ctypes.Structure):
    _fields_ = [("domain", ctypes.c_uint32), ("code", ctypes.c_int), ("message", ctypes.c_char_p)]


def call(function, *arguments):
    """Calls a C function, and returns its result as a pointer."""
    function.restype = ctypes.c_void_p
    return ctypes.c_void_p(function(*arguments))


def open_drawing(rsvg, file):
    error = ctypes.POINTER(GError)()
    handle = call(rsvg.rsvg_handle_new_from_file, file.encode(), ctypes.byref(error))
    assert handle, f"{file}: {error.contents.message.decode().strip()}"
    return handle


def check(rsvg, rows):
    solve.run(rows, 1).check_returncode()
    for file in "card/maze.svg", "card/reveal.svg":
        rsvg.g_object_unref(open_drawing(rsvg, file))


def main():
    try:
        rsvg = ctypes.CDLL("librsvg-2.so.2")
    except OSError:
        Path(os.environ["SKIP_FILE"]).write_text("librsvg isn't installed")
        return

    check(rsvg, ["#" * 1000] * 1000)


if __name__ == "__main__":
    main()
