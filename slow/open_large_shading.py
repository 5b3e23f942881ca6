#!/usr/bin/env python3
"""Like test/open_large.py, for a reveal whose dark shading alone is over 10 MB.

Run it in an empty folder, with the built program's path in PROGRAM.
"""
import ctypes
import sys
from pathlib import Path

sys.path.insert(0, str(Path(__file__).resolve().parent.parent / "test"))
import open_large
from helpers.pictures import chessboard

open_large.check(ctypes.CDLL("librsvg-2.so.2"), chessboard(800))
