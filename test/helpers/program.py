"""Runs the built program, $PROGRAM, in the current folder."""
import os
import subprocess
from pathlib import Path

DRAWINGS = MAZE, REVEAL = "card/maze.svg", "card/reveal.svg"


def run(arguments, piped=None, tracer=()):
    """`piped` is its standard input, and `tracer` is a command to run it under."""
    command = [*tracer, os.environ["PROGRAM"], *arguments]
    return subprocess.run(
        command, input=piped, capture_output=True, text=True, errors="surrogateescape"
    )


def make_card(rows, seed, options=()):
    """Types the picture into a file, and has its maze saved in card/."""
    Path("picture.txt").write_text("\n".join(rows) + "\n")
    return run(["picture.txt", "card", "--seed", str(seed), *options])


def skip(reason):
    """Tells stet that this script can't run here, and ends it."""
    Path(os.environ["SKIP_FILE"]).write_text(reason)
    raise SystemExit
