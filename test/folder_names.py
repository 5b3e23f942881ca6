#!/usr/bin/env python3
"""Runs the built program, $PROGRAM, with odd names for a new folder, on a real file system.

Whatever the name, either the card is saved there or nothing at all is made.
"""
import os
import random
import subprocess

from helpers import program

PARTS = [b"a", b"", b".", b"..", b"x" * 255, b"x" * 256, b"x" * 300]
PARTS += [letter * count for letter in ["█".encode(), b"\xff"] for count in [85, 86, 255, 256]]


def is_saved(path):
    outcome = program.run(["-", path], "##\n")
    story = f"names of {[len(name) for name in path.split(b'/')]} bytes: exit {outcome.returncode}"
    if outcome.returncode == 0:
        assert sorted(os.listdir(path)) == [b"maze.svg", b"reveal.svg"], story
        subprocess.run(["rm", "-r", "new"], check=True)
    else:
        assert (outcome.returncode, outcome.stdout) == (2, ""), story
    assert os.listdir() == [], f"{story}, and left {os.listdir()}"
    return outcome.returncode == 0


def path_of_size(size):
    return (b"new" + (b"/" + b"x" * 200) * 25)[:size]


def main():
    os.mkdir("empty")
    os.chdir("empty")
    for size in range(4088, 4100):
        for ending in [b"", b"/", b"//", b"/."]:
            is_saved(path_of_size(size) + ending)

    random.seed(1)
    for _ in range(200):
        is_saved(b"/".join([b"new", *random.choices(PARTS, k=random.randint(1, 3))]))

    # The longest that will do aren't refused.
    for name in [b"x" * 255, "█".encode() * 85, b"\xff" * 255]:
        assert is_saved(b"new/" + name)
    assert is_saved(path_of_size(4093)) and is_saved(path_of_size(4093) + b"/")


if __name__ == "__main__":
    main()
