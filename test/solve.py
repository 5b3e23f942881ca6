#!/usr/bin/env python3
"""Runs the built program, $PROGRAM, and solves each maze from nothing but its SVG file."""
import random

from helpers import solver
from helpers.pictures import noise, ring


def turn_rate(cells, ways):
    """The share of plain corridor cells that are corners. The program measures it another way."""
    corridors = [ways[cell] for cell in cells if len(ways[cell]) == 2]
    return sum(a[0] != b[0] and a[1] != b[1] for a, b in corridors) / len(corridors)


def main():
    random.seed(1)
    for rows in [["#"], ["###"] * 3, ["#", ".", "#"], ["#.#.", ".#.#"] * 2]:
        solver.check(rows)
    for seed in range(40):
        solver.check(noise(random.randint(1, 25), random.randint(1, 25), random.uniform(0.05, 1)), seed)
    solver.check(noise(100, 100, 0.4))

    for size in [25, 60, 200]:
        route, background, ways = solver.check(ring(size))
        assert abs(turn_rate(route, ways) - turn_rate(background, ways)) <= 0.05


if __name__ == "__main__":
    main()
