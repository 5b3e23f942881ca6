#!/usr/bin/env python3
"""Runs the built program, $PROGRAM, and solves each maze from nothing but its SVG file."""
import os
import random
import re
import subprocess
import xml.etree.ElementTree as ElementTree

STEPS = [(1, 0), (0, 1), (-1, 0), (0, -1)]


def path_data(file):
    paths = ElementTree.parse(file).iter("{http://www.w3.org/2000/svg}path")
    return {path.get("id"): path.get("d") for path in paths}


def read_walls(data):
    """Returns each wall as the pair of cells that it separates, in both orders."""
    walls = set()
    for x, y, direction, length in re.findall(r"M(\d+) (\d+)([hv])(\d+)", data):
        x, y = int(x), int(y)
        for i in range(int(length)):
            a, b = ((x + i, y - 1), (x + i, y)) if direction == "h" else ((x - 1, y + i), (x, y + i))
            walls |= {(a, b), (b, a)}
    return walls


def read_shading(data):
    runs = re.findall(r"M(\d+) (\d+)h(\d+)v1h-\3z", data)
    return {(int(x) + i, int(y)) for x, y, length in runs for i in range(int(length))}


def turn_rate(cells, ways):
    """The share of plain corridor cells that are corners. The program measures it another way."""
    corridors = [ways[cell] for cell in cells if len(ways[cell]) == 2]
    return sum(a[0] != b[0] and a[1] != b[1] for a, b in corridors) / len(corridors)


def run(rows, seed, options=()):
    with open("picture.txt", "w") as file:
        file.write("\n".join(rows) + "\n")
    command = [os.environ["PROGRAM"], "picture.txt", "card", "--seed", str(seed), *options]
    return subprocess.run(command, capture_output=True, text=True)


def check(rows, seed=1):
    """Checks one picture's maze, and returns its route's cells, its other cells and its passages."""
    outcome = run(rows, seed)
    outcome.check_returncode()
    printed = outcome.stdout
    maze, reveal = path_data("card/maze.svg"), path_data("card/reveal.svg")
    assert maze["walls"] == reveal["walls"] and "dark" not in maze and "borrowed" not in maze

    cells = {(x, y) for y in range(2 * len(rows)) for x in range(2 * len(rows[0]))}
    dark = {(x, y) for x, y in cells if rows[y // 2][x // 2] == "#"}
    walls = read_walls(maze["walls"])
    ways = {
        (x, y): [(x + dx, y + dy) for dx, dy in STEPS if ((x, y), (x + dx, y + dy)) not in walls]
        for x, y in cells
    }
    start, end = [cell for cell in cells for way in ways[cell] if way not in cells]

    came_from, waiting = {start: None}, [start]
    while waiting:
        cell = waiting.pop()
        for way in ways[cell]:
            if way in cells and way != came_from[cell]:
                assert way not in came_from, f"there's a second way to {way}"
                came_from[way] = cell
                waiting.append(way)
    assert came_from.keys() == cells, "some cells are walled off"

    route = set()
    while end is not None:
        route.add(end)
        end = came_from[end]
    assert dark <= route, "the solution misses a dark cell"

    light = route - dark
    assert read_shading(reveal["dark"]) == dark and read_shading(reveal["borrowed"]) == light
    preview = printed.split("\n\n")[0].split("\n")
    assert {(x, y) for x, y in cells if preview[y][x] == "+"} == light
    assert f"Light cells on the route (+): {len(light)}\n" in printed
    return route, cells - route, ways


def noise(width, height, darkness):
    rows = ["".join(".#"[random.random() < darkness] for _ in range(width)) for _ in range(height)]
    return rows if any("#" in row for row in rows) else noise(width, height, darkness)


def ring(size):
    def is_dark(x, y):
        return 0.2 * size < abs(complex(x - size / 2, y - size / 2)) < 0.4 * size

    return ["".join(".#"[is_dark(x, y)] for x in range(size)) for y in range(size)]


def main():
    random.seed(1)
    for rows in [["#"], ["###"] * 3, ["#", ".", "#"], ["#.#.", ".#.#"] * 2]:
        check(rows)
    for seed in range(40):
        check(noise(random.randint(1, 25), random.randint(1, 25), random.uniform(0.05, 1)), seed)
    check(noise(100, 100, 0.4))

    for size in [25, 60, 200]:
        route, background, ways = check(ring(size))
        assert abs(turn_rate(route, ways) - turn_rate(background, ways)) <= 0.05


if __name__ == "__main__":
    main()
