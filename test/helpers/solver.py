"""Solves a maze from nothing but its SVG file."""
import re
import xml.etree.ElementTree as ElementTree

from . import program

STEPS = [(1, 0), (0, 1), (-1, 0), (0, -1)]


def path_data(file):
    """The data of each named path. One that goes on in others, as in walls-2, is joined up."""
    paths = {}
    for path in ElementTree.parse(file).iter("{http://www.w3.org/2000/svg}path"):
        if id := path.get("id"):
            name = re.sub(r"-\d+$", "", id)
            paths[name] = paths.get(name, "") + path.get("d")
    return paths


def read_walls(data):
    """Returns each wall as the pair of cells that it separates, in both orders."""
    walls = set()
    for x, y, direction, length in re.findall(r"M(\d+) (\d+)([hv])(\d+)", data):
        x, y = int(x), int(y)
        for i in range(int(length)):
            a, b = ((x + i, y - 1), (x + i, y)) if direction == "h" else ((x - 1, y + i), (x, y + i))
            walls |= {(a, b), (b, a)}
    return walls


def read_shading(data):
    runs = re.findall(r"M(\d+) (\d+)h(\d+)v1h-\3z", data)
    return {(int(x) + i, int(y)) for x, y, length in runs for i in range(int(length))}


def check(rows, seed=1):
    """Checks one picture's maze, and returns its route's cells, its other cells and its passages."""
    outcome = program.make_card(rows, seed)
    outcome.check_returncode()
    printed = outcome.stdout
    maze, reveal = map(path_data, program.DRAWINGS)
    assert maze["walls"] == reveal["walls"] and "dark" not in maze and "borrowed" not in maze

    cells = {(x, y) for y in range(2 * len(rows)) for x in range(2 * len(rows[0]))}
    dark = {(x, y) for x, y in cells if rows[y // 2][x // 2] == "#"}
    walls = read_walls(maze["walls"])
    ways = {
        (x, y): [(x + dx, y + dy) for dx, dy in STEPS if ((x, y), (x + dx, y + dy)) not in walls]
        for x, y in cells
    }
    start, end = [cell for cell in cells for way in ways[cell] if way not in cells]

    came_from, waiting = {start: None}, [start]
    while waiting:
        cell = waiting.pop()
        for way in ways[cell]:
            if way in cells and way != came_from[cell]:
                assert way not in came_from, f"there's a second way to {way}"
                came_from[way] = cell
                waiting.append(way)
    assert came_from.keys() == cells, "some cells are walled off"

    route = set()
    while end is not None:
        route.add(end)
        end = came_from[end]
    assert dark <= route, "the solution misses a dark cell"

    light = route - dark
    assert read_shading(reveal["dark"]) == dark and read_shading(reveal["borrowed"]) == light
    preview = printed.split("\n\n")[0].split("\n")
    assert {(x, y) for x, y in cells if preview[y][x] == "+"} == light
    assert f"Light cells on the route (+): {len(light)}\n" in printed
    return route, cells - route, ways
