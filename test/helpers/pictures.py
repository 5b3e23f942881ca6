"""Pictures to try, each as a list of rows."""
import random


def noise(width, height, darkness):
    rows = ["".join(".#"[random.random() < darkness] for _ in range(width)) for _ in range(height)]
    return rows if any("#" in row for row in rows) else noise(width, height, darkness)


def ring(size):
    def is_dark(x, y):
        return 0.2 * size < abs(complex(x - size / 2, y - size / 2)) < 0.4 * size

    return ["".join(".#"[is_dark(x, y)] for x in range(size)) for y in range(size)]


def chessboard(size):
    return ["#." * (size // 2), ".#" * (size // 2)] * (size // 2)
