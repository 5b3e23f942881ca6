# The Route Draws a Picture

`picture-maze` makes a maze whose solution, once it's shaded, draws a hidden picture. It doubles the
picture's resolution, joins its separate patches, winds one path through every dark cell, and fills
the background with dead ends that turn about as often as that path.

## Running it

    stet release -o out/picture-maze
    out/picture-maze examples/heart.txt card
    out/picture-maze examples/initials.txt card --seed 3

It saves `card/maze.svg` to print and `card/reveal.svg` with the solution shaded, replacing any that
are there. The same picture and seed always give the same maze, so try other seeds for other mazes.

A picture is text, with `#` for dark and `.` for light. Leave a few light rows and columns around
it, since that's where the false passages go. With `-` for its name, it's read from standard input.

The command prints a preview, in which `+` is a light cell that the solution uses to join patches or
to reach the border:

    $ printf '.....\n.#.#.\n.....\n' | out/picture-maze - card
    .......+..
    .......+..
    ++##++##..
    ..##..##..
    ..........
    ..........

    Maze: 10 by 6 cells
    Dark cells on the route (#): 8
    Light cells on the route (+): 6
    Turns on the route: 58% of 12 steps
    Turns in false passages: 58% of 43 steps

It exits with 1 for a mistake in the picture, and with 2 for a wrong option or a file that it can't
read or save. There's no limit on size: a picture of 1,000 by 1,000 takes from 2 to 20 seconds.

## What you can rely on

**Proved**
- The maze has exactly one way from its entrance to its exit that repeats no cell, and that's the
  route. No false passage can be a shortcut. Drawing that maze as SVG is only tested.
- The cells that are marked as borrowed for the preview and the reveal are exactly the route's light
  cells. Counting and printing them is only tested.

**Checked on every run,** before anything is saved
- The route goes a step at a time from border to border, through every dark cell exactly once. That
  such a route is always found is only tested.

**Only tested**
- Reading the picture, and joining its patches by short bridges.
- Every cell can be reached, and false passages turn within 5 in 100 steps as often as the route,
  on pictures that have room for them.
- The SVG files have the right walls and shading. test/solve.py solves them from the files alone.
- A crash, a failing disk or a second run never leaves a maze beside another maze's reveal, and a
  picture that's named on the command line is never overwritten.
