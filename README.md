# The Route Draws a Picture

`picture-maze` makes a maze whose solution, once it's shaded, draws a hidden picture. It doubles the
picture's resolution, joins its separate patches, winds one path through every dark cell, and fills
the background with dead ends that turn about as often as that path.

## Running it

    stet release -o out/picture-maze
    out/picture-maze examples/heart.txt card
    out/picture-maze examples/initials.txt card --seed 3

It saves `card/maze.svg` to print and `card/reveal.svg` with the solution shaded, replacing any drawings
that are there. The same picture and seed always give the same maze, so try other seeds for others.

A picture is text, with `#` for dark and `.` for light. Leave a few light rows and columns around
it, since that's where the false passages go. With `-` for its name, it's read from standard input.

The command prints a preview, in which `+` is a light cell that the solution uses to join patches or
to reach the border:

    $ printf '.....\n.#.#.\n.....\n' | out/picture-maze - card
    .......+..
    .......+..
    ++##++##..
    ..##..##..
    ..........
    ..........

    Maze: 10 by 6 cells
    Dark cells on the route (#): 8
    Light cells on the route (+): 6
    Turns on the route: 58% of 12 steps
    Turns in false passages: 58% of 43 steps

It exits with 1 for a mistake in the picture, and with 2 for a wrong option or a file that it can't
read or save. There's no limit on size: a picture of 1,000 by 1,000 takes from 2 to 30 seconds.

## What you can rely on

**Proved**
- The maze is exactly twice the picture's width and height.
- The maze has exactly one way from its entrance to its exit that repeats no cell, and that's the
  route. No false passage can be a shortcut.
- A passage joins only cells that are side by side. There's a wall exactly where there's no passage,
  and the outer wall has just two gaps, at the route's ends. So the walls leave that one solution
  too. The proof stops at which sides of a cell have a wall. Writing those as SVG is only tested.
- Every cell that's been dug can be reached from the entrance.
- The cells that are marked dark for the preview and the reveal are exactly the picture's, those
  marked as borrowed are exactly the route's light cells, and both counts are right. Printing the
  marks and the counts is only tested.
- No file is replaced or removed unless it's first been checked for a picture, and passed. That the
  check knows a picture when it sees one is only tested.
- The earlier reveal isn't removed until both new drawings have been written out. That they're then
  put in place in the right order is only tested.

**Checked on every run,** before anything is saved
- The route goes a step at a time from border to border, through every dark cell exactly once.
- Every cell has been dug, so none is walled off.

It's proved that no maze gets past these two checks if it breaks them. That a maze which passes them
is always found is only tested.

**Only tested**
- Reading the picture, and joining its patches by short bridges.
- False passages turn within 5 in 100 steps as often as the route, if the background has 50 cells or
  more. That's tried on random pictures, chessboards, stripes, lattices, dots, long strips and dashed
  lines. A run doesn't refuse a miss, but it prints both rates, and those are tested against a walk
  through the maze.
- The SVG files have the right walls and shading. test/solve.py solves them from the files alone.
- The card is fit to print: nothing is cropped, the passages are clear, each door has its arrow, and
  the shading stands out. test/look.py paints the shapes itself, so no test uses a real viewer.
- A crash, a failing disk or a second run never leaves a maze beside another maze's reveal.
- A full disk, or a drawing that's read-only or a link, changes nothing in the folder.
- A picture is never overwritten, whether it's named, redirected or piped in.
