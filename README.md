# The Route Draws a Picture

`picture-maze` makes a maze whose solution, once it's shaded, draws a hidden picture. It doubles the
picture's resolution, joins its separate patches, winds one path through every dark cell, and fills
the background with dead ends that turn about as often as that path.

## Running it

    stet release -o out/picture-maze
    out/picture-maze examples/heart.txt card
    out/picture-maze examples/initials.txt card --seed 3

It saves `card/maze.svg` to print and `card/reveal.svg` with the solution shaded, replacing any drawings
that are there. The same picture and seed always give the same maze, so try other seeds for others.

A picture is text, with `#` for dark and `.` for light. Leave a few light rows and columns around
it, since that's where the false passages go, or ask for them with `--margin` or `--card`. With `-`
for its name, it's read from standard input.

The command prints a preview, in which `+` is a light cell that the solution uses to join patches or
to reach the border:

    $ printf '.....\n.#.#.\n.....\n' | out/picture-maze - card
    .......+..
    .......+..
    ++##++##..
    ..##..##..
    ..........
    ..........

    Maze: 10 by 6 cells
    Dark cells on the route (#): 8
    Light cells on the route (+): 6
    Turns on the route: 58% of 12 steps
    Turns in false passages: 58% of 43 steps

It exits with 1 for a mistake in the picture or a card that's too small for it, and with 2 for a wrong
option or a file that it can't read or save. There's no limit on size: a picture of 1,000 by 1,000
takes from 2 to 30 seconds.

If a file that it has to save can't be replaced, nothing changes, and one line tells you why:

    picture-maze: "card/maze.svg" is in the way: it's a link. Move it, or name another folder.

## Making a card

Name the card's size, and both drawings come out at just that size:

    $ out/picture-maze examples/heart.txt card --card 105x148 --seed 3
    …
    Maze: 38 by 58 cells
    Card: 105 by 148 mm, cells 2.2 mm, picture scale 1
    …

Print them at full size ("100%" or "actual size", and not "fit to page").

| Option | What it gives | By default |
|-|-|-|
| `--card WxH` | The card's width and height, in whole millimetres from 20 to 1000 | No card |
| `--min-cell MM` | The narrowest cell that you'll accept, from 1 to 20 mm, with one decimal place at most. It needs `--card` | 2 |
| `--margin N` | The fewest light pixels on each side of the picture, from 0 to 100 | 2 on a card |

The light rows and columns around your picture are trimmed off. A maze fits if it leaves two cells'
room for the arrows on each side, and then a blank edge of 5 mm. In this order:

1. The picture is enlarged by the largest whole number that fits, with its margin, at the narrowest
   cell. The margin isn't enlarged.
2. The cells are made as wide as will still fit, in tenths of a millimetre.
3. The maze gets as many whole pixels as fit, with the picture in the middle. An odd light pixel goes
   to the right, or below.

If the picture doesn't fit, nothing is saved, and you're told the smallest card that would do:

    $ out/picture-maze examples/heart.txt card --card 60x60
    picture-maze: the picture needs a card of at least 94x86 mm

With no card, `--margin N` trims the picture and puts exactly N light pixels on each side of it.

## Touching up the picture

An enlarged picture has blunt, stepped corners. To get at it, add `--save-picture`, with or without a
card or a margin. The run then also saves `picture.txt`, which is the picture that the maze was made
from, with all the light around it:

    $ echo 'X X' | out/picture-maze - card --margin 1 --save-picture
    …
    $ cat card/picture.txt
    .....
    .#.#.
    .....

Given back with the same seed and no card or margin, it makes the very same maze, though no longer at
a card's size. With `--card`, it's trimmed and laid out afresh. Copy it, touch up the copy, and
run that:

    out/picture-maze examples/heart.txt card --card 210x297 --save-picture
    cp card/picture.txt mine.txt
    out/picture-maze mine.txt card --card 210x297

Nothing in `picture.txt` is lost. Before a run replaces it with anything different, the old file is
kept beside it, byte for byte, whether it's your work or an earlier run's. It gets the first name that's
free of `picture-1.txt`, `picture-2.txt` and so on, and a line on standard error tells you which:

    picture-maze: the earlier picture.txt is kept as "card/picture-1.txt"

No run changes or removes a kept file, so delete those that you don't want. Without the option,
`picture.txt` is left alone.

A run that would overwrite the picture that you gave it is refused, and changes nothing. That's when
you name `picture.txt`, redirect it with `<`, or pipe in its very bytes. Move it, or name another
folder. A run can't tell that you gave it if a filter such as `head -1` has changed it, or if the shell
has read some of it first or opened it for writing too. Then it's kept and replaced like any other.

## What you can rely on

**Proved**

Each rule is proved of the step that does the work. That the command hands each step the right picture
and options is only tested. So is writing the results out, as SVG, as the preview or to `picture.txt`.

- With `--card` or `--margin`, trimming cuts off all the light rows and columns at the picture's sides,
  and nothing dark. What's left is enlarged equally both ways, and centred with at least your margin
  around it. That's "the picture" below. With neither option, it's the one that was read.
- No cell of a card is narrower than you asked. The maze is centred on the card, and two cells beyond
  it is still 5 mm or more from each edge. That the ink stays within those two cells is only tested.
- The picture is enlarged as far as will fit, then the cells, and then the maze. A card is found too
  small only if the picture and its margin don't fit at the narrowest cell. The size that's worked out
  for you then is the smallest that would do, even if that's over the 1000 mm that `--card` takes.
- The maze is exactly twice the picture's width and height.
- The maze has exactly one way from its entrance to its exit that repeats no cell, and that's the
  route. No false passage can be a shortcut.
- A passage joins only cells that are side by side. There's a wall exactly where there's no passage,
  and the outer wall has just two gaps, at the route's ends. So the walls leave that one solution
  too.
- Every passage can be reached from the entrance.
- In the preview and the reveal, the cells marked dark are exactly the picture's dark cells. Those
  marked `+`, or shaded paler, are exactly the route's light cells. Both counts are right.
- The text for `picture.txt` is the picture that the maze was made from, with a full line for each row,
  `#` for dark and `.` for light, and nothing else.
- Without `--save-picture`, `picture.txt` isn't made, changed or removed.
- `picture.txt` is replaced only if what it held when it was last read has been written to a new file
  and synced, or is just what replaces it. Choosing that file's name is only tested.
- No other file is replaced or removed but the two drawings, so a kept file never is. (A run that fails
  as it makes a copy may take that copy back.) A drawing is checked first, and stays if it reads as a
  picture. The check itself is only tested.
- No file is removed or replaced until both new drawings, and any new `picture.txt`, have been written
  out and synced. That they're then put in place in the right order is only tested.

**Checked on every run,** before anything is saved
- The route goes a step at a time from border to border, through every dark cell exactly once.
- Every cell is on a passage, so none is walled off.

It's proved that no maze gets past these two checks if it breaks them. That a maze which passes them
is always found is only tested.

**Only tested**
- Reading the options and the picture, and joining its patches by short bridges.
- False passages turn within 5 in 100 steps as often as the route, if the background has 50 cells or
  more. That's tried on random pictures, chessboards, stripes, lattices, dots, long strips and dashed
  lines. A run doesn't refuse a miss, but it prints both rates, and those are tested against a walk
  through the maze.
- The SVG files have the right walls and shading. test/solve.py solves them from the files alone.
- The card is fit to print: nothing is cropped, the passages are clear, each door has its arrow, and
  the shading stands out. test/look.py paints the shapes itself.
- Drawings of over 10 MB open in librsvg, the renderer of many Linux viewers, with all their walls and
  shading. test/open_large.py and slow/open_large_shading.py have it paint a corner of each.
- Both drawings state your card's size, have cells of the width that's printed, and have no ink within
  5 mm of the edge. Their maze is the one that you'd get by typing the laid-out picture yourself.
  test/measure.py checks those from the files.
- The saved picture makes the very same maze again, and asking for it changes nothing in the drawings
  or the preview.
- A wrong option, a card that's too small or a folder's name that's too long prints no preview, and
  makes or changes no folder.
- A crash, a failing disk or a second run never leaves a maze beside another maze's reveal.
- A file to be saved that's a link, or is read-only and you aren't root, changes nothing in the folder.
  Nor does a full disk, even one that says so only when a file is synced. test/full_disk.py tries every
  write and sync.
- The picture that you give is never overwritten, whether it's named, redirected or piped in, within the
  limit above.
- After a crash, a power cut or a failing disk, what `picture.txt` held is still there, or is kept whole.
  A touch-up that you save during a run is kept too, unless it's in the last instant before the file is
  replaced.
