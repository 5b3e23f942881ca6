# The Route Draws a Picture

`picture-maze` makes a maze for a greeting card. When someone solves the maze and shades the route, a
hidden picture appears, such as a heart or an initial. The route winds through every dark part of your
picture, and the rest of the maze is filled with dead ends that turn about as often as the route does.

## Making a card

Run these two commands in this folder. The first builds the program, which takes a few minutes. The
second hides a heart in a card that is 105 mm wide and 148 mm high.

    $ stet release -o out/picture-maze
    $ out/picture-maze examples/heart.txt card --card 105x148

You now have two drawings in the folder `card`, in place of any that were there. `card/maze.svg` is the
maze, and `card/reveal.svg` is the same maze with its route shaded. Print them at full size, by choosing
"100%" or "actual size" and not "fit to page".

## Using your own picture

A picture is a text file, with `#` for each dark pixel and `.` for each light one. Each pixel becomes
two by two cells of the maze. If you give `-` for the file's name, the picture is read from standard
input. This example hides two dots in a tiny card:

    $ echo '#.#' | out/picture-maze - card --card 38x30 --margin 1
    .......+..
    .......+..
    ++##++##..
    ..##..##..
    ..........
    ..........

    Maze: 10 by 6 cells
    Card: 38 by 30 mm, cells 2.0 mm, picture scale 1
    Dark cells on the route (#): 8
    Light cells on the route (+): 6
    Turns on the route: 58% of 12 steps
    Turns in false passages: 58% of 43 steps

Every run prints a preview like that one. A `+` is a light cell that the route has to use, to join
separate patches of the picture or to reach the border. The false passages are the dead ends.

| Option | What it does | If you leave it out |
|-|-|-|
| `--card WxH` | It sets the card's width and height, in whole millimetres from 20 to 1000. | The drawings have no set size on paper. |
| `--min-cell MM` | It sets the narrowest cell that you'll accept, from 1 to 20 mm, with one decimal place at most. It needs `--card`. | Cells are at least 2 mm wide. |
| `--margin N` | It sets the fewest light pixels on each side of the picture, from 0 to 100. | A card's margin is 2. |
| `--seed N` | It chooses among mazes. The same picture, options and seed always give the same maze. | The seed is 1. |
| `--save-picture` | It also saves the picture that the maze was made from, for you to touch up. | `picture.txt` is left alone. |

### How the picture is fitted to the card

First the light rows and columns around your picture are trimmed off. A maze fits if it leaves two
cells' room for the arrows on each side, and then a blank edge of 5 mm. Three things follow in order:

1. The picture is enlarged by the largest whole number that fits, with its margin, at the narrowest
   cell. The margin isn't enlarged.
2. The cells are made as wide as will still fit, in tenths of a millimetre.
3. The maze gets as many whole pixels as fit, with the picture in the middle. An odd light pixel goes
   to the right, or below.

If the picture doesn't fit, nothing is saved, and you're told the smallest card that would do:

    $ out/picture-maze examples/heart.txt card --card 60x60
    picture-maze: the picture needs a card of at least 94x86 mm

### A maze with no card

    $ out/picture-maze examples/initials.txt card --seed 3

With no card, the picture is used just as you typed it. Leave a few light rows and columns around it,
since that's where the false passages go. Or add `--margin N`, which trims the picture and puts exactly
N light pixels on each side. There's no limit on size, and a picture of 1,000 by 1,000 pixels takes from
2 to 30 seconds.

## Touching up the picture

An enlarged picture has blunt, stepped corners. To smooth them, add `--save-picture`, with or without a
card or a margin. The run then also saves `picture.txt`, which is the picture that the maze was made
from, with all the light around it. Copy that file, edit the copy, and make your card from it:

    $ out/picture-maze examples/heart.txt card --card 210x297 --save-picture
    $ cp card/picture.txt mine.txt
    $ out/picture-maze mine.txt card --card 210x297

With `--card`, the picture is trimmed and laid out afresh. If you give it back unchanged, with the same
seed and no card or margin, it makes the very same maze, though no longer at a card's size.

Before a run replaces `picture.txt` with anything different, it keeps an exact copy of the old file,
whether that's your work or an earlier run's. The copy gets the first name that's free of
`picture-1.txt`, `picture-2.txt` and so on, and a line on standard error tells you which:

    picture-maze: the earlier picture.txt is kept as "card/picture-1.txt"

No run changes or removes a kept file, so delete those that you don't want.

## When a run is refused

The program exits with 1 for a mistake in the picture or a card that's too small for it. It exits with 2
for a wrong option, or a file that it can't read or save. If a file that it has to save can't be
replaced, nothing changes, and one line tells you why:

    picture-maze: "card/maze.svg" is in the way: it's a link. Move it, or name another folder.

A run is also refused if it would overwrite the picture that you gave it. For `picture.txt`, that's when
you name the file, redirect it with `<`, or pipe in its very bytes. A run can't tell that you gave it if
a filter such as `head -1` has changed it, or if the shell has read some of it first or opened it for
writing too. Then it's kept and replaced like any other.

## What's proved, and what's only tested

A rule that's **proved** has been shown by the compiler to hold for every input. One that's **only
tested** has held for the examples that were tried.

Each proof is about the step of the program that does that work. Reading your picture and options,
handing the right ones to each step, and writing the results out as drawings, as the preview or to
`picture.txt` are only tested.

### The maze

These rules are proved. "The picture" here is the one that's been fitted to any card or margin.

- The maze is exactly twice the picture's width and height.
- The route is the only way from the entrance to the exit that repeats no cell, so no false passage is
  a shortcut.
- A passage joins only cells that are side by side, and there's a wall exactly where there's no passage.
  The outer wall has just two gaps, at the route's ends. So the walls leave that one solution too.
- Every passage can be reached from the entrance.
- The cells that are marked dark for the preview and the reveal are exactly the picture's dark cells.
  Those that are marked to get a `+`, or a paler shade, are exactly the route's light cells. Both counts
  are right.

Two more rules are checked on every run, before anything is saved. It's proved that no maze gets past
these checks if it breaks them. That a maze which passes them is always found is only tested.

- The route goes a step at a time from border to border, through every dark cell exactly once.
- Every cell is on a passage, so none is walled off.

These rules are only tested.

- Separate patches of the picture are joined by short bridges.
- If the background has 50 cells or more, the false passages turn as often as the route, to within 5
  turns in 100 steps. That's tried on random pictures, chessboards, stripes, lattices, dots, long strips
  and dashed lines. A maze that misses is still saved.
- The two rates of turning in the preview are those that a walk through the maze finds.
- The drawings have the right walls and shading, and the maze can be solved from its file alone.

### The card

These rules are proved.

- With `--card` or `--margin`, trimming cuts off all the light rows and columns at the picture's sides,
  and nothing dark. What's left is enlarged equally both ways, and centred with at least your margin
  around it. With neither option, the picture stays as it was read.
- No cell is narrower than you asked. The maze is centred on the card, and two cells beyond it is still
  5 mm or more from each edge.
- The picture is enlarged as far as will fit, then the cells, and then the maze.
- A card is found too small only if the picture and its margin don't fit at the narrowest cell. The size
  that's worked out for you then is the smallest that would do, even if that's over the 1000 mm that
  `--card` takes.

These rules are only tested.

- Both drawings state your card's size, have cells of the width that the preview gives, and have no ink
  within 5 mm of the edge. Their maze is the one that you'd get by typing the fitted picture yourself.
- The drawings are fit to print. Nothing is cropped, the passages are clear, each door has its arrow,
  and the shading stands out.
- Drawings of over 10 MB have all their walls and shading, and open in librsvg, which many Linux viewers
  use. Only a corner of each is painted and looked at.

### Your files

These rules are proved. A file is "stored" once it's written and the disk has confirmed that it has it.

- The text for `picture.txt` is the picture that the maze was made from, with a full line for each row,
  `#` for dark and `.` for light, and nothing else.
- Without `--save-picture`, `picture.txt` isn't made, changed or removed.
- `picture.txt` is replaced only if what it held when the run last read it is stored in a new file, or
  is just what replaces it. Choosing the new file's name is only tested.
- No other file is replaced or removed but the two drawings, so a kept file never is. A run that fails
  as it makes a copy may take that copy back.
- Before a drawing is replaced or removed, it's checked, and it stays if it reads as a picture. The
  check itself is only tested.
- No file is replaced or removed until both new drawings, and any new `picture.txt`, are stored. That
  they're then put in place in the right order is only tested.

These rules are only tested.

- The saved picture makes the very same maze again, and asking for it changes nothing in the drawings
  or the preview.
- The picture that you give is never overwritten, whether it's named, redirected or piped in, within the
  limit under "When a run is refused".
- A crash, a failing disk or a second run never leaves a maze beside another maze's reveal.
- After a crash, a power cut or a failing disk, what `picture.txt` held is still there, or is kept whole.
  A touch-up that you save during a run is kept too, unless you save it in the last instant before the
  file is replaced.
- A run with a wrong option, a card that's too small or a folder's name that's too long prints no
  preview, and makes or changes no folder. But if the drive itself refuses a name, as FAT refuses
  `new/a:b`, the folders that were made above that name stay.
- If a file to be saved is a link or is read-only, nothing in the folder changes. Root may replace a
  read-only file, though.
- A full disk changes nothing in the folder, even if it takes a file and only then says that it's full.
  A disk that has no room even to rename or remove a file counts as broken, and may cost you the reveal.

## Changing the program

NOTES.md has the rules that must always hold, and the smaller rules that this page leaves out. Start
reading at `run` in src/main.stet, which calls each step in turn. The scripts in test/ try the built
program. To check a change, run `stet prove --thorough`, and then `stet test --thorough --scripts`. The
script in slow/ is run by hand, as its first lines say.
