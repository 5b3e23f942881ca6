# Notes

## Rules that must always hold
1. My maze has exactly one solution, which goes from border to border, through every dark cell exactly
   once. No false passage is a shortcut.
2. Every light cell that the solution uses is counted, and shown in the preview.
3. The background is all dead ends that I can walk into, and if it has 50 cells or more, they turn
   about as often as the solution, which is within 5 turns in 100 steps.
4. The maze that I print has those very walls and no shading, and the reveal shades its solution.
   All of it is on the page, its passages are clear, and an arrow marks each door.
5. Printed at full size, both drawings are exactly my card's size, no cell is narrower than I asked,
   and there's no ink within 5 mm of the edge.
6. The solution draws my whole picture, centred, never cropped or stretched, with at least my margin
   around it.
7. The saved picture, given back with the same seed and no card or margin, makes the very same maze.
   Asking for it changes nothing in the maze, the reveal or the preview.
8. I'm never left with a maze beside another maze's reveal.
9. No picture of mine is lost, however a run ends. The one that I give is never overwritten, whatever
   picture.txt held is kept before it's replaced, and no run changes or removes a kept file.
10. A run that's refused, or finds no room, prints no preview and leaves my files as they were. One
    that's refused makes no folder either. This rule has two limits:
    - The program never removes a folder outside the one that I name. So if a drive refuses a name that
      Linux's own disks take, as FAT refuses `new/a:b`, the folders that were made above it stay.
    - A disk that has no room even to rename or remove a file counts as broken. It may cost me the
      reveal, but nothing that picture.txt held.

## Other rules that a user would notice

### The picture and the options
- `X`, `x`, `*`, `@`, `1` and `█` are dark too, and a space and `0` are light. Any other character is
  refused with the line and column where she typed it. A picture with nothing dark is refused too.
- Short and empty lines are light as far as the end of the longest line.
- A card's size is two runs of digits with a small `x` between them. `--min-cell` is digits, with at
  most one more after a point, so `2.50`, `2.` and `1e1` are refused.
- The smallest card that a refusal names is never under 20 mm either way, since `--card` wouldn't
  take it. A card is never turned on its side to make a picture fit.
- A card's cells may be wider than 20 mm, which limits only `--min-cell`.

### The maze
- The margin is light in the picture, but the route crosses it to reach the doors.
- Patches that touch only at a corner are separate, and get a bridge.
- Each bridge is the shortest to a patch that's still apart. Their total may not be the least.
- The entrance and exit are far apart if a route can be found between them, even at the cost of a
  few more light cells. They may be side by side wherever parting them would cost many light cells,
  even for simple initials.
- A turn is a step in another direction than the one before. The step off the route into a false
  passage isn't counted.
- Only the turn rate is matched, so a route that hardly turns may be easy to see.
- False passages are long where that lets them turn as often as the route. Where it doesn't, as
  among stripes or on a chessboard, they're shorter and fork more. In a long, narrow picture they
  may be straight lanes.
- If no false passage is more than a cell long, the preview gives no rate for them. A picture that's
  all dark has none at all.
- In a drawing of over 9.9 MB, a path may go on in others, as `walls` does in `walls-2`, and there are
  long lines of spaces between them. Tools that strip those spaces may stop librsvg from opening it.

### Saving
- If the folder's maze.svg or reveal.svg can be read as a picture, it may be the one that was piped
  in, so the run is refused.
- A file to be saved that's a folder or a pipe, or that can't be read, is never replaced, and the run
  is refused.
- If she gives picture.txt and it already holds just what `--save-picture` would save, it's left alone,
  and the run goes ahead.
- A kept file has picture.txt's permissions, or tighter ones, but its owner can always change it.
- A touch-up that she saves while a run is replacing the maze is kept with a line of its own. If
  there's no room to keep it, the run stops with no reveal and leaves picture.txt alone.
- The folder itself may be a link, and is made if it's missing. A new one is refused if a name in its
  path has over 255 bytes, or the whole path over 4,093. A run that makes it and then finds no room
  leaves it empty.
- Once the earlier reveal is gone, every new file is on the disk. So if the folder's own sync finds no
  room after that, the run finishes the card and exits 0, though a power cut might then undo some of it.
- A run that's stopped, or whose disk breaks, just as the drawings are put in place may leave a maze
  with no reveal, beside the earlier picture.txt. Running it again makes them all, and may keep a
  second copy of that picture.
