# Notes

## Open questions about the spec
- Rule 10 can't be kept on a drive that refuses names which Linux's own disks take, as FAT refuses
  `new/a:b`. The folders above the refused one stay, since the program may edit only the folder that she
  names. Should it be allowed to remove folders outside that? It's taken not to.
- Rule 7 can't be kept by a disk that takes every new file, and then has no room even to remove or
  rename one. May that count as a disk that breaks? It's taken to, so the reveal may be lost, though
  nothing that picture.txt held is.

## Rules that must always hold
1. My maze has exactly one solution. No false passage is a shortcut.
2. The solution goes from border to border, through every dark cell exactly once.
3. Every light cell that the solution uses is counted, and shown in the preview.
4. The background is all dead ends that I can walk into, and if it has 50 cells or more, they turn
   about as often as the solution, which is within 5 turns in 100 steps.
5. The maze that I print has those very walls and no shading, and the reveal shades its solution.
   All of it is on the page, its passages are clear, and an arrow marks each door.
6. I'm never left with a maze beside another maze's reveal, and my picture is never overwritten.
7. A run that's refused, or finds no room, leaves my files as they were.
8. Printed at full size, both drawings are exactly my card's size, no cell is narrower than I asked,
   and there's no ink within 5 mm of the edge.
9. The solution draws my whole picture, centred, never cropped or stretched, with at least my margin
   around it.
10. No refusal prints a preview, or makes or changes a folder.
11. The saved picture, given back with the same seed and no card or margin, makes the very same maze.
12. Asking for the saved picture changes nothing in the maze, the reveal or the preview.
13. Nothing that picture.txt held is ever lost, however a run ends. No run changes or removes a kept
    file.

## Other rules that a user would notice
- `X`, `x`, `*`, `@`, `1` and `█` are dark too, and a space and `0` are light. Any other character is
  refused with its line and column, and so is a picture with nothing dark.
- Short and empty lines are light as far as the end of the longest line.
- There's no margin unless she asks for a margin or a card. Either one first trims the all-light rows
  and columns from the picture's sides. A wrong character is still reported where she typed it.
- A card's size is two runs of digits with a small `x` between them. `--min-cell` is digits, with at
  most one more after a point, so `2.50`, `2.` and `1e1` are refused.
- The smallest card that a refusal names is never under 20 mm either way, since `--card` wouldn't
  take it. A card is never turned on its side to make a picture fit.
- A picture that needs more than 1000 mm is told its true size, though `--card` won't take it.
- A card's cells may be wider than 20 mm, which limits only `--min-cell`.
- The margin is light in the picture, but the route crosses it to reach the doors.
- Patches that touch only at a corner are separate, and get a bridge.
- Each bridge is the shortest to a patch that's still apart. Their total may not be the least.
- The entrance and exit are far apart if a route can be found between them, even at the cost of a
  few more light cells. They may be side by side wherever parting them would cost many light cells,
  even for simple initials.
- A turn is a step in another direction than the one before. The step off the route into a false
  passage isn't counted.
- A maze whose turns miss is still saved, with both rates printed. Only the turn rate is matched, so
  a route that hardly turns may be easy to see.
- False passages are long where that lets them turn as often as the route. Where it doesn't, as
  among stripes or on a chessboard, they're shorter and fork more. In a long, narrow picture they
  may be straight lanes. If none is more than a cell long, the preview gives no rate for them.
- The reveal shades the route's light cells paler than its dark ones.
- In a drawing of over 9.9 MB, a path may go on in others, as `walls` does in `walls-2`, and there are
  long lines of spaces between them. Tools that strip those spaces may stop librsvg from opening it.
- A picture that's all dark has no false passages.
- If the folder's maze.svg or reveal.svg can be read as a picture, it may be the one that was piped
  in, so the run is refused and changes neither. It's refused too if one of them can't be read.
- If she gives picture.txt and it already holds just what `--save-picture` would save, it's left alone,
  and the run goes ahead. A picture.txt that can't be read can't be kept, so the run is refused.
- A kept file has picture.txt's permissions, or tighter ones, but its owner can always change it.
- If she saves picture.txt while a run is replacing the maze, that's kept too, with a line of its own.
  If there's no room to keep it, the run stops with no reveal and leaves picture.txt alone. An editor
  takes no lock, so a save in the instant after the run's last look can't be seen.
- A file to be saved that's read-only, or is a link, a folder or a pipe, is never replaced, and the
  run is refused. But root may replace a read-only file.
- The folder itself may be a link, and is made if it's missing. A new one is refused if a name in its
  path has over 255 bytes, or the whole path over 4,093.
- A full disk isn't a refusal. A run that makes the folder and then finds no room leaves it empty.
- Once the earlier reveal is gone, every new file is on the disk. So if the folder's own sync finds no
  room after that, the run finishes the card and exits 0, though a power cut might then undo some of it.
- A run that's stopped, or whose disk breaks, just as the drawings are put in place may leave a maze
  with no reveal, beside the earlier picture.txt. Running it again makes them all, and may keep a
  second copy of that picture.
