# Reviews

## 2027-01-07, after `--save-picture`

One small bug, which takes an unusual shell command. None in the mazes, the cards or the drawings.

### Bug: a redirected picture.txt is overwritten if the shell has read some of it first

    mkdir card
    printf '#.#\n.#.\n' > card/picture.txt
    { read -r first; picture-maze - card --save-picture; } < card/picture.txt

- **Right answer:** exit 2, "saving there would overwrite the picture", and nothing changed. It's the
  file that she gave, and README.md says that's never overwritten, "whether it's named, redirected or
  piped in" (also rule 6 in NOTES.md). Its one exception is a pipe through a filter, and here there's
  no pipe.
- **What it did:** exit 0 with no warning. picture.txt is now just `.#.`, so her first row is lost.
- The same happens if the line that's skipped is a title, as in `For Mum\nX X\n X\n` with `--margin 1`.

### For the owner to decide

README.md or NOTES.md names each of these gaps. In each, a run with `--save-picture` replaced her work
in card/picture.txt, with exit 0 and no warning. Should it be refused, or the old file be kept aside?

1. **Touch-ups made in place.** Run `examples/heart.txt card --card 210x297 --save-picture`, change a
   few pixels of card/picture.txt, and repeat the command. The touch-ups are gone. This is the likeliest
   loss, since touching up is what the option is for. They're also lost if the run is given that file
   by `<` and she saves it during the run, as `sed -i` does. Given by name, that run is refused.
2. **Her own picture, typed in full lines of `#` and `.`,** as both examples are. Copy
   examples/heart.txt to card/picture.txt, and run `examples/initials.txt card --save-picture`.
3. **Her own picture with one wrong character** (`X X\n Xo\n`), or saved as UTF-16. It counts as no
   picture, so a run on any other picture replaces it. With no typo and in UTF-8, it's protected.
4. **A filter.** `tr '#' X < card/picture.txt | picture-maze - card --margin 1 --save-picture`
   replaces the file that it came from. With `head -1` as the filter, the other rows are lost.

One more, where NOTES.md says "never": run by root, it replaces a read-only picture.txt. Should
read-only hold for root too? No other user was tried.

### What was tried, and held

- 20,000 generated pictures, some with margins and cards, checked from the saved files by a separate
  solver and layout: one solution, every dark cell, shading, preview, counts, turn rates and
  picture.txt. About a fifth were given back, and made the same walls.
- 12,000 lattices, combs and strips, and 180,000 runs of a search for small pictures whose printed turn
  rates differ. With 50 background cells or more, none was over 5 in 100 apart.
- Sixteen pictures of 1,000 by 1,000 (2 to 34 s, three at a time), strips up to 200,000 long, and the
  largest card (under 1 s). Four cards looked right in Chromium.
- CR LF, a byte order mark, tabs, empty input, odd option values, and the preview piped back in.
- Folders through links and `..`, a hard link to picture.txt, a write cut short, six runs at once, and
  600 runs stopped at different moments. No file was torn, and no reveal was beside another maze.

### What's called proved

- Two slips in a copy of src/main.stet passed `stet prove`: laying out every card with a margin of 100,
  and padding the picture between reading it and laying it out. So README.md now says that handing her
  picture and options to the proved steps is only tested.
- README.md said that only "an earlier run's" picture.txt is replaced. The claim covers any file that
  looks like one (gaps 1 and 2), so it now says that.

## 2027-01-07, a second look, where the first didn't

Two small bugs in saving, both unlikely. None in the mazes or the cards. The code hasn't changed since
the review above, so its bug and questions still stand.

### Bug 1: a disk that's found full only when a file is synced costs the earlier card its reveal

A network drive may accept a write, and say that it's full only at the sync. No such drive was at hand,
so the error was injected into the built program. The third sync is that of the new maze.svg.

    picture-maze examples/heart.txt card
    strace -o /dev/null -e inject=fsync:error=ENOSPC:when=3 picture-maze examples/initials.txt card

- **Right answer:** exit 2, with both of the heart's drawings still there. README.md says that a full
  disk "changes nothing in the folder", and so does rule 7 in NOTES.md. NOTES.md allows a lost reveal
  when a run is stopped or its disk breaks, but not when it finds no room.
- **What it did:** exit 2, `"card/maze.svg": the disk is full`. The heart's maze.svg is there, but its
  reveal.svg is gone.
- With `when=5`, the new reveal's sync, the heart's maze is replaced too, and there's no reveal.
- The same error on any of the writes changes nothing, as it should.

### Bug 2: a folder name that's refused can leave a new folder behind

    picture-maze examples/heart.txt "new/$(printf 'x%.0s' {1..300})"

- **Right answer:** exit 2, and no `new`. By rule 10, no refusal makes a folder, and the one exception
  is a full disk.
- **What it did:** exit 2, "the path or the operation is invalid", and left an empty `new`. Nothing is
  lost.

### For the owner to decide

1. **The largest drawings don't open in every viewer.** README.md says that there's no limit on size.
   A picture of 1,000 by 1,000, all `#`, exits 0, but librsvg, which many Linux viewers use, refuses
   both 12 MB files with an XML parse error at 10 MB. Chromium opened the reveal. A disc of 800 by 800
   (8 MB) and two cards of the largest size (under 3 MB) were within the limit. Should such drawings
   open there too, or README.md say so?
2. **Doors side by side on a simple card.** NOTES.md allows that for "many thin branches", but three
   plus signs are enough. `.#...#...#.\n###.###.###\n.#...#...#.\n` with `--card 105x148` had its doors
   in neighboring cells for all of 40 seeds, so another seed doesn't help. With `--margin 2` they're
   21 cells apart. It happened on 157 of 24,000 cards of lettering, mostly `A+B`, and never for a
   single character. Is that acceptable?

### What was tried, and held

- 360,000 runs on tiles, pinholes, frames, diagonals, dots and broken lines, steered toward a miss.
  Turns were counted exactly from maze.svg, and a maze with only stubs counted as a miss. With 50
  background cells or more, none was over 5 in 100 apart.
- 24,000 cards of letters, words and symbols in two real fonts, at eight card sizes: no panic, and no
  miss in the turns. Three cards looked right in librsvg, and their mazes didn't show the picture.
- Eighteen large pictures meant to slow the bridges or the route, such as rings, dithering, a Hilbert
  curve and 300,000 rows: 22 s and 365 MB at most.
- Standard input as a terminal, a socket, a slow non-blocking pipe, a named pipe and a file open for
  writing, with and without `--save-picture`: the same preview each time. Closed input, and closed or
  full output, exit 2.
- Options before and between the names, `--`, `--card=…`, the least and greatest seeds, names that
  aren't UTF-8 or hold a newline, `.` as the folder, a dangling link, and a folder that's locked.
- An error at each write, sync, rename and removal, and four signals at four points of a save. No
  reveal was beside another maze, and the next run cleared away a killed run's hidden files.
