# Reviews

## 2027-01-07, after `--save-picture`

One small bug, which takes an unusual shell command. None in the mazes, the cards or the drawings.

### Bug: a redirected picture.txt is overwritten if the shell has read some of it first

    mkdir card
    printf '#.#\n.#.\n' > card/picture.txt
    { read -r first; picture-maze - card --save-picture; } < card/picture.txt

- **Right answer:** exit 2, "saving there would overwrite the picture", and nothing changed. It's the
  file that she gave, and README.md says that's never overwritten, "whether it's named, redirected or
  piped in" (also rule 6 in NOTES.md). Its one exception is a pipe through a filter, and here there's
  no pipe.
- **What it did:** exit 0 with no warning. picture.txt is now just `.#.`, so her first row is lost.
- The same happens if the line that's skipped is a title, as in `For Mum\nX X\n X\n` with `--margin 1`.

### For the owner to decide

README.md or NOTES.md names each of these gaps. In each, a run with `--save-picture` replaced her work
in card/picture.txt, with exit 0 and no warning. Should it be refused, or the old file be kept aside?

1. **Touch-ups made in place.** Run `examples/heart.txt card --card 210x297 --save-picture`, change a
   few pixels of card/picture.txt, and repeat the command. The touch-ups are gone. This is the likeliest
   loss, since touching up is what the option is for. They're also lost if the run is given that file
   by `<` and she saves it during the run, as `sed -i` does. Given by name, that run is refused.
2. **Her own picture, typed in full lines of `#` and `.`,** as both examples are. Copy
   examples/heart.txt to card/picture.txt, and run `examples/initials.txt card --save-picture`.
3. **Her own picture with one wrong character** (`X X\n Xo\n`), or saved as UTF-16. It counts as no
   picture, so a run on any other picture replaces it. With no typo and in UTF-8, it's protected.
4. **A filter.** `tr '#' X < card/picture.txt | picture-maze - card --margin 1 --save-picture`
   replaces the file that it came from. With `head -1` as the filter, the other rows are lost.

One more, where NOTES.md says "never": run by root, it replaces a read-only picture.txt. Should
read-only hold for root too? No other user was tried.

### What was tried, and held

- 20,000 generated pictures, some with margins and cards, checked from the saved files by a separate
  solver and layout: one solution, every dark cell, shading, preview, counts, turn rates and
  picture.txt. About a fifth were given back, and made the same walls.
- 12,000 lattices, combs and strips, and 180,000 runs of a search for small pictures whose printed turn
  rates differ. With 50 background cells or more, none was over 5 in 100 apart.
- Sixteen pictures of 1,000 by 1,000 (2 to 34 s, three at a time), strips up to 200,000 long, and the
  largest card (under 1 s). Four cards looked right in Chromium.
- CR LF, a byte order mark, tabs, empty input, odd option values, and the preview piped back in.
- Folders through links and `..`, a hard link to picture.txt, a write cut short, six runs at once, and
  600 runs stopped at different moments. No file was torn, and no reveal was beside another maze.

### What's called proved

- Two slips in a copy of src/main.stet passed `stet prove`: laying out every card with a margin of 100,
  and padding the picture between reading it and laying it out. So README.md now says that handing her
  picture and options to the proved steps is only tested.
- README.md said that only "an earlier run's" picture.txt is replaced. The claim covers any file that
  looks like one (gaps 1 and 2), so it now says that.
