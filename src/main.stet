// picture-maze PICTURE FOLDER [--seed N] [--card WxH [--min-cell MM]] [--margin N] [--save-picture]
import cli
import file_changes { PendingFile }
import io
import ./card { Card, CardTooSmall, Layout, MinCell }
import ./design
import ./drafts { Draft, settle, sync_names, with_draft }
import ./input { Input }
import ./messages { report }
import ./obstacles { InTheWay, holds_picture, read_or_refuse }
import ./picture { Margin, Picture, PictureError }
import ./picture_file { keep_picture_unless, picture_name, should_save_picture }
import ./preview
import ./svg

// Makes a maze whose solution draws a picture, and prints a preview of the solution.
data Options {
  picture: cli.FileOrDash,  // a text file with # for dark and . for light, or - for standard input
  folder: cli.File,         // where to save maze.svg and reveal.svg
  seed: Int = 1,            // each number gives its own maze
  card: Card?,              // the card's width and height in millimetres, as in 105x148
  min_cell: MinCell?,       // the card's narrowest cell, from 1 to 20 millimetres (2 by default)
  margin: Margin?,          // the fewest light pixels on each side, up to 100 (2 on a card)
  save_picture: Bool,       // also save the picture that the maze was made from, as picture.txt
} where min_cell is none or card is not none, "--min-cell needs --card"

Options is cli.Cli {
  picture as "PICTURE",
  folder as "FOLDER",
  seed as "--seed N",
  card as "--card WxH",
  min_cell as "--min-cell MM",
  margin as "--margin N",
  save_picture as "--save-picture"
}

const maze_name = "maze.svg"
const reveal_name = "reveal.svg"

// In bytes. The system takes a path of 4,095, but an `io.Folder` can't be opened at one that long.
const longest_name = 255
const longest_path = 4093

// No file is replaced but picture.txt, and a drawing that's been found not to be a picture.
claim before file_changes.with_uncommitted_file_in(_, name, options, _) {
  options.overwrite == :nothing
    or name == picture_name
    or ((name == maze_name or name == reveal_name) and holds_picture(_, name) returned false)
}

// Nor is one removed but such a reveal, and a copy that `save_copy` has just made and then gives up
// on.
claim before io.Folder.remove(_, name, _) {
  (name == reveal_name and holds_picture(_, name) returned false)
    or last picture_file.unused_name returned name
}

claim never uses io.Folder.remove except [remove_reveal, picture_file.save_copy]
claim never uses PendingFile.commit_unsynced except [Draft.put_in_place, picture_file.save_copy]

// Whatever picture.txt held at the last look has been kept, or is the very thing that replaces it.
claim before Draft.put_in_place(draft, _) {
  draft.name != picture_name
    or last read_or_refuse(_, picture_name) returned none
    or (last read_or_refuse(_, picture_name) returned some(held)
      and (picture_file.save_copy(_, held) returned _
        or drafts.write_out(name: picture_name, contents: held) returned _))
}

// Nothing changes until the disk has taken both new drawings, and any new picture.
spec fn is_all_written() -> Bool {
  drafts.write_out(name: maze_name) returned _
    and drafts.write_out(name: reveal_name) returned _
    and (not should_save_picture returned true or drafts.write_out(name: picture_name) returned _)
}

claim before io.Folder.remove(_, _, _) { is_all_written() }
claim before PendingFile.commit_unsynced(_) { is_all_written() }

// Files change only through an `io.Folder`, which follows no link to some other file.
claim never uses files except [
  files.read,
  io.Folder.open_or_create,
  io.Folder.lock,
  io.Folder.remove,
  sync_names,
  file_changes.with_uncommitted_file_in,
  drafts.write_out,
  PendingFile.commit_unsynced,
]

// The system finds a name too long only once the folders above it are made. Those are outside this
// program's limits, so it couldn't remove them again.
fn open_or_create(named: cli.File) -> io.Folder {
  path = named.setting().exact_bytes()
  is_too_long = (path.strip_suffix("/") else path).size > longest_path
    or path.split('/').any(name => name.size > longest_name)
  if is_too_long and not io.exists(named.path()) { fail io.error(named.path(), :invalid) }
  io.Folder.open_or_create(named.path())
}

// Checks first and then writes every file out, so a refusal or a full disk costs nothing.
fn save_all(named: cli.File, maze_svg: Str, reveal_svg: Str, picture_text: Text?, input: Input) {
  folder = open_or_create(named)
  _lock = folder.lock()
  if holds_picture(folder, maze_name) { fail InTheWay(folder, maze_name, :picture) }
  if holds_picture(folder, reveal_name) { fail InTheWay(folder, reveal_name, :picture) }

  new_picture = if picture_text is some(text) and should_save_picture(folder, text, input) {
    text
  } else {
    none
  }

  with_drafts(folder, maze_svg, reveal_svg, new_picture, written => swap_in(folder, written))
}

data Drafts { new_maze: Draft, new_reveal: Draft, new_picture: Draft? }

// A draft lasts only as long as its closure, so the three have to be nested.
inline fn with_drafts<E>(
  folder: io.Folder,
  maze_svg: Str,
  reveal_svg: Str,
  picture_text: Text?,
  next: fn(Drafts) fails E | io.Error,
) {
  with_draft(folder, reveal_name, reveal_svg, new_reveal => {
    with_draft(folder, maze_name, maze_svg, new_maze => match picture_text {
      none => next(Drafts { new_maze, new_reveal, new_picture: none })
      some(text) => with_draft(folder, picture_name, text, new_picture => {
        next(Drafts { new_maze, new_reveal, new_picture })
      })
    })
  })
}

// The old reveal goes first and the new one comes last, so however a run ends, a reveal that's in
// the folder belongs to the maze beside it. picture.txt is kept before either, since its copy needs
// room.
fn swap_in(folder: io.Folder, written: Drafts) {
  held = if written.new_picture is some(draft) {
    keep_picture_unless(folder, draft.contents)
  } else {
    none
  }

  remove_reveal(folder)
  written.new_maze.put_in_place(folder)
  if written.new_picture is some(draft) {
    // Her editor takes no lock, and may have saved meanwhile.
    _ = keep_picture_unless(folder, held else draft.contents)
    draft.put_in_place(folder)
  }

  written.new_reveal.put_in_place(folder)
}

fn remove_reveal(folder: io.Folder) {
  claim before io.Folder.remove(_, name, _) { name == reveal_name }

  folder.remove(reveal_name, durable: false)
  settle(folder)
}

// Returns the picture to hide in the maze, and how the maze lies on the card, if there's one.
fn lay_out(typed: Picture, options: Options) -> (Picture, Layout?) {
  claim if succeeds { (result.1 is none) == (options.card is none) }
  claim if options.card is none and options.margin is none { succeeds and result.0 == typed }

  // A margin alone is exactly that wide.
  claim if options.card is none and options.margin is some(margin) {
    succeeds
      and result.0.shows(typed.trimmed(), 1)
      and result.0.pixels.width == typed.trimmed().pixels.width + 2 * margin
      and result.0.pixels.height == typed.trimmed().pixels.height + 2 * margin
  }

  // A card is the one that she asked for, and has her whole picture with at least her margin.
  claim if succeeds and result.1 is some(layout) {
    spare_width = layout.pixels.width - layout.scale * typed.trimmed().pixels.width
    spare_height = layout.pixels.height - layout.scale * typed.trimmed().pixels.height
    layout.card == options.card
      and layout.cell >= (options.min_cell?.width else 2)
      and result.0.pixels == layout.pixels
      and result.0.shows(typed.trimmed(), layout.scale)
      and min(spare_width, spare_height) / 2 >= (options.margin else 2)
  }

  size = options.card else {
    margin = options.margin else return (typed, none)
    return (typed.trimmed().with_margin(margin), none)
  }

  trimmed = typed.trimmed()
  min_cell = options.min_cell else card.default_min_cell
  layout = Layout.new(size, trimmed.pixels, options.margin else card.default_margin, min_cell.width)
  (trimmed.centered_in(layout.pixels, layout.scale), layout)
}

fn run(options: Options) {
  // Unless she asks for it, picture.txt isn't made, changed or removed.
  claim before file_changes.with_uncommitted_file_in(_, name, _, _) {
    options.save_picture or name != picture_name
  }

  claim before io.Folder.remove(_, name, _) { name != picture_name }

  // If she does, it's the picture that the maze was made from.
  claim design.make.calls.size <= 1
  claim before save_all(_, _, _, picture_text, _) {
    any design.make(made_from, _) returned _ {
      if options.save_picture { picture_text == made_from.text() }
    }
  }

  input = Input.read_from(options.picture.path(), needs_source: options.save_picture)
  typed = picture.parse(input.contents)
  (hidden, layout) = lay_out(typed, options)
  maze = design.make(hidden, options.seed)
  shown = preview.of(hidden, maze)
  picture_text = if options.save_picture { hidden.text() } else { none }
  save_all(
    options.folder,
    svg.draw_maze(maze, layout),
    svg.draw_reveal(maze, shown, layout),
    picture_text,
    input,
  )
  io.write_stdout(shown.text(layout))
}

fn main() -> u8 {
  options = cli.read<Options>("picture-maze") catch e { return cli.report(e) }
  run(options) catch e {
    return match e {
      PictureError(mistake) => report(1, mistake.message())
      CardTooSmall(needed) => report(1, needed.message())
      InTheWay(refusal) => report(2, refusal.message())
      io.Error(failure) => report(2, "{failure}")
    }
  }

  0
}
