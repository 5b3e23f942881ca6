// Saves a run's files in her folder, in an order that loses nothing however the run ends.
import cli
import file_changes { PendingFile }
import io
import ./drafts { Draft, settle, sync_names, with_draft }
import ./input { Input }
import ./obstacles { InTheWay, holds_picture, read_or_refuse }
import ./picture_file { keep_picture_unless, picture_name, should_save_picture }

const maze_name = "maze.svg"
const reveal_name = "reveal.svg"

// In bytes. The system takes a path of 4,095, but an `io.Folder` can't be opened at one that long.
const longest_name = 255
const longest_path = 4093

// Checks first and then writes every file out, so a refusal or a full disk costs nothing.
pub fn save_all(
  named: cli.File,
  maze_svg: Str,
  reveal_svg: Str,
  picture_text: Text?,
  input: Input,
) {
  // No file is replaced but picture.txt, and a drawing that's been found not to be a picture.
  claim before file_changes.with_uncommitted_file_in(_, name, options, _) {
    options.overwrite == :nothing
      or name == picture_name
      or ((name == maze_name or name == reveal_name) and holds_picture(_, name) returned false)
  }

  // Nor is one removed but such a reveal, and a copy that `save_copy` gives up on, whose name is
  // never picture.txt.
  claim before io.Folder.remove(_, name, _) {
    (name == reveal_name and holds_picture(_, name) returned false)
      or last picture_file.unused_name returned name
  }

  claim never uses io.Folder.remove except [remove_reveal, picture_file.save_copy]
  claim never uses PendingFile.commit_unsynced except [Draft.put_in_place, picture_file.save_copy]

  // Whatever picture.txt held at the last look has been kept, or is the very thing that replaces
  // it.
  claim before Draft.put_in_place(draft, _) {
    draft.name != picture_name
      or last read_or_refuse(_, picture_name) returned none
      or (last read_or_refuse(_, picture_name) returned some(held)
        and (picture_file.save_copy(_, held) returned _
          or drafts.write_out(name: picture_name, contents: held) returned _))
  }

  // Nothing changes until the disk has taken both new drawings, and any new picture.
  claim before io.Folder.remove(_, _, _) { is_all_written() }
  claim before PendingFile.commit_unsynced(_) { is_all_written() }

  // Files change only through an `io.Folder`, which follows no link to some other file.
  claim never uses files except [
    files.read,
    io.Folder.open_or_create,
    io.Folder.lock,
    io.Folder.remove,
    sync_names,
    file_changes.with_uncommitted_file_in,
    drafts.write_out,
    PendingFile.commit_unsynced,
  ]

  folder = open_or_create(named)
  _lock = folder.lock()
  if holds_picture(folder, maze_name) { fail InTheWay(folder, maze_name, :picture) }
  if holds_picture(folder, reveal_name) { fail InTheWay(folder, reveal_name, :picture) }

  new_picture = if picture_text is some(text) and should_save_picture(folder, text, input) {
    text
  } else {
    none
  }

  with_drafts(folder, maze_svg, reveal_svg, new_picture, written => swap_in(folder, written))
}

spec fn is_all_written() -> Bool {
  drafts.write_out(name: maze_name) returned _
    and drafts.write_out(name: reveal_name) returned _
    and (not should_save_picture returned true or drafts.write_out(name: picture_name) returned _)
}

// The system finds a name too long only once the folders above it are made. Those are outside this
// program's limits, so it couldn't remove them again.
fn open_or_create(named: cli.File) -> io.Folder {
  path = named.setting().exact_bytes()
  is_too_long = (path.strip_suffix("/") else path).size > longest_path
    or path.split('/').any(name => name.size > longest_name)
  if is_too_long and not io.exists(named.path()) { fail io.error(named.path(), :invalid) }
  io.Folder.open_or_create(named.path())
}

data Drafts { new_maze: Draft, new_reveal: Draft, new_picture: Draft? }

// A draft lasts only as long as its closure, so the three have to be nested.
inline fn with_drafts<E>(
  folder: io.Folder,
  maze_svg: Str,
  reveal_svg: Str,
  picture_text: Text?,
  next: fn(Drafts) fails E | io.Error,
) {
  with_draft(folder, reveal_name, reveal_svg, new_reveal => {
    with_draft(folder, maze_name, maze_svg, new_maze => match picture_text {
      none => next(Drafts { new_maze, new_reveal, new_picture: none })
      some(text) => with_draft(folder, picture_name, text, new_picture => {
        next(Drafts { new_maze, new_reveal, new_picture })
      })
    })
  })
}

// The old reveal goes first and the new one comes last, so however a run ends, a reveal that's in
// the folder belongs to the maze beside it. picture.txt is kept before either, since its copy needs
// room. This is inline so that the prover knows each draft's name, and needn't search for it.
inline fn swap_in(folder: io.Folder, written: Drafts) {
  held = if written.new_picture is some(draft) {
    keep_picture_unless(folder, draft.contents)
  } else {
    none
  }

  remove_reveal(folder)
  written.new_maze.put_in_place(folder)
  if written.new_picture is some(draft) {
    // Her editor takes no lock, and may have saved meanwhile.
    _ = keep_picture_unless(folder, held else draft.contents)
    draft.put_in_place(folder)
  }

  written.new_reveal.put_in_place(folder)
}

fn remove_reveal(folder: io.Folder) {
  claim before io.Folder.remove(_, name, _) { name == reveal_name }

  folder.remove(reveal_name, durable: false)
  settle(folder)
}
