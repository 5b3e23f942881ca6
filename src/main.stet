// picture-maze PICTURE FOLDER [--seed N]
import cli
import io
import system
import ./design
import ./picture { PictureError }
import ./preview
import ./svg

// Makes a maze whose solution draws a picture, and prints a preview of the solution.
data Options {
  picture: cli.FileOrDash,  // a text file with # for dark and . for light, or - for standard input
  folder: cli.File,         // where to save maze.svg and reveal.svg
  seed: Int = 1,            // each number gives its own maze
}

Options is cli.Cli { picture as "PICTURE", folder as "FOLDER", seed as "--seed N" }

type PictureInTheWay {}

// Nothing is replaced or removed without first being looked at, and found not to be a picture.
claim before io.save(file, _, _) { holds_picture(file, _) returned false }
claim before io.remove(file, _) { holds_picture(file, _) returned false }
claim never uses files except [files.read, io.make_folders, io.lock, io.save, io.remove]

// A picture that was piped in has no name to compare, so this goes by what the file holds. No
// drawing can be read as a picture.
fn holds_picture(file: Path, source: Path?) -> Bool {
  if source is some(named) and io.is_same_file(named, file) { return true }
  if io.stat(file)?.kind != :file { return false }  // Reading a named pipe would wait forever.
  contents = io.read(file)
  _ = picture.parse(contents) catch _ { return false }
  true
}

// The old reveal goes first and the new one comes last, so however a run ends, a reveal that's in
// the folder belongs to the maze beside it.
fn save_pair(source: Path?, folder: Path, puzzle: Str, solved: Str) {
  puzzle_file: Path = "{folder}/maze.svg"
  solved_file: Path = "{folder}/reveal.svg"
  io.make_folders(folder)
  _lock = io.lock("{folder}/")
  if holds_picture(puzzle_file, source) or holds_picture(solved_file, source) {
    fail PictureInTheWay {}
  }

  io.remove(solved_file)
  io.save(puzzle_file, puzzle)
  io.save(solved_file, solved)
}

fn run(options: Options) {
  source = options.picture.path()
  hidden = picture.parse(io.reader_or_stdin(source).read_all())
  maze = design.make(hidden, options.seed)
  shown = preview.of(hidden, maze)
  save_pair(source, options.folder.path(), svg.puzzle(maze), svg.solved(maze, shown))
  io.write_stdout(shown.text())
}

fn report(exit_code: u8, message: Str) -> u8 {
  io.report(exit_code, "picture-maze: {system.unquoted_line(message)}")
}

fn main() -> u8 {
  options = cli.read<Options>("picture-maze") catch e { return cli.report(e) }
  run(options) catch e {
    return match e {
      PictureError(mistake) => report(1, mistake.message())
      PictureInTheWay(_) => report(2, "saving there would overwrite the picture")
      io.Error(failure) => report(2, "{failure}")
    }
  }

  0
}
