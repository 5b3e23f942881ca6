// picture-maze PICTURE
import cli
import io
import system
import ./design
import ./picture { PictureError }
import ./preview

// Makes a maze whose solution draws a picture.
data Options {
  picture: cli.FileOrDash,  // a text file with # for dark and . for light, or - for standard input
  seed: Int = 1,            // each number gives its own maze
}

Options is cli.Cli { picture as "PICTURE", seed as "--seed N" }

fn run(options: Options) {
  hidden = picture.parse(io.reader_or_stdin(options.picture.path()).read_all())
  maze = design.make(hidden, options.seed)
  io.write_stdout(preview.of(hidden, maze).text())
}

fn report(exit_code: u8, message: Str) -> u8 {
  io.report(exit_code, "picture-maze: {system.unquoted_line(message)}")
}

fn main() -> u8 {
  options = cli.read<Options>("picture-maze") catch e { return cli.report(e) }
  run(options) catch e {
    return match e {
      PictureError(mistake) => report(1, mistake.message())
      io.Error(failure) => report(2, "{failure}")
    }
  }

  0
}
