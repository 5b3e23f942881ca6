// The picture as she gave it, and where it came from, so that saving doesn't overwrite it.
import io

pub type Input {
  pub readonly contents: List<u8>,
  path: Path?,           // the file that she named
  redirected: io.Stat?,  // the file that's standard input, as after `< heart.txt`
}

// Reads the named file, or else standard input. A reader doesn't say which file standard input is,
// so if `may_be` will have to know that, it's opened as a file where it can be.
pub fn Input.read_from(path: Path?, needs_source: Bool) -> Input {
  if needs_source and path is none and io.open_stdin() is some(file) {
    return Input { contents: file.read_all(), path, redirected: file.stat() }
  }

  Input { contents: io.reader_or_stdin(path).read_all(), path, redirected: none }
}

// Whether a file may be the one that the input came from. A pipe doesn't say, so then this goes by
// what the file holds.
pub fn Input.may_be(self, file: io.Stat, contents: [u8]) -> Bool {
  source = if @path is some(path) { io.stat(path) } else { @redirected }
  if source is some(known) and known.kind == :file { return known.is_same_file(file) }
  contents == @contents
}
