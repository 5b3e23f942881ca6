// Gets a large drawing past a limit of librsvg, the renderer of many Linux viewers.
//
// Its parser, libxml2, gives up once it's holding 10 MB of a file. It's sure to let go of what it
// has read only in text that's longer than one of its reads, which are of 4,000 bytes. So a large
// drawing has its paths cut into pieces, with a line of spaces between them.

const longest_stretch = 9_900_000
const pause_size = 10_000

// Cuts a path's data between its shapes, and gives each piece an id: walls, walls-2 and so on.
pub fn pieces(name: Str, data: Str, limit: Size = longest_stretch) -> List<(Text, Str)> {
  var found = List<(Text, Str)>(), rest = data
  loop {
    id = if found.is_empty() { name } else { "{name}-{found.size + 1}" }
    end = if rest.size <= limit { rest.size } else { start_of_last_shape(rest[..limit + 1]) }
    found.push((id, rest[..end]))
    rest = rest[end..]
    if rest.is_empty() { return found }
  }
}

fn start_of_last_shape(data: Str) -> Int {
  (data[1..].find_last('M') else panic("a shape is longer than a piece")) + 1
}

// Puts a pause before each line that would take the text since the last one over the limit.
pub fn with_pauses(xml: Str, limit: Int = longest_stretch) -> Text {
  var paused = "", stretch = 0
  for line in xml.lines() {
    if stretch + line.size > limit {
      paused.add("{" ".repeat(pause_size)}\n")
      stretch = 0
    }

    paused.add("{line}\n")
    stretch += line.size + 1
  }

  paused
}
