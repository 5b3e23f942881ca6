// These use small limits. test/open_large.py tries the real one, in librsvg itself.
import ./design
import ./samples { Noise }
import ./svg

fn drawing_of(noise: Noise) -> Text { svg.draw_maze(design.make(noise.picture(), noise.seed)) }

// The walls are the maze's first path.
fn walls_of(drawing: Str) -> Text {
  (drawing.cut_text(" d=\"").1 else panic("there's no path")).cut('"').0
}

test "a long path is cut between its shapes, and loses none" (noise: Noise) {
  (data, limit) = (walls_of(drawing_of(noise)), each(9, 10, 50, 1000))
  cut = pieces("walls", data, limit)
  expect cut.map(((_, piece)) => piece).join("") == data
  expect cut.all(((_, piece)) => piece.starts_with("M") and piece.size <= limit)
}

test "a path that fits is one piece, even if it's empty, and each piece has an id of its own" {
  expect pieces("dark", "", 12) == [("dark", "")]
  expect pieces("walls", "M0 0h4M2 1h1", 12) == [("walls", "M0 0h4M2 1h1")]
  expect pieces("walls", "M0 0h4M2 1h1M0 2h2", 11).map(((id, _)) => id)
    == ["walls", "walls-2", "walls-3"]
}

test "pauses leave no long stretch, and change nothing else" (noise: Noise) {
  (drawing, limit) = (drawing_of(noise), each(100, 300, 1000))
  stretches = with_pauses(drawing, limit).split_text("{" ".repeat(pause_size)}\n").list()
  expect stretches.join("") == drawing
  expect stretches.all(stretch => stretch.size <= limit + 1 or stretch.lines().size == 1)
}
