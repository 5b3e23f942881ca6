import ./design
import ./preview
import ./samples { Noise }

// Reads back a named path, as the x, y, direction and length with which each of its parts begins.
fn strokes(drawing: Str, id: Str) -> List<(Int, Int, Bool, Int)> {
  element = drawing.cut_text("id=\"{id}\"").1 else panic("there's no such path")
  commands = (element.cut_text(" d=\"").1 else panic("it has no data")).cut('"').0
  commands.split('M').filter(part => not part.is_empty()).map(part => {
    numbers = part.split_in(ascii_set(" hv")).filter_map(word => word.to_int())
    (numbers[0], numbers[1], part.has('h'), numbers[2])
  })
}

test "the drawing has a wall wherever there's no passage or door" (noise: Noise) {
  made = design.make(noise.picture(), noise.seed)
  var drawn = Set<(Int, Int, Bool)>()
  for (x, y, is_level, length) in strokes(puzzle(made), "walls") {
    for i in 0..length {
      drawn.add(if is_level { (x + i, y, true) } else { (x, y + i, false) })
    }
  }

  var gaps = Set<(Int, Side)>()
  for cell in 0..made.grid.size() {
    (x, y) = (made.grid.x(cell), made.grid.y(cell))
    for side in Side.all {
      has_line = drawn.has((x + max(side.dx, 0), y + max(side.dy, 0), side.dx == 0))
      if made.grid.beside(cell, side) is some(neighbor) {
        expect has_line != made.is_open(cell, neighbor)
      } else if not has_line {
        gaps.add((cell, side))
      }
    }
  }

  route = made.route
  expect gaps == Set.of([(route.cells[0], route.entrance), (route.last_cell(), route.exit)])
}

test "the reveal is the same maze with just the route shaded" (noise: Noise) {
  hidden = noise.picture()
  made = design.make(hidden, noise.seed)
  drawing = solved(made, preview.of(hidden, made))
  var shaded = List<Int>()
  for id in ["dark", "borrowed"] {
    for (x, y, _, length) in strokes(drawing, id) {
      for cell in made.grid.at(x, y)..made.grid.at(x + length, y) {
        expect hidden.is_dark_cell(cell) == (id == "dark")
        shaded.push(cell)
      }
    }

    expect not puzzle(made).contains(id)
  }

  expect shaded.sorted() == made.route.cells.sorted()
  expect strokes(drawing, "walls") == strokes(puzzle(made), "walls")
}
