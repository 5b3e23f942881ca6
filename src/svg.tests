import ./design
import ./picture
import ./preview
import ./route { Route }
import ./samples { Noise }

// Reads back a named path, as the x, y, direction and length with which each of its parts begins.
fn strokes(drawing: Str, id: Str) -> List<(Int, Int, Bool, Int)> {
  element = drawing.cut_text("id=\"{id}\"").1 else panic("there's no such path")
  commands = (element.cut_text(" d=\"").1 else panic("it has no data")).cut('"').0
  commands.split('M').filter(part => not part.is_empty()).map(part => {
    numbers = part.split_in(ascii_set(" hv")).filter_map(word => word.to_int())
    (numbers[0], numbers[1], part.has('h'), numbers[2])
  })
}

test "the drawing has a wall wherever there's no passage or door" (noise: Noise) {
  made = design.make(noise.picture(), noise.seed)
  var drawn = Set<(Int, Int, Bool)>()
  for (x, y, is_level, length) in strokes(draw_maze(made), "walls") {
    for i in 0..length {
      drawn.add(if is_level { (x + i, y, true) } else { (x, y + i, false) })
    }
  }

  var gaps = Set<(Int, Side)>()
  for cell in 0..made.grid.size() {
    (x, y) = (made.grid.x(cell), made.grid.y(cell))
    for side in Side.all {
      has_line = drawn.has((x + max(side.dx, 0), y + max(side.dy, 0), side.dx == 0))
      if made.grid.beside(cell, side) is some(neighbor) {
        expect has_line != made.is_open(cell, neighbor)
      } else if not has_line {
        gaps.add((cell, side))
      }
    }
  }

  route = made.route
  expect gaps == Set.of([(route.cells[0], route.entrance), (route.last_cell(), route.exit)])
}

test "the reveal is the same maze with just the route shaded" (noise: Noise) {
  hidden = noise.picture()
  made = design.make(hidden, noise.seed)
  drawing = draw_reveal(made, preview.of(hidden, made))
  var shaded = List<Int>()
  for id in ["dark", "borrowed"] {
    for (x, y, _, length) in strokes(drawing, id) {
      for cell in made.grid.at(x, y)..made.grid.at(x + length, y) {
        expect hidden.is_dark_cell(cell) == (id == "dark")
        shaded.push(cell)
      }
    }

    expect not draw_maze(made).contains(id)
  }

  expect shaded.sorted() == made.route.cells.sorted()
  expect strokes(drawing, "walls") == strokes(draw_maze(made), "walls")
}

// test/look.py judges how any card looks. This pins one whole card, and which door is the entrance.
//   0 1 2 3
//   4 5 6 7
test "a small card is drawn in full" {
  hidden = picture.parse("#.")
  route = Route { cells: [4, 0, 1, 5, 6], entrance: :west, exit: :south }
  var made = Maze.new(hidden, route) else panic("the route is sound")
  for (from, to) in [(6, 7), (7, 3), (3, 2)] { made.dig(from, to) }

  top = """
    <svg xmlns="http://www.w3.org/2000/svg" viewBox="-3 -3 10 8"
      width="160" height="128">
    """
  paper = `<rect x="-3" y="-3" width="10" height="8" fill="#fff"/>`
  shading = """
    <path id="dark" fill="#e8506e" d="M0 0h2v1h-2zM0 1h2v1h-2z"/>
    <path id="borrowed" fill="#f9ccd5" d="M2 1h1v1h-1z"/>
    """
  lines = """
    <g fill="none" stroke="#2b2233" stroke-linecap="round" stroke-linejoin="round">
    <path id="walls" stroke-width="0.18" d="M0 0h4M2 1h1M0 2h2M3 2h1M0 0v1M1 1v1M2 0v1M4 0v2"/>
    <path stroke-width="0.14" transform="translate(0.5 1.5) rotate(180)" d="{arrow_in}"/>
    <path stroke-width="0.14" transform="translate(2.5 1.5) rotate(90)" d="{arrow_out}"/>
    </g>
    </svg>
    """
  expect draw_maze(made) == "{top}\n<title>Maze</title>\n{paper}\n{lines}\n"
  expect draw_reveal(made, preview.of(hidden, made))
    == "{top}\n<title>Maze, solved</title>\n{paper}\n{shading}\n{lines}\n"
}

test "on a card, the same shapes are scaled to the cell and moved to the middle" {
  layout = Layout.new(Card { width: 31, height: 27 }, Grid { width: 1, height: 1 }, 0, 2.5)
  hidden = picture.parse("#").centered_in(layout.pixels, layout.scale)
  made = design.make(hidden, 1)
  shown = preview.of(hidden, made)
  (plain, on_card, title) = each(
    (draw_maze(made), draw_maze(made, layout), "Maze"),
    (draw_reveal(made, shown), draw_reveal(made, shown, layout), "Maze, solved"),
  )

  shapes = plain.lines()[4..].join("\n").trim_suffix("\n</svg>")
  expect on_card == """
    <svg xmlns="http://www.w3.org/2000/svg" viewBox="0 0 31 27"
      width="31mm" height="27mm">
    <title>{title}</title>
    <rect x="0" y="0" width="31" height="27" fill="#fff"/>
    <g transform="translate(12.7 10.7) scale(2.8)">
    {shapes}
    </g>
    </svg>

    """
}
