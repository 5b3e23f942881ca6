// Draws the maze and its reveal. The walls, the shading and the arrows are measured in cells. So is
// a plain page, but a card's page is in millimeters, and scales them to fit.
import markup
import ./card { Card, Layout }
import ./grid { Grid, Side }
import ./librsvg
import ./maze { Maze }
import ./preview { Mark, Preview }

const arrow_room = 3  // cells on each side of the maze, if there's no card
const pixels_per_cell = 16
const arrow_in = "M2 0H0.8m0.4 -0.35l-0.4 0.35l0.4 0.35"
const arrow_out = "M0.8 0H2m-0.4 -0.35l0.4 0.35l-0.4 0.35"

// A layout keeps only a maze of its own size in the middle of the card, and off the edges.
pub spec fn is_laid_out_for(layout: Layout?, maze: Maze) -> Bool {
  pixels = layout?.pixels else return true
  maze.grid.width == 2 * pixels.width and maze.grid.height == 2 * pixels.height
}

// Walls are drawn in reading order, so not even the file's text follows the route.
pub fn draw_maze(maze: Maze, layout: Layout? = none) -> Text {
  proved require is_laid_out_for(layout, maze)

  page(maze, layout, "Maze", "")
}

// Borrowed light cells are paler, so that the picture stands out from its bridges.
pub fn draw_reveal(maze: Maze, preview: Preview, layout: Layout? = none) -> Text {
  proved require is_laid_out_for(layout, maze)

  shading = Html.join([
    paths("dark", :fill("#e8506e"), shade(preview, :dark)),
    paths("borrowed", :fill("#f9ccd5"), shade(preview, :borrowed)),
  ])

  page(maze, layout, "Maze, solved", shading)
}

fn page(maze: Maze, layout: Layout?, title: Str, shading: Html) -> Text {
  wall_paths = paths("walls", :stroke(width: "0.18"), walls(maze))
  ink: Html = """
    {shading}<g fill="none" stroke="#2b2233" stroke-linecap="round" stroke-linejoin="round">
    {wall_paths}{arrow(maze.grid, maze.route.cells[0], maze.route.entrance, arrow_in)}
    {arrow(maze.grid, maze.route.last_cell(), maze.route.exit, arrow_out)}
    </g>
    """
  drawing = match layout {
    some(on_card) => card_page(on_card, title, ink)
    none => plain_page(maze.grid, title, ink)
  }

  librsvg.with_pauses(drawing.xml())
}

fn plain_page(grid: Grid, title: Str, ink: Html) -> Html {
  width = grid.width + 2 * arrow_room
  height = grid.height + 2 * arrow_room
  start = -arrow_room
  """
    <svg xmlns="http://www.w3.org/2000/svg" viewBox="{start} {start} {width} {height}"
      width="{width * pixels_per_cell}" height="{height * pixels_per_cell}">
    <title>{title}</title>
    <rect x="{start}" y="{start}" width="{width}" height="{height}" fill="#fff"/>
    {ink}
    </svg>

    """
}

// The page is measured in millimeters, since its size in cells would have to be rounded.
fn card_page(layout: Layout, title: Str, ink: Html) -> Html {
  Card { width, height } = layout.card
  (left, top) = layout.corner()
  """
    <svg xmlns="http://www.w3.org/2000/svg" viewBox="0 0 {width} {height}"
      width="{width}mm" height="{height}mm">
    <title>{title}</title>
    <rect x="0" y="0" width="{width}" height="{height}" fill="#fff"/>
    <g transform="translate({left} {top}) scale({layout.cell})">
    {ink}
    </g>
    </svg>

    """
}

type Paint = stroke(width: Str) | fill(color: Str)

// There's one path, on a line of its own, unless the data is too long for librsvg.
fn paths(name: Str, paint: Paint, data: Str) -> Html {
  Html.join(librsvg.pieces(name, data).map(((id, piece)) => match paint {
    :stroke(width) => "<path id=\"{id}\" stroke-width=\"{width}\" d=\"{piece}\"/>\n"
    :fill(color) => "<path id=\"{id}\" fill=\"{color}\" d=\"{piece}\"/>\n"
  }))
}

// Places a shape that's drawn for an east door, with the middle of the door's cell as its origin.
fn arrow(grid: Grid, cell: Int, side: Side, shape: Str) -> Html {
  angle = match side {
    :east => 0
    :south => 90
    :west => 180
    :north => 270
  }

  place = "translate({grid.x(cell)}.5 {grid.y(cell)}.5) rotate({angle})"
  """
    <path stroke-width="0.14" transform="{place}" d="{shape}"/>
    """
}

fn walls(maze: Maze) -> Text {
  grid = maze.grid
  var path = ""
  for y in 0..=grid.height {
    (row, side) = if y < grid.height { (y, Side.north) } else { (y - 1, Side.south) }
    for (x, length) in runs(grid.width, x => maze.has_wall(grid.at(x, row), side)) {
      path.add("M{x} {y}h{length}")
    }
  }

  for x in 0..=grid.width {
    (column, side) = if x < grid.width { (x, Side.west) } else { (x - 1, Side.east) }
    for (y, length) in runs(grid.height, y => maze.has_wall(grid.at(column, y), side)) {
      path.add("M{x} {y}v{length}")
    }
  }

  path
}

fn shade(preview: Preview, mark: Mark) -> Text {
  grid = preview.grid
  var path = ""
  for y in 0..grid.height {
    for (x, length) in runs(grid.width, x => preview.marks[grid.at(x, y)] == mark) {
      path.add("M{x} {y}h{length}v1h-{length}z")
    }
  }

  path
}

// Returns the start and length of each unbroken run of numbers below `count` that pass the test.
fn runs(count: Int, is_in: fn(Int) -> Bool) -> List<(Int, Int)> {
  var found = List<(Int, Int)>(), start = 0
  for end in 0..=count {
    if end < count and is_in(end) { continue }
    if end > start { found.push((start, end - start)) }
    start = end + 1
  }

  found
}
