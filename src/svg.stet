// Draws the maze and its reveal. One unit of the drawing is one cell.
import markup
import ./card { Card, Layout }
import ./grid { Grid, Side }
import ./maze { Maze }
import ./preview { Mark, Preview }

const margin = 3  // room for the arrows, if there's no card
const pixels_per_cell = 16
const arrow_in = "M2 0H0.8m0.4 -0.35l-0.4 0.35l0.4 0.35"
const arrow_out = "M0.8 0H2m-0.4 -0.35l0.4 0.35l-0.4 0.35"

// libxml2, which librsvg uses, gives up once it's holding 10 MB of a file. It's sure to let go of
// what it has read only in text that's longer than one of its reads, which are of 4,000 bytes. So a
// large drawing has its paths cut into pieces, with a line of spaces between them.
const longest_stretch = 9_900_000
const pause_size = 10_000

// A layout keeps only a maze of its own size in the middle of the card, and off the edges.
pub spec fn is_laid_out_for(layout: Layout?, maze: Maze) -> Bool {
  pixels = layout?.pixels else return true
  maze.grid.width == 2 * pixels.width and maze.grid.height == 2 * pixels.height
}

// Walls are drawn in reading order, so not even the file's text follows the route.
pub fn draw_maze(maze: Maze, layout: Layout? = none) -> Text {
  proved require is_laid_out_for(layout, maze)

  page(maze, layout, "Maze", "")
}

// Borrowed light cells are paler, so that the picture stands out from its bridges.
pub fn draw_reveal(maze: Maze, preview: Preview, layout: Layout? = none) -> Text {
  proved require is_laid_out_for(layout, maze)

  shading: Html = """
    {shading_paths(preview, :dark, "#e8506e")}{shading_paths(preview, :borrowed, "#f9ccd5")}
    """
  page(maze, layout, "Maze, solved", shading)
}

fn page(maze: Maze, layout: Layout?, title: Str, shading: Html) -> Text {
  ink: Html = """
    {shading}<g fill="none" stroke="#2b2233" stroke-linecap="round" stroke-linejoin="round">
    {wall_paths(maze)}{arrow(maze.grid, maze.route.cells[0], maze.route.entrance, arrow_in)}
    {arrow(maze.grid, maze.route.last_cell(), maze.route.exit, arrow_out)}
    </g>
    """
  drawing = match layout {
    some(on_card) => card_page(on_card, title, ink)
    none => plain_page(maze.grid, title, ink)
  }

  with_pauses(drawing.xml(), longest_stretch)
}

// Puts a pause before each line that would take the text since the last one over the limit.
fn with_pauses(xml: Str, limit: Int) -> Text {
  var paused = "", stretch = 0
  for line in xml.lines() {
    if stretch + line.size > limit {
      paused.add("{" ".repeat(pause_size)}\n")
      stretch = 0
    }

    paused.add("{line}\n")
    stretch += line.size + 1
  }

  paused
}

// Cuts a path's data between its shapes, and gives each piece an id: walls, walls-2 and so on.
fn pieces(name: Str, data: Str, limit: Size) -> List<(Text, Str)> {
  var found = List<(Text, Str)>(), rest = data
  loop {
    id = if found.is_empty() { name } else { "{name}-{found.size + 1}" }
    end = if rest.size <= limit { rest.size } else { start_of_last_shape(rest[..limit + 1]) }
    found.push((id, rest[..end]))
    rest = rest[end..]
    if rest.is_empty() { return found }
  }
}

fn start_of_last_shape(data: Str) -> Int {
  (data[1..].find_last('M') else panic("a shape is longer than a piece")) + 1
}

fn wall_paths(maze: Maze) -> Html {
  data = walls(maze)
  Html.join(pieces("walls", data, longest_stretch).map(((id, piece)) => """
    <path id="{id}" stroke-width="0.18" d="{piece}"/>

    """))
}

fn shading_paths(preview: Preview, mark: Mark, color: Str) -> Html {
  data = shade(preview, mark)
  Html.join(pieces(mark.name, data, longest_stretch).map(((id, piece)) => """
    <path id="{id}" fill="{color}" d="{piece}"/>

    """))
}

fn plain_page(grid: Grid, title: Str, ink: Html) -> Html {
  width = grid.width + 2 * margin
  height = grid.height + 2 * margin
  """
    <svg xmlns="http://www.w3.org/2000/svg" viewBox="{-margin} {-margin} {width} {height}"
      width="{width * pixels_per_cell}" height="{height * pixels_per_cell}">
    <title>{title}</title>
    <rect x="{-margin}" y="{-margin}" width="{width}" height="{height}" fill="#fff"/>
    {ink}
    </svg>

    """
}

// The page is measured in millimeters, since its size in cells would have to be rounded.
fn card_page(layout: Layout, title: Str, ink: Html) -> Html {
  Card { width, height } = layout.card
  (left, top) = layout.corner()
  """
    <svg xmlns="http://www.w3.org/2000/svg" viewBox="0 0 {width} {height}"
      width="{width}mm" height="{height}mm">
    <title>{title}</title>
    <rect x="0" y="0" width="{width}" height="{height}" fill="#fff"/>
    <g transform="translate({left} {top}) scale({layout.cell})">
    {ink}
    </g>
    </svg>

    """
}

// Places a shape that's drawn for an east door, with the middle of the door's cell as its origin.
fn arrow(grid: Grid, cell: Int, side: Side, shape: Str) -> Html {
  angle = match side {
    :east => 0
    :south => 90
    :west => 180
    :north => 270
  }

  place = "translate({grid.x(cell)}.5 {grid.y(cell)}.5) rotate({angle})"
  """
    <path stroke-width="0.14" transform="{place}" d="{shape}"/>
    """
}

fn walls(maze: Maze) -> Text {
  grid = maze.grid
  var path = ""
  for y in 0..=grid.height {
    (row, side) = if y < grid.height { (y, Side.north) } else { (y - 1, Side.south) }
    for (x, length) in runs(grid.width, x => maze.has_wall(grid.at(x, row), side)) {
      path.add("M{x} {y}h{length}")
    }
  }

  for x in 0..=grid.width {
    (column, side) = if x < grid.width { (x, Side.west) } else { (x - 1, Side.east) }
    for (y, length) in runs(grid.height, y => maze.has_wall(grid.at(column, y), side)) {
      path.add("M{x} {y}v{length}")
    }
  }

  path
}

fn shade(preview: Preview, mark: Mark) -> Text {
  grid = preview.grid
  var path = ""
  for y in 0..grid.height {
    for (x, length) in runs(grid.width, x => preview.marks[grid.at(x, y)] == mark) {
      path.add("M{x} {y}h{length}v1h-{length}z")
    }
  }

  path
}

// Returns the start and length of each unbroken run of numbers below `count` that pass the test.
fn runs(count: Int, is_in: fn(Int) -> Bool) -> List<(Int, Int)> {
  var found = List<(Int, Int)>(), start = 0
  for end in 0..=count {
    if end < count and is_in(end) { continue }
    if end > start { found.push((start, end - start)) }
    start = end + 1
  }

  found
}
