// The hidden picture. Each of its pixels becomes two by two cells of the maze.
import ./grid { Grid, Side }

const dark_symbols = "#Xx*@1█"
const light_symbols = ". 0"

pub type Picture { pub readonly pixels: Grid, pub readonly is_dark: List<Bool> }

pub type PictureError = not_text | unknown_symbol(line: Int, column: Int) | nothing_dark

pub fn PictureError.message(self) -> Text {
  match self {
    :not_text => "the picture isn't UTF-8 text"
    :unknown_symbol(line, column) => "line {line}, column {column}: use # for dark and . for light"
    :nothing_dark => "the picture has nothing dark in it"
  }
}

// Reads one row of pixels from each line. Short lines are light to the end of the longest.
pub fn parse(input: [u8]) -> Picture {
  text = input.utf8() else fail PictureError.not_text
  rows = text.trim_prefix("\u{feff}").lines().map(line => line.char_list())
  var width = 0, dark = List<(Int, Int)>()
  for y, row in rows {
    width = max(width, row.size)
    for x, symbol in row {
      if dark_symbols.chars.has(symbol) {
        dark.push((x, y))
      } else if not light_symbols.chars.has(symbol) {
        fail PictureError.unknown_symbol(y + 1, x + 1)
      }
    }
  }

  if dark.is_empty() { fail PictureError.nothing_dark }

  pixels = Grid { width, height: rows.size }
  var is_dark = List.filled(pixels.size(), false)
  for (x, y) in dark { is_dark[pixels.at(x, y)] = true }

  Picture { pixels, is_dark }
}

// The maze's grid, which has twice the picture's resolution.
pub fn Picture.cells(self) -> Grid {
  Grid { width: 2 * @pixels.width, height: 2 * @pixels.height }
}

// Whether a cell of the maze lies in a dark pixel.
pub spec fn Picture.darkens(self, cell: Int) -> Bool {
  row = cell / (2 * @pixels.width)
  column = cell % (2 * @pixels.width)
  @is_dark.get(row / 2 * @pixels.width + column / 2) == true
}

pub fn Picture.is_dark_cell(self, cell: Int) -> Bool {
  claim result == @darkens(cell)

  cells = @cells()
  @is_dark[@pixels.at(cells.x(cell) / 2, cells.y(cell) / 2)]
}

// Returns the two cells of a pixel that lie along one of its sides.
pub fn Picture.cells_along(self, pixel: Int, side: Side) -> (Int, Int) {
  cells = @cells()
  north_west = cells.at(2 * @pixels.x(pixel), 2 * @pixels.y(pixel))
  south_west = north_west + cells.width
  match side {
    :north => (north_west, north_west + 1)
    :east => (north_west + 1, south_west + 1)
    :south => (south_west, south_west + 1)
    :west => (north_west, south_west)
  }
}

// Returns the cell in the opposite corner of the same pixel.
pub fn Picture.diagonal_of(self, cell: Int) -> Int {
  cells = @cells()
  cells.at(cells.x(cell) ^ 1, cells.y(cell) ^ 1)
}
