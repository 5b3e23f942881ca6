// The hidden picture. Each of its pixels becomes two by two cells of the maze.
import ./grid { Grid, Side }

const dark_symbols = "#Xx*@1█"
const light_symbols = ". 0"

pub type Picture { pub readonly pixels: Grid, pub readonly is_dark: List<Bool> }
  claim @is_dark.size == @pixels.width * @pixels.height

// Light pixels on each side of a picture.
pub type Margin = Int where 0 <= it <= 100, "has to be from 0 to 100"

pub type PictureError = not_text | unknown_symbol(line: Int, column: Int) | nothing_dark

pub fn PictureError.message(self) -> Text {
  match self {
    :not_text => "the picture isn't UTF-8 text"
    :unknown_symbol(line, column) => "line {line}, column {column}: use # for dark and . for light"
    :nothing_dark => "the picture has nothing dark in it"
  }
}

// Reads one row of pixels from each line. Short lines are light to the end of the longest.
pub fn parse(input: [u8]) -> Picture {
  text = input.utf8() else fail PictureError.not_text
  rows = text.trim_prefix("\u{feff}").lines().map(line => line.char_list())
  var width = 0, dark = List<(Int, Int)>()
  for y, row in rows {
    width = max(width, row.size)
    for x, symbol in row {
      if dark_symbols.chars.has(symbol) {
        dark.push((x, y))
      } else if not light_symbols.chars.has(symbol) {
        fail PictureError.unknown_symbol(y + 1, x + 1)
      }
    }
  }

  if dark.is_empty() { fail PictureError.nothing_dark }

  pixels = Grid { width, height: rows.size }
  var is_dark = List.filled(pixels.size(), false)
  for (x, y) in dark { is_dark[pixels.at(x, y)] = true }

  Picture { pixels, is_dark }
}

// Writes a full line for each row of pixels, which `parse` reads back as this very picture.
pub fn Picture.text(self) -> Text {
  spec line_size = @pixels.width + 1
  claim result.size == @pixels.height * line_size
  claim every y in 0..@pixels.height { result[y * line_size + @pixels.width] == '\n' }
  claim every y in 0..@pixels.height, x in 0..@pixels.width {
    result[y * line_size + x] == if @is_dark_at(x, y) { '#' } else { '.' }
  }

  @pixels.draw(pixel => if @is_dark[pixel] { '#' } else { '.' })
}

// Everything beyond the picture counts as light.
pub spec fn Picture.is_dark_at(self, x: Int, y: Int) -> Bool {
  0 <= x < @pixels.width and 0 <= y < @pixels.height and @is_dark.get(y * @pixels.width + x) == true
}

spec fn Picture.has_dark_column(self, x: Int) -> Bool {
  any y: Int { @is_dark_at(x, y) }
}

spec fn Picture.has_dark_row(self, y: Int) -> Bool {
  any x: Int { @is_dark_at(x, y) }
}

// The first and last columns and rows that have something dark.
data Bounds { left: Int, top: Int, right: Int, bottom: Int }

fn Picture.dark_bounds(self) -> Bounds {
  claim every pixel, is_dark in @is_dark {
    if is_dark {
      result.left <= pixel % @pixels.width <= result.right
        and result.top <= pixel / @pixels.width <= result.bottom
    }
  }

  claim 0 <= result.left and result.right < @pixels.width
  claim 0 <= result.top and result.bottom < @pixels.height
  claim result.right < 0 or (@has_dark_column(result.left) and @has_dark_column(result.right))
  claim result.right < 0 or (@has_dark_row(result.top) and @has_dark_row(result.bottom))

  var left = @pixels.width, top = @pixels.height, right = -1, bottom = -1
  for pixel, is_dark in @is_dark {
    invariant if right < 0 {
      left == @pixels.width and top == @pixels.height and bottom < 0
    } else {
      @has_dark_column(left)
        and @has_dark_column(right)
        and @has_dark_row(top)
        and @has_dark_row(bottom)
    }

    if not is_dark { continue }
    (x, y) = (@pixels.x(pixel), @pixels.y(pixel))
    prove @is_dark_at(x, y)
    left = min(left, x)
    top = min(top, y)
    right = max(right, x)
    bottom = max(bottom, y)
  }

  Bounds { left, top, right, bottom }
}

// Cuts the all-light rows and columns from the four sides.
pub fn Picture.trimmed(self) -> Picture {
  // The picture is only moved, so nothing dark is cut off.
  spec corner = @dark_bounds()
  claim every x: Int, y: Int {
    result.is_dark_at(x, y) == @is_dark_at(corner.left + x, corner.top + y)
  }

  // No light row or column is left at any side, where it would push the picture off center.
  claim result.has_dark_column(0) and result.has_dark_column(result.pixels.width - 1)
  claim result.has_dark_row(0) and result.has_dark_row(result.pixels.height - 1)

  Bounds { left, top, right, bottom } = @dark_bounds()
  pixels = Grid { width: right - left + 1, height: bottom - top + 1 }
  is_dark = List.filled_by(pixels.size(), pixel => {
    @is_dark[@pixels.at(left + pixels.x(pixel), top + pixels.y(pixel))]
  })

  Picture { pixels, is_dark }
}

// Whether each pixel of the original is a square of `scale` by `scale` here, and all else is light.
// The light columns and rows are shared between the two sides, with any odd one after the picture.
pub spec fn Picture.shows(self, original: Picture, scale: Int) -> Bool {
  left = (@pixels.width - scale * original.pixels.width) / 2
  top = (@pixels.height - scale * original.pixels.height) / 2
  scale >= 1 and every x: Int, y: Int {
    @is_dark_at(x, y)
      == (x >= left and y >= top and original.is_dark_at((x - left) / scale, (y - top) / scale))
  }
}

// Enlarges the picture, and puts it in the middle of a light one. An odd light pixel goes to the
// right, or below.
pub fn Picture.centered_in(self, pixels: Grid, scale: Int) -> Picture {
  require scale >= 1, scale * @pixels.width <= pixels.width, scale * @pixels.height <= pixels.height
  claim result.pixels == pixels and result.shows(self, scale)

  (width, height) = (scale * @pixels.width, scale * @pixels.height)
  (left, top) = ((pixels.width - width) / 2, (pixels.height - height) / 2)
  is_dark = List.filled_by(pixels.size(), pixel => {
    (x, y) = (pixels.x(pixel) - left, pixels.y(pixel) - top)
    0 <= x < width and 0 <= y < height and @is_dark[@pixels.at(x / scale, y / scale)]
  })

  Picture { pixels, is_dark }
}

pub fn Picture.with_margin(self, margin: Margin) -> Picture {
  claim result.shows(self, 1)
  claim result.pixels.width == @pixels.width + 2 * margin
    and result.pixels.height == @pixels.height + 2 * margin

  @centered_in(Grid { width: @pixels.width + 2 * margin, height: @pixels.height + 2 * margin }, 1)
}

// The maze's grid, which has twice the picture's resolution.
pub fn Picture.cells(self) -> Grid {
  Grid { width: 2 * @pixels.width, height: 2 * @pixels.height }
}

// Whether a cell of the maze lies in a dark pixel.
pub spec fn Picture.darkens(self, cell: Int) -> Bool {
  row = cell / (2 * @pixels.width)
  column = cell % (2 * @pixels.width)
  @is_dark.get(row / 2 * @pixels.width + column / 2) == true
}

pub fn Picture.is_dark_cell(self, cell: Int) -> Bool {
  claim result == @darkens(cell)

  cells = @cells()
  @is_dark[@pixels.at(cells.x(cell) / 2, cells.y(cell) / 2)]
}

// Returns the two cells of a pixel that lie along one of its sides.
pub fn Picture.cells_along(self, pixel: Int, side: Side) -> (Int, Int) {
  cells = @cells()
  north_west = cells.at(2 * @pixels.x(pixel), 2 * @pixels.y(pixel))
  south_west = north_west + cells.width
  match side {
    :north => (north_west, north_west + 1)
    :east => (north_west + 1, south_west + 1)
    :south => (south_west, south_west + 1)
    :west => (north_west, south_west)
  }
}

// Returns the cell in the opposite corner of the same pixel.
pub fn Picture.diagonal_of(self, cell: Int) -> Int {
  cells = @cells()
  cells.at(cells.x(cell) ^ 1, cells.y(cell) ^ 1)
}
