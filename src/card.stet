// Fits a maze to a card of a given size.
import ./grid { Grid }
import ./picture { Margin }

pub type Millimeters = Decimal(1)

const shortest_side = 20
const longest_side = 1000
const blank_edge: Millimeters = 5
const arrow_room = 2  // cells on each side of the maze

// In whole millimeters.
pub type CardSide = Int where shortest_side <= it <= longest_side

pub data Card { width: CardSide, height: CardSide }

Card is Shown {
  fn text(self) -> Text { "{@width}x{@height}" }
}

pub Card is FromText {
  misfit = "has to be whole millimetres from 20 to 1000, as in 105x148"

  fn read(text: Str) -> Card? {
    (width, some(height)) = text.cut('x') else return none
    Card {
      width: try CardSide.of(try width.parse_digits(10)),
      height: try CardSide.of(try height.parse_digits(10)),
    }
  }
}

pub type CellLimit = Millimeters where 1 <= it <= 20

// The narrowest cell that she'll accept.
pub data MinCell { width: CellLimit }

MinCell is Shown {
  fn text(self) -> Text { "{@width}" }
}

pub MinCell is FromText {
  misfit = "has to be from 1 to 20 millimetres, with one decimal place at most"

  fn read(text: Str) -> MinCell? {
    (whole, tenths) = text.cut('.')
    if whole.parse_digits(10) is none { return none }
    if tenths is some(digit) and digit.size != 1 { return none }
    MinCell { width: try CellLimit.of(try Millimeters.read(text)) }
  }
}

pub const default_min_cell = MinCell { width: 2 }
pub const default_margin: Margin = 2

pub type Layout {
  pub readonly card: Card,
  pub readonly scale: Int,         // how many times the picture is enlarged
  pub readonly cell: Millimeters,  // a cell's width and height
  pub readonly pixels: Grid,       // the whole maze, at two cells by two for each pixel
}

// The smallest card that would do, which may be larger than any that she can ask for.
pub data CardTooSmall { width: Int, height: Int }

pub fn CardTooSmall.message(self) -> Text {
  "the picture needs a card of at least {@width}x{@height} mm"
}

// Makes the picture as large as it can be, then the cells, and then the maze.
pub fn Layout.new(card: Card, picture: Grid, margin: Margin, min_cell: CellLimit) -> Layout {
  scale = min(
    (pixels_along(card.width, min_cell) - 2 * margin) / picture.width,
    (pixels_along(card.height, min_cell) - 2 * margin) / picture.height,
  )

  if scale < 1 {
    fail CardTooSmall {
      width: side_for(picture.width + 2 * margin, min_cell),
      height: side_for(picture.height + 2 * margin, min_cell),
    }
  }

  cell = min(
    widest_cell(card.width, scale * picture.width + 2 * margin),
    widest_cell(card.height, scale * picture.height + 2 * margin),
  )

  pixels = Grid { width: pixels_along(card.width, cell), height: pixels_along(card.height, cell) }
  Layout { card, scale, cell, pixels }
}

// How far the maze is from the card's left and top edges.
pub fn Layout.corner(self) -> (Millimeters, Millimeters) {
  (half_of(@card.width) - @cell * @pixels.width, half_of(@card.height) - @cell * @pixels.height)
}

pub fn Layout.summary(self) -> Text {
  "{@card.width} by {@card.height} mm, cells {@cell} mm, picture scale {@scale}"
}

fn half_of(side: CardSide) -> Millimeters { Millimeters.units(5 * side) }

fn inside_edges(side: CardSide) -> Millimeters { Millimeters(side) - 2 * blank_edge }

fn cells_with_arrows(pixels: Int) -> Int { 2 * pixels + 2 * arrow_room }

// The most pixels that fit along a side. It's below 0 if not even the arrows do.
fn pixels_along(side: CardSide, cell: Millimeters) -> Int {
  inside_edges(side).units / (2 * cell.units) - arrow_room
}

fn widest_cell(side: CardSide, pixels: Int) -> Millimeters {
  inside_edges(side).div(cells_with_arrows(pixels), :down)
}

// The shortest side that a card may have, and that this many pixels fit along.
fn side_for(pixels: Int, cell: Millimeters) -> Int {
  max((cell * cells_with_arrows(pixels) + 2 * blank_edge).to_int(:up), shortest_side)
}
