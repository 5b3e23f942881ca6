// Fits a maze to a card of a given size.
import ./grid { Grid }
import ./picture { Margin }

pub type Millimeters = Decimal(1)

const shortest_side = 20
const longest_side = 1000
const blank_edge: Millimeters = 5
const arrow_room = 2  // cells on each side of the maze

// In whole millimeters.
pub type CardSide = Int where shortest_side <= it <= longest_side

pub data Card { width: CardSide, height: CardSide }

Card is Shown {
  fn text(self) -> Text { "{@width}x{@height}" }
}

pub Card is FromText {
  misfit = "has to be whole millimetres from 20 to 1000, as in 105x148"

  fn read(text: Str) -> Card? {
    (width, some(height)) = text.cut('x') else return none
    Card {
      width: try CardSide.of(try width.parse_digits(10)),
      height: try CardSide.of(try height.parse_digits(10)),
    }
  }
}

pub type CellLimit = Millimeters where 1 <= it <= 20

// The narrowest cell that she'll accept.
pub data MinCell { width: CellLimit }

MinCell is Shown {
  fn text(self) -> Text { "{@width}" }
}

pub MinCell is FromText {
  misfit = "has to be from 1 to 20 millimetres, with one decimal place at most"

  fn read(text: Str) -> MinCell? {
    (whole, tenths) = text.cut('.')
    if whole.parse_digits(10) is none { return none }
    if tenths is some(digit) and digit.size != 1 { return none }
    MinCell { width: try CellLimit.of(try Millimeters.read(text)) }
  }
}

pub const default_min_cell = MinCell { width: 2 }
pub const default_margin: Margin = 2

pub type Layout {
  pub readonly card: Card,
  pub readonly scale: Int,         // how many times the picture is enlarged
  pub readonly cell: Millimeters,  // a cell's width and height
  pub readonly pixels: Grid,       // the whole maze, at two cells by two for each pixel
}
  claim @card.fits(@pixels.width, @pixels.height, @cell.units)

// Whether a row of pixels, two cells' room at each end and two blank edges fit along a side. The
// claims are put in these terms, which share nothing with the code, and count cells in tenths.
pub spec fn fits_along(side: Int, pixels: Int, tenths: Int) -> Bool {
  50 + (2 + 2 * pixels + 2) * tenths + 50 <= 10 * side
}

pub spec fn Card.fits(self, across: Int, down: Int, tenths: Int) -> Bool {
  fits_along(@width, across, tenths) and fits_along(@height, down, tenths)
}

spec fn Card.holds(self, picture: Grid, scale: Int, margin: Int, tenths: Int) -> Bool {
  @fits(scale * picture.width + 2 * margin, scale * picture.height + 2 * margin, tenths)
}

spec fn is_shortest_side(side: Int, pixels: Int, tenths: Int) -> Bool {
  side >= 20
    and fits_along(side, pixels, tenths)
    and (side == 20 or not fits_along(side - 1, pixels, tenths))
}

// The smallest card that would do, which may be larger than any that she can ask for.
pub data CardTooSmall { width: Int, height: Int }

pub fn CardTooSmall.message(self) -> Text {
  "the picture needs a card of at least {@width}x{@height} mm"
}

// Makes the picture as large as it can be, then the cells, and then the maze.
pub fn Layout.new(card: Card, picture: Grid, margin: Margin, min_cell: CellLimit) -> Layout {
  claim succeeds == card.holds(picture, 1, margin, min_cell.units)
  claim if fails CardTooSmall(needed) {
    is_shortest_side(needed.width, picture.width + 2 * margin, min_cell.units)
      and is_shortest_side(needed.height, picture.height + 2 * margin, min_cell.units)
  }

  // It's her card, no cell is too narrow, and there's room for the whole picture and its margin.
  claim if succeeds {
    result.card == card
      and result.cell >= min_cell
      and result.scale >= 1
      and result.scale * picture.width + 2 * margin <= result.pixels.width
      and result.scale * picture.height + 2 * margin <= result.pixels.height
  }

  // None of the three could be any larger.
  claim if succeeds {
    not card.holds(picture, result.scale + 1, margin, min_cell.units)
      and not card.holds(picture, result.scale, margin, result.cell.units + 1)
      and not fits_along(card.width, result.pixels.width + 1, result.cell.units)
      and not fits_along(card.height, result.pixels.height + 1, result.cell.units)
  }

  scale = min(
    largest_scale(card.width, picture.width, margin, min_cell),
    largest_scale(card.height, picture.height, margin, min_cell),
  )

  if scale < 1 {
    fail CardTooSmall {
      width: side_for(picture.width + 2 * margin, min_cell),
      height: side_for(picture.height + 2 * margin, min_cell),
    }
  }

  cell = min(
    widest_cell(card.width, scale * picture.width + 2 * margin),
    widest_cell(card.height, scale * picture.height + 2 * margin),
  )

  pixels = Grid { width: pixels_along(card.width, cell), height: pixels_along(card.height, cell) }
  Layout { card, scale, cell, pixels }
}

// How far the maze is from the card's left and top edges.
pub fn Layout.corner(self) -> (Millimeters, Millimeters) {
  // The maze is as far from the other two edges, and two cells beyond it is still 5 mm from them.
  claim 2 * result.0.units + 2 * @pixels.width * @cell.units == 10 * @card.width
  claim 2 * result.1.units + 2 * @pixels.height * @cell.units == 10 * @card.height
  claim result.0.units - 2 * @cell.units >= 50 and result.1.units - 2 * @cell.units >= 50

  (half_of(@card.width) - @cell * @pixels.width, half_of(@card.height) - @cell * @pixels.height)
}

pub fn Layout.summary(self) -> Text {
  "{@card.width} by {@card.height} mm, cells {@cell} mm, picture scale {@scale}"
}

fn half_of(side: CardSide) -> Millimeters { Millimeters.units(5 * side) }

fn inside_edges(side: CardSide) -> Millimeters { Millimeters(side) - 2 * blank_edge }

fn cells_with_arrows(pixels: Int) -> Int { 2 * pixels + 2 * arrow_room }

// The most pixels that fit along a side. It's below 0 if not even the arrows do.
fn pixels_along(side: CardSide, cell: Millimeters) -> Int {
  proved require cell > 0
  claim every pixels: Int { (pixels <= result) == fits_along(side, pixels, cell.units) }

  inside_edges(side).units / (2 * cell.units) - arrow_room
}

// It's below 1 if the picture doesn't fit as it is.
fn largest_scale(side: CardSide, pixels: Size, margin: Margin, cell: CellLimit) -> Int {
  proved require pixels > 0
  claim every scale: Int {
    if scale >= 1 {
      (scale <= result) == fits_along(side, scale * pixels + 2 * margin, cell.units)
    }
  }

  (pixels_along(side, cell) - 2 * margin) / pixels
}

fn widest_cell(side: CardSide, pixels: Int) -> Millimeters {
  proved require pixels >= 0
  claim every tenths: Int { (tenths <= result.units) == fits_along(side, pixels, tenths) }

  inside_edges(side).div(cells_with_arrows(pixels), :down)
}

// The shortest side that a card may have, and that this many pixels fit along.
fn side_for(pixels: Int, cell: Millimeters) -> Int {
  max((cell * cells_with_arrows(pixels) + 2 * blank_edge).to_int(:up), shortest_side)
}
