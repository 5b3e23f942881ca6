// Rectangles of squares, which serve for both the picture's pixels and the maze's cells.

// A square is known by its number. They're numbered from 0, in reading order.
pub data Grid { width: Size, height: Size } where width > 0 and height > 0

pub table Side | dx: Int | dy: Int {
  north        | 0       | -1
  east         | 1       | 0
  south        | 0       | 1
  west         | -1      | 0
}

pub fn Side.opposite(self) -> Side {
  match self {
    :north => :south
    :east => :west
    :south => :north
    :west => :east
  }
}

pub fn Grid.size(self) -> Size { @width * @height }

pub fn Grid.x(self, square: Int) -> Int { square % @width }

pub fn Grid.y(self, square: Int) -> Int { square / @width }

pub fn Grid.at(self, x: Int, y: Int) -> Int { y * @width + x }

// The claims about the maze are put in these four terms, which share nothing with the code.
pub spec fn Grid.has(self, square: Int) -> Bool { 0 <= square < @width * @height }

pub spec fn Grid.is_at_border(self, square: Int, side: Side) -> Bool {
  match side {
    :north => square / @width == 0
    :east => square % @width == @width - 1
    :south => square / @width == @height - 1
    :west => square % @width == 0
  }
}

// Whether both are squares of the grid, and `b` touches that side of `a`.
pub spec fn Grid.touches(self, a: Int, side: Side, b: Int) -> Bool {
  (across, down) = (b % @width - a % @width, b / @width - a / @width)
  @has(a) and @has(b) and match side {
    :north => across == 0 and down == -1
    :east => across == 1 and down == 0
    :south => across == 0 and down == 1
    :west => across == -1 and down == 0
  }
}

pub spec fn Grid.are_side_by_side(self, a: Int, b: Int) -> Bool {
  @touches(a, :north, b) or @touches(a, :east, b) or @touches(a, :south, b) or @touches(a, :west, b)
}

// How much a step to that side adds to a square's number.
pub fn Grid.offset(self, side: Side) -> Int { @at(side.dx, side.dy) }

// Returns the next square on that side, or none at the border.
pub fn Grid.beside(self, square: Int, side: Side) -> Int? {
  claim if @has(square) { (result is none) == @is_at_border(square, side) }
  claim if @has(square) and result is some(next) { @touches(square, side, next) }

  x = @x(square) + side.dx
  y = @y(square) + side.dy
  if 0 <= x < @width and 0 <= y < @height { @at(x, y) } else { none }
}

// The number of steps between two squares, if nothing is in the way.
pub fn Grid.distance(self, a: Int, b: Int) -> Int {
  claim if @has(a) and @has(b) { (result == 1) == @are_side_by_side(a, b) }

  (@x(a) - @x(b)).abs() + (@y(a) - @y(b)).abs()
}

// Returns the squares in a straight line from this one to the border, leaving out this one.
pub fn Grid.line_to_border(self, square: Int, side: Side) -> List<Int> {
  var line = List<Int>(), here = square
  while @beside(here, side) is some(next) {
    line.push(next)
    here = next
  }

  line
}

// Returns the grid as lines of text, with one symbol for each square.
pub fn Grid.draw(self, symbol: fn(Int) -> Char) -> Text {
  var text = ""
  for y in 0..@height {
    for x in 0..@width { text.push_char(symbol(@at(x, y))) }
    text.add("\n")
  }

  text
}

test "a row's end isn't beside the next row's start" {
  grid = Grid { width: 3, height: 2 }
  expect Side.all.map(side => grid.beside(2, side)) == [none, none, 5, 1]
  expect Side.all.map(side => grid.beside(3, side)) == [0, 4, none, none]
}
