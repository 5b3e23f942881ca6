import random
import ./grid { Grid, Side }
import ./picture
import ./samples { Noise }
import ./turns

fn Maze.ways_out(self, cell: Int) -> List<Int> {
  Side.all.filter_map(side => @grid.beside(cell, side)).filter(next => @is_open(cell, next))
}

fn expect_one_way_to_each_cell(made: Maze) {
  var seen = Set<Int>(), waiting: List<(Int, Int)> = [(made.route.cells[0], -1)]
  while waiting.pop() is some((cell, behind)) {
    expect not seen.has(cell)
    seen.add(cell)
    for next in made.ways_out(cell) {
      if next != behind { waiting.push((next, cell)) }
    }
  }

  expect seen.size == made.grid.size()
}

test "every cell can be reached, and by only one way" (noise: Noise) {
  expect_one_way_to_each_cell(make(noise.picture(), noise.seed))
}

// A stroke of one pixel, whose route has little choice of where to turn, on a roomy background.
fn stroke() -> Text {
  blank = "{".".repeat(30)}\n".repeat(6)
  "{blank}..{"#".repeat(26)}\n{blank}"
}

fn expect_like_turns(made: Maze) {
  on_route = turns.on_route(made).rate() else panic("the route has steps")
  off_route = turns.off_route(made).rate() else panic("the background has steps")
  expect (on_route - off_route).abs() <= 0.05
}

test "false passages turn about as often as the route" {
  hidden = picture.parse(each(samples.heart, samples.initials, stroke().bytes))
  expect_like_turns(make(hidden, each(0..10)))
}

test "a vast background can be as straight as the way to a lone dot" {
  blank = "{".".repeat(121)}\n".repeat(60)
  made = make(picture.parse("{blank}{".".repeat(60)}#\n{blank}"), 1)
  expect_like_turns(made)
}

// NOTES.md promises like turns wherever this many cells are off the route.
const enough_room = 50

fn expect_like_turns_given_room(made: Maze) {
  if made.grid.size() - made.route.cells.size >= enough_room { expect_like_turns(made) }
}

test "any picture with enough room gets like turns" (noise: Noise) {
  expect_like_turns_given_room(make(noise.picture(), noise.seed))
}

// Regular pictures, which leave pockets and lanes whose walls force turns or rule them out.
type Pattern = chessboard | dots | stripes | lattice | corner

fn Pattern.is_dark(self, x: Int, y: Int, spacing: Int) -> Bool {
  match self {
    :chessboard => (x + y) % 2 == 0
    :dots => x % spacing == 0 and y % spacing == 0
    :stripes => x % spacing == 0
    :lattice => x % spacing == 0 or y % spacing == 0
    :corner => x == 0 and y == 0
  }
}

fn Pattern.picture(self, pixels: Grid, spacing: Int) -> Picture {
  picture.parse(pixels.draw(pixel => {
    if @is_dark(pixels.x(pixel), pixels.y(pixel), spacing) { '#' } else { '.' }
  }))
}

type Spacing = Int where 2 <= it <= 6

test "any pattern with enough room gets like turns" (
  pattern: Pattern,
  width: samples.Length,
  height: samples.Length,
  spacing: Spacing,
  seed: Int,
) {
  made = make(pattern.picture(Grid { width, height }, spacing), seed)
  expect_one_way_to_each_cell(made)
  expect_like_turns_given_room(made)
}

test "large patterns get like turns, where long passages alone would miss" {
  made = make(each(Pattern.all).picture(Grid { width: 40, height: 40 }, 4), 1)
  expect_one_way_to_each_cell(made)
  expect_like_turns(made)
}

fn two_dots() -> Text {
  (blank, dot) = ("{".".repeat(21)}\n", "{".".repeat(14)}#\n")
  "{blank.repeat(10)}{dot}{blank.repeat(23)}{dot}"
}

test "a narrow background can be as straight as a route that hardly turns" {
  expect_like_turns(make(picture.parse(two_dots()), each(0..20)))
}

fn strip_with_dots(pixels: Grid, dots: [Int]) -> Picture {
  picture.parse(pixels.draw(pixel => if dots.has(pixel) { '#' } else { '.' }))
}

test "a long strip's passages are as straight as its route" {
  (width, height, dots, seed) =
    each((306, 1, (0, 305), 3), (2, 221, (0, 251), 5), (95, 2, (126, 189), 5))

  expect_like_turns(make(strip_with_dots(Grid { width, height }, [dots.0, dots.1]), seed))
}

type Breadth = Int where 1 <= it <= 4
type StripLength = Int where 50 <= it <= 400

test "any strip with a few dots gets like turns" (
  breadth: Breadth,
  length: StripLength,
  seed: u32,
) {
  var rng = random.new(seed)
  for pixels in [Grid { width: length, height: breadth }, Grid { width: breadth, height: length }] {
    ends = [0, pixels.size() - 1]
    dots = List.filled_by(2, _ => rng.below(pixels.size()))
    for dark in [ends[..], dots, [0] + dots] {
      expect_like_turns_given_room(make(strip_with_dots(pixels, dark), seed))
    }
  }
}

fn dashed_line(dash: Int, gap: Int, gaps: Int) -> Picture {
  picture.parse(("#".repeat(dash) + ".".repeat(gap)).repeat(gaps) + "#")
}

test "a dashed line's gaps turn like its route, though they have few steps" {
  expect_like_turns(make(dashed_line(60, 1, 25), each(6, 9, 45, 50)))
}

type Dash = Int where 1 <= it <= 200

test "any dashed line with just enough room gets like turns" (dash: Dash, seed: u32) {
  for gap in 1..=4 {
    gaps = enough_room.ceil_div(2 * gap)  // The route takes half of a gap's cells.
    expect_like_turns(make(dashed_line(dash, gap, gaps), seed))
  }
}

test "a maze isn't left with only stubs, if there's room for a false passage" {
  expect turns.off_route(make(picture.parse("#.#.#"), each(0..40))).steps > 0
}

test "false passages are long, and the route has many forks" {
  made = make(picture.parse(each(samples.heart, samples.initials)), each(0..5))
  background = made.grid.size() - made.route.cells.size
  dead_ends = List.filled_by(made.grid.size(), cell => made.ways_out(cell).size).count(n => n == 1)
  expect background >= 10 * dead_ends
  expect made.route.cells.count(cell => made.ways_out(cell).size > 2) >= 15
}

test "the seed chooses the maze" {
  hidden = picture.parse(samples.heart)
  expect make(hidden, 1).route == make(hidden, 1).route
  expect make(hidden, 1).route != make(hidden, 2).route
}
