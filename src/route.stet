// Winds one path from the border, through every cell of a shape, and back to the border.
//
// The path begins as a spine from one door to another, which makes a U through the four cells of
// each pixel on the way. Wherever it runs along a side of a pixel, that step can be pushed out into
// a U through the next pixel, and so it fills the shape.
import random { Rng }
import ./doors { Door }
import ./grid { Grid, Side }
import ./patches
import ./picture { Picture }

// `entrance` is the side of the first cell that's open to the outside, and `exit` that of the last.
pub data Route { cells: List<Int>, entrance: Side, exit: Side }

pub fn Route.last_cell(self) -> Int { @cells[@cells.size - 1] }

// A path that's still growing, as a linked list of cells.
type Thread { first: Int, next: List<Int?> }

// How often the path grows from its newest pixel and not from any. More gives longer corridors.
const persistence = 0.8

const tries_per_pair = 6

// The search for doors that are far apart looks at about this many pixels before it gives up.
const default_effort = 20_000_000

// Each U leaves one side of its pixel open, and a thin branch on that side can't be reached, so
// some pairs of doors don't work. One door for both always does, as the open side then faces
// outward.
pub fn wind(picture: Picture, edit rng: Rng, max_effort: Int = default_effort) -> Route {
  shape = patches.join(picture)
  pairs = doors.pairs(picture.pixels, shape, edit rng)
  tries = min(pairs.size * tries_per_pair, max_effort / picture.pixels.size())
  for i in 0..tries {
    (entrance, exit) = pairs[i / tries_per_pair]
    if wind_between(picture, shape, entrance, exit, i % 2, edit rng) is some(route) { return route }
  }

  (door, _) = pairs[pairs.size - 1]
  wind_between(picture, shape, door, door, 0, edit rng) else panic("one door always works")
}

// Think of the cells as a chessboard. The spine enters each pixel at a cell of `color`, which is 0
// or 1, and leaves it from the other color. That decides which side of a straight stretch is open.
fn wind_between(
  picture: Picture,
  shape: [Bool],
  entrance: Door,
  exit: Door,
  color: Int,
  edit rng: Rng,
) -> Route? {
  grid = picture.cells()
  spine = random_way(picture.pixels, shape, entrance.pixel, exit, edit rng)
  var start = cell_on(picture, entrance.pixel, entrance.side, color)
  var cells = grid.line_to_border(start, entrance.side).reversed()
  for (pixel, side) in spine {
    end = cell_on(picture, pixel, side, 1 - color)
    cells.extend([start, picture.diagonal_of(end), picture.diagonal_of(start), end])
    start = end + grid.offset(side)
  }

  cells.extend(grid.line_to_border(cells[cells.size - 1], exit.side))
  if Set.of(cells).size < cells.size { return none }  // The ways to the two doors cross.

  var thread = Thread.new(cells, grid.size())
  if not thread.fill(picture, shape, spine.map(step => step.0), edit rng) { return none }
  Route {
    cells: without_detours(picture, thread.cells()),
    entrance: entrance.side,
    exit: exit.side,
  }
}

// Cuts out each U-turn through two light cells, so that a bridge on the spine is one cell wide.
fn without_detours(picture: Picture, cells: [Int]) -> List<Int> {
  grid = picture.cells()
  var kept = List<Int>()
  for cell in cells {
    while kept.last_items(3) is [before, a, b]
        and grid.distance(before, cell) == 1
        and not picture.is_dark_cell(a)
        and not picture.is_dark_cell(b) {
      kept.truncate(kept.size - 2)
    }

    kept.push(cell)
  }

  kept
}

fn cell_on(picture: Picture, pixel: Int, side: Side, color: Int) -> Int {
  grid = picture.cells()
  (a, b) = picture.cells_along(pixel, side)
  if (grid.x(a) + grid.y(a)) % 2 == color { a } else { b }
}

// Returns the pixels on some way through the shape to a door, and the side by which each is left.
fn random_way(
  pixels: Grid,
  shape: [Bool],
  from: Int,
  to: Door,
  edit rng: Rng,
) -> List<(Int, Side)> {
  var onward = List<Side?>.filled(pixels.size(), none), frontier: List<Int> = [to.pixel]
  onward[to.pixel] = to.side
  while onward[from] is none {
    pixel = frontier.swap_remove(rng.below(frontier.size))
    for side in Side.all {
      neighbor = pixels.beside(pixel, side) else continue
      if shape[neighbor] and onward[neighbor] is none {
        onward[neighbor] = side.opposite()
        frontier.push(neighbor)
      }
    }
  }

  var way = List<(Int, Side)>(), here = from
  loop {
    side = onward[here] else panic("each pixel was reached from one that's nearer the door")
    way.push((here, side))
    if here == to.pixel { return way }
    here += pixels.offset(side)
  }
}

fn Thread.new(cells: [Int], cell_count: Size) -> Thread {
  var thread = Thread { first: cells[0], next: List.filled(cell_count, none) }
  thread.link(cells)
  thread
}

fn Thread.link(edit self, cells: [Int]) {
  for i in 1..cells.size { @next[cells[i - 1]] = cells[i] }
}

fn Thread.cells(self) -> List<Int> {
  var cells: List<Int> = [@first], here = @first
  while @next[here] is some(cell) {
    cells.push(cell)
    here = cell
  }

  cells
}

// Grows the thread from the pixels that it already runs through.
// Returns false if there's a part of the shape that it can't reach.
fn Thread.fill(edit self, picture: Picture, shape: [Bool], threaded: [Int], edit rng: Rng) -> Bool {
  var is_waiting = copy shape
  for pixel in threaded { is_waiting[pixel] = false }

  var growing = copy threaded, sides = Side.all
  while growing.size > 0 {
    place = if rng.chance(persistence) { growing.size - 1 } else { rng.below(growing.size) }
    pixel = growing[place]
    rng.shuffle(edit sides)
    var grown: Int? = none
    for side in sides {
      neighbor = picture.pixels.beside(pixel, side) else continue
      if is_waiting[neighbor] and @push_out(picture, pixel, side) {
        grown = neighbor
        break
      }
    }

    if grown is some(neighbor) {
      is_waiting[neighbor] = false
      growing.push(neighbor)
    } else {
      _ = growing.swap_remove(place)
    }
  }

  not is_waiting.has(true)
}

// Replaces the step along one side of a pixel with a U through the pixel on that side.
// Returns false if the thread has no such step.
fn Thread.push_out(edit self, picture: Picture, pixel: Int, side: Side) -> Bool {
  (a, b) = picture.cells_along(pixel, side)
  if @next[a] != b and @next[b] != a { return false }

  (from, to) = if @next[a] == b { (a, b) } else { (b, a) }
  out = picture.cells().offset(side)
  @link([from, from + out, from + 2 * out, to + 2 * out, to + out, to])
  true
}
