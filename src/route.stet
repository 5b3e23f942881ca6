// Winds one path from the border, through every cell of a shape, and back to the border.
//
// The path begins as a U through the four cells of one pixel. Wherever it runs along a side of a
// pixel, that step can be pushed out into a U through the next pixel, and so it fills the shape.
import random { Rng }
import ./grid { Side }
import ./patches
import ./picture { Picture }

// `entrance` is the side of the first cell that's open to the outside, and `exit` that of the last.
pub data Route { cells: List<Int>, entrance: Side, exit: Side }

pub fn Route.last_cell(self) -> Int { @cells[@cells.size - 1] }

// A pixel of the shape with a clear line to the border on one side, which is `depth` pixels long.
data Door { pixel: Int, side: Side, depth: Int }

// A path that's still growing, as a linked list of cells.
type Thread { first: Int, next: List<Int?> }

// How often the path grows from its newest pixel and not from any. More gives longer corridors.
const persistence = 0.8

pub fn wind(picture: Picture, edit rng: Rng) -> Route {
  shape = patches.join(picture)
  var doors = Side.all.flat_map(side => doors_on(picture, shape, side))
  rng.shuffle(edit doors)
  door = doors.min_by(each => each.depth) else panic("a shape can be seen from the border")

  grid = picture.cells()
  (start, end) = picture.cells_along(door.pixel, door.side)
  (far_start, far_end) = picture.cells_along(door.pixel, door.side.opposite())
  cells = grid.line_to_border(start, door.side).reversed()
    + [start, far_start, far_end, end]
    + grid.line_to_border(end, door.side)
  var thread = Thread.new(cells, grid.size())
  thread.fill(picture, shape, [door.pixel], edit rng)
  Route { cells: thread.cells(), entrance: door.side, exit: door.side }
}

// Returns the shape's outermost pixel in each row or column, as seen from one side.
fn doors_on(picture: Picture, shape: [Bool], side: Side) -> List<Door> {
  pixels = picture.pixels
  var doors = List<Door>()
  for edge in 0..pixels.size() {
    if pixels.beside(edge, side) is not none { continue }
    line = [edge] + pixels.line_to_border(edge, side.opposite())
    depth = line.find_where(pixel => shape[pixel]) else continue
    doors.push(Door { pixel: line[depth], side, depth })
  }

  doors
}

fn Thread.new(cells: [Int], cell_count: Size) -> Thread {
  var thread = Thread { first: cells[0], next: List.filled(cell_count, none) }
  thread.link(cells)
  thread
}

fn Thread.link(edit self, cells: [Int]) {
  for i in 1..cells.size { @next[cells[i - 1]] = cells[i] }
}

fn Thread.cells(self) -> List<Int> {
  var cells: List<Int> = [@first], here = @first
  while @next[here] is some(cell) {
    cells.push(cell)
    here = cell
  }

  cells
}

// Grows the thread from the pixels that it already runs through, as far as it can into the shape.
fn Thread.fill(edit self, picture: Picture, shape: [Bool], threaded: [Int], edit rng: Rng) {
  var is_waiting = copy shape
  for pixel in threaded { is_waiting[pixel] = false }

  var growing = copy threaded, sides = Side.all
  while growing.size > 0 {
    place = if rng.chance(persistence) { growing.size - 1 } else { rng.below(growing.size) }
    pixel = growing[place]
    rng.shuffle(edit sides)
    var grown: Int? = none
    for side in sides {
      neighbor = picture.pixels.beside(pixel, side) else continue
      if is_waiting[neighbor] and @push_out(picture, pixel, side) {
        grown = neighbor
        break
      }
    }

    if grown is some(neighbor) {
      is_waiting[neighbor] = false
      growing.push(neighbor)
    } else {
      _ = growing.swap_remove(place)
    }
  }
}

// Replaces the step along one side of a pixel with a U through the pixel on that side.
// Returns false if the thread has no such step.
fn Thread.push_out(edit self, picture: Picture, pixel: Int, side: Side) -> Bool {
  (a, b) = picture.cells_along(pixel, side)
  if @next[a] != b and @next[b] != a { return false }

  (from, to) = if @next[a] == b { (a, b) } else { (b, a) }
  out = picture.cells().at(side.dx, side.dy)
  @link([from, from + out, from + 2 * out, to + 2 * out, to + out, to])
  true
}
