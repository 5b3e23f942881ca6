// Chooses where the route might enter and leave the shape.
import random { Rng }
import ./grid { Grid, Side }

// A pixel of the shape with a clear line to `edge`, which is the pixel at the border on that side.
pub data Door { pixel: Int, side: Side, edge: Int }

const doors_per_side = 6

// One more light pixel on the way to a door has to put the doors this much further apart.
const light_penalty = 4

// Returns pairs of an entrance and an exit, best first. The last uses one door for both, and is the
// best pair that does.
pub fn pairs(pixels: Grid, shape: [Bool], edit rng: Rng) -> List<(Door, Door)> {
  var doors = List<Door>()
  for side in [Side.west, :north, :east, :south] {
    var seen = doors_on(pixels, shape, side)
    rng.shuffle(edit seen)
    seen.sort_by(door => depth(pixels, door))
    doors.extend(seen.first_items(doors_per_side))
  }

  var found = List<(Door, Door)>()
  for i, entrance in doors {
    for exit in doors[i..] { found.push((entrance, exit)) }
  }

  found.sort_by(((entrance, exit)) => cost(pixels, entrance, exit))
  last = found.find_where(((entrance, exit)) => entrance == exit) else panic("a shape has a door")
  found.truncate(last + 1)
  found
}

fn cost(pixels: Grid, entrance: Door, exit: Door) -> Int {
  light_pixels = depth(pixels, entrance) + depth(pixels, exit)
  light_penalty * light_pixels - pixels.distance(entrance.edge, exit.edge)
}

fn depth(pixels: Grid, door: Door) -> Int { pixels.distance(door.edge, door.pixel) }

// Returns the shape's outermost pixel in each row or column, as seen from one side.
fn doors_on(pixels: Grid, shape: [Bool], side: Side) -> List<Door> {
  var doors = List<Door>()
  for edge in 0..pixels.size() {
    if pixels.beside(edge, side) is not none { continue }
    line = [edge] + pixels.line_to_border(edge, side.opposite())
    pixel = line.first_where(each => shape[each]) else continue
    doors.push(Door { pixel, side, edge })
  }

  doors
}
