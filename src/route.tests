import ./picture
import ./samples { Noise }

fn route_for(hidden: Picture, seed: Int) -> Route {
  var rng = random.new(seed)
  wind(hidden, edit rng)
}

fn light_cells(text: Str, seed: Int) -> Int {
  hidden = picture.parse(text)
  route_for(hidden, seed).cells.count(cell => not hidden.is_dark_cell(cell))
}

fn expect_sound(hidden: Picture, route: Route) {
  grid = hidden.cells()
  Route { cells, entrance, exit } = route
  expect grid.beside(cells[0], entrance) is none
  expect grid.beside(cells[cells.size - 1], exit) is none
  for i in 1..cells.size { expect grid.distance(cells[i - 1], cells[i]) == 1 }

  visited = Set.of(cells)
  expect visited.size == cells.size
  for cell in 0..grid.size() { expect visited.has(cell) or not hidden.is_dark_cell(cell) }
}

test "the route walks from border to border, through every dark cell once" (
  noise: Noise,
  seed: Int,
) {
  expect_sound(noise.picture(), route_for(noise.picture(), seed))
}

test "one patch that touches the border needs no light cells" {
  expect light_cells(each("#", "##\n##", ".#.\n###\n.#.", "###\n#.#\n###"), each(0..5)) == 0
}

test "the way to the border is the shortest" {
  expect light_cells(".....\n.....\n.#...\n.....\n.....", each(0..5)) == 4
}

test "a bridge that's crossed once is one cell wide" {
  expect light_cells("#...#", each(0..5)) == 6
}

// The number of steps from the entrance to the exit, if there were no walls.
fn span(text: [u8], seed: Int) -> Int {
  hidden = picture.parse(text)
  route = route_for(hidden, seed)
  hidden.cells().distance(route.cells[0], route.last_cell())
}

test "the doors are far apart where the shape allows it" {
  seed = each(0..5)
  expect span(samples.heart, seed) >= 40
  expect span("#####\n..#..\n..#..\n..#..", seed) >= 9
}

test "when the search gives up, the doors are side by side" (noise: Noise) {
  var rng = random.new(noise.seed)
  route = wind(noise.picture(), edit rng, max_effort: 0)
  expect_sound(noise.picture(), route)
  expect noise.picture().cells().distance(route.cells[0], route.last_cell()) == 1
}
