// The maze itself. Only this module can open a passage, so the rules about its solution are here.
import ./grid { Grid, Side }
import ./picture { Picture }
import ./route { Route }

// Each cell has at most one passage that leads back toward the entrance, and `came_from` says where
// it goes. There are no other passages, which is why there can't be a second way to any cell.
pub type Maze {
  pub readonly grid: Grid,
  pub readonly route: Route,
  came_from: List<Int?>,
  depths: ProofOnly<Depths>,
}
  claim is_laid(@route.cells, @came_from)
  claim joins_only_neighbors(@grid, @came_from)
  claim leads_back(@came_from, @route.cells[0], @depths)

  // The route goes from border to border, and its doors face outward.
  claim @route.cells.size >= 2
    and @grid.is_at_border(@route.cells[0], @route.entrance)
    and @grid.is_at_border(@route.cells[@route.cells.size - 1], @route.exit)

// For each dug cell, a number that gets smaller on the way back to the entrance.
spec data Depths { of: List<Int> }

spec fn leads_back(came_from: [Int?], entrance: Int, depths: Depths) -> Bool {
  depths.of.size == came_from.size
    and (every depth in depths.of { depth >= 0 })
    and every cell, link in came_from {
      if link is some(behind) {
        0 <= behind < came_from.size
          and (behind == entrance or came_from[behind] is not none)
          and depths.of[behind] < depths.of[cell]
      }
    }
}

spec fn Depths.after_step(self, from: Int, to: Int) -> Depths {
  if not (0 <= from < @of.size and 0 <= to < @of.size) { return self }
  Depths { of: @of.with_item_at(to, @of[from] + 1) }
}

spec fn joins_only_neighbors(grid: Grid, came_from: [Int?]) -> Bool {
  came_from.size == grid.width * grid.height and every cell, link in came_from {
    if link is some(behind) { grid.are_side_by_side(behind, cell) }
  }
}

spec fn is_laid(cells: [Int], came_from: [Int?]) -> Bool {
  cells.size > 0
    and (every cell in cells { 0 <= cell < came_from.size })
    and came_from[cells[0]] is none
    and every i in 1..cells.size { came_from[cells[i]] == cells[i - 1] }
}

// Makes a maze whose only passage is the route. Returns none unless the route goes a step at a time
// from border to border, through every dark cell, and never repeats a cell.
pub fn Maze.new(picture: Picture, route: Route) -> Maze? {
  claim if result is some(maze) { maze.route == route and maze.grid == picture.cells() }
  claim if result is some(maze) {
    every cell in 0..maze.grid.size() {
      if picture.darkens(cell) { route.cells.has(cell) }
    }
  }

  grid = picture.cells()
  cells = route.cells
  if cells.size < 2 or cells.any(cell => not (0 <= cell < grid.size())) { return none }
  if grid.beside(cells[0], route.entrance) is not none { return none }
  if grid.beside(route.last_cell(), route.exit) is not none { return none }

  var came_from = List<Int?>.filled(grid.size(), none)
  spec var depths = Depths { of: range_list(0, came_from.size) }
  for i in 1..cells.size {
    invariant every cell in 0..came_from.size {
      if came_from[cell] is not none { cells.has(cell) }
    }

    if cells[i] == cells[0] or came_from[cells[i]] is not none { return none }
    if grid.distance(cells[i - 1], cells[i]) != 1 { return none }
    came_from[cells[i]] = cells[i - 1]
    spec depths = depths.after_step(cells[i - 1], cells[i])
  }

  for cell in 0..grid.size() {
    if picture.is_dark_cell(cell) and cell != cells[0] and came_from[cell] is none { return none }
  }

  Maze { grid, route, came_from, depths: proof_only(depths) }
}

// Returns the cell before this one on the way from the entrance.
pub fn Maze.before(self, cell: Int) -> Int? { try @came_from.get(cell) }

// Whether there's a passage between two cells. Wherever there isn't, the maze has a wall.
pub fn Maze.is_open(self, a: Int, b: Int) -> Bool { @before(a) == b or @before(b) == a }

// The outer wall is open only where the route enters and leaves.
pub fn Maze.has_wall(self, cell: Int, side: Side) -> Bool {
  if @grid.beside(cell, side) is some(neighbor) { return not @is_open(cell, neighbor) }
  (cell, side) != (@route.cells[0], @route.entrance)
    and (cell, side) != (@route.last_cell(), @route.exit)
}

pub fn Maze.is_dug(self, cell: Int) -> Bool { cell == @route.cells[0] or @before(cell) is not none }

// Returns a flag for each cell, which is set if it's on the route.
pub fn Maze.route_flags(self) -> List<Bool> {
  var flags = List.filled(@grid.size(), false)
  for cell in @route.cells { flags[cell] = true }
  flags
}

// Opens a passage into a cell that's still walled on all sides.
pub fn Maze.dig(edit self, from: Int, to: Int) {
  require @is_dug(from), not @is_dug(to), @grid.distance(from, to) == 1
  claim @route == old @route and @grid == old @grid

  @came_from[to] = from
  @depths = proof_only(@depths.after_step(from, to))
}

// A way through open passages from the entrance to the exit, which never repeats a cell.
pub spec fn Maze.is_solution(self, walk: [Int]) -> Bool {
  walk.size > 0
    and walk[0] == @route.cells[0]
    and walk[walk.size - 1] == @route.cells[@route.cells.size - 1]
    and (every i in 1..walk.size { @is_open(walk[i - 1], walk[i]) })
    and every j in 0..walk.size {
      every i in 0..j { walk[i] != walk[j] }
    }
}

// A way through open passages from the entrance to this cell.
pub spec fn Maze.is_way_to(self, cell: Int, walk: [Int]) -> Bool {
  walk.size > 0
    and walk[0] == @route.cells[0]
    and walk[walk.size - 1] == cell
    and every i in 1..walk.size { @is_open(walk[i - 1], walk[i]) }
}

// Follows `came_from` back from a cell, and returns the cells that it passes, entrance first.
pub spec fn Maze.way_to(self, cell: Int) -> [Int] {
  decreases @depths.of.get(cell) else 0

  if @came_from.get(cell) is some(some(behind)) { @way_to(behind) + [cell] } else { [cell] }
}

// Whatever has been dug can be walked into from the entrance.
pub proof fn dug_cells_can_be_reached(maze: Maze, cell: Int) {
  require maze.is_dug(cell)
  claim maze.is_way_to(cell, maze.way_to(cell))
  decreases maze.depths.of.get(cell) else 0

  if maze.before(cell) is some(behind) { dug_cells_can_be_reached(maze, behind) }
}

// No passage jumps over a cell, cuts a corner or wraps around the grid's edge.
pub proof fn passages_join_neighbors(maze: Maze, a: Int, b: Int) {
  claim if maze.is_open(a, b) { maze.grid.are_side_by_side(a, b) }
}

// Inside the maze, there's a wall exactly where there's no passage.
pub proof fn walls_match_passages(maze: Maze, cell: Int, side: Side, neighbor: Int) {
  require maze.grid.touches(cell, side, neighbor)
  claim maze.has_wall(cell, side) == not maze.is_open(cell, neighbor)
}

// The outer wall has just two gaps, which are at the two ends of the route.
pub proof fn has_two_doors(maze: Maze, cell: Int, side: Side) {
  require maze.grid.has(cell), maze.grid.is_at_border(cell, side)

  spec first = maze.route.cells[0]
  spec last = maze.route.cells[maze.route.cells.size - 1]
  claim first != last
  claim maze.has_wall(cell, side)
    == not ((cell == first and side == maze.route.entrance)
      or (cell == last and side == maze.route.exit))
}

// Whatever has been dug, the route solves the maze, and nothing else does.
pub proof fn has_one_solution(maze: Maze, walk: [Int]) {
  claim maze.is_solution(walk) == (walk == maze.route.cells)

  if maze.is_solution(walk) {
    // Like the route, it only ever moves away from the entrance.
    leads_away(maze, walk, walk.size - 1)
    meet_only_if_equal(walk, maze.route.cells, maze.came_from)
  }
}

// The same, for someone who sees only the walls. She goes in by one gap and out by the other, and
// leaves each cell of her walk by a side that has no wall.
pub proof fn walls_leave_one_solution(maze: Maze, walk: [Int], way_in: Side, sides: [Side]) {
  spec grid = maze.grid
  spec last = walk.size - 1

  require walk.size > 0, sides.size == walk.size, every cell in walk { grid.has(cell) }
  require grid.is_at_border(walk[0], way_in), grid.is_at_border(walk[last], sides[last])
  require walk[0] != walk[last] or way_in != sides[last]
  require every i in 0..last { grid.touches(walk[i], sides[i], walk[i + 1]) }
  require every j in 0..walk.size {
    every i in 0..j { walk[i] != walk[j] }
  }

  require not maze.has_wall(walk[0], way_in),
    every i in 0..walk.size { not maze.has_wall(walk[i], sides[i]) }

  claim walk == maze.route.cells or walk.reversed() == maze.route.cells

  has_two_doors(maze, walk[0], way_in)          // So she starts at one end of the route,
  has_two_doors(maze, walk[last], sides[last])  // and finishes at the other.
  prove every i in 1..walk.size { maze.is_open(walk[i - 1], walk[i]) } by {
    walls_match_passages(maze, walk[i - 1], sides[i - 1], walk[i])
  }

  has_one_solution(maze, walk)
  has_one_solution(maze, walk.reversed())
}

// A solution can't step toward the entrance, since that would be back to the cell that it just
// left.
proof fn leads_away(maze: Maze, walk: [Int], last: Int) {
  require maze.is_solution(walk), 0 <= last < walk.size
  claim is_laid(walk[..last + 1], maze.came_from)

  if last > 0 { leads_away(maze, walk, last - 1) }
}

// Two ways to one cell are the same, as each is found by following `came_from` back from there.
proof fn meet_only_if_equal(a: [Int], b: [Int], came_from: [Int?]) {
  require is_laid(a, came_from), is_laid(b, came_from), a[a.size - 1] == b[b.size - 1]
  claim a == b

  if a.size > 1 and b.size > 1 {
    meet_only_if_equal(a[..a.size - 1], b[..b.size - 1], came_from)
  }
}
