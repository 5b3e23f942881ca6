// Measures how often passages turn.
import ./maze { Maze }

pub data Turns { steps: Int = 0, turns: Int = 0 }

// Whether a walk through these three cells changes direction at the middle one.
pub fn is_turn(a: Int, b: Int, c: Int) -> Bool { b - a != c - b }

pub fn Turns.add(edit self, has_turned: Bool) {
  @steps += 1
  if has_turned { @turns += 1 }
}

// The share of steps that turn, or none if there are no steps to judge by.
pub fn Turns.rate(self) -> F64? {
  if @steps == 0 { none } else { F64(@turns) / F64(@steps) }
}

pub fn on_route(maze: Maze) -> Turns {
  cells = maze.route.cells
  var tally = Turns {}
  for i in 2..cells.size { tally.add(is_turn(cells[i - 2], cells[i - 1], cells[i])) }
  tally
}

// Counts each step from one false cell to the next, walking away from the route.
pub fn off_route(maze: Maze) -> Turns {
  is_on_route = maze.route_flags()
  var tally = Turns {}
  for cell in 0..maze.grid.size() {
    middle = maze.before(cell) else continue
    if is_on_route[middle] { continue }
    first = maze.before(middle) else panic("a false passage leads back to the route")
    tally.add(is_turn(first, middle, cell))
  }

  tally
}
