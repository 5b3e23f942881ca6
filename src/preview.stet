// Shows what the shaded solution will look like, and how far it strays from the picture.
import ./card { Layout }
import ./grid { Grid }
import ./maze { Maze, has_one_solution }
import ./picture { Picture }
import ./turns { Turns }

pub table Mark | symbol: Char {
  dark         | '#'
  borrowed     | '+'  // a light cell that the solution uses
  background   | '.'
}

pub type Preview {
  pub readonly grid: Grid,
  pub readonly marks: List<Mark>,
  route_turns: Turns,
  false_turns: Turns,
}

pub fn of(picture: Picture, maze: Maze) -> Preview {
  // It has to be the picture that the maze was made from.
  proved require maze.grid == picture.cells()
  proved require every cell in 0..maze.grid.size() {
    if picture.darkens(cell) { maze.route.cells.has(cell) }
  }

  claim result.grid == maze.grid and result.marks.size == maze.grid.size()
  claim every cell, mark in result.marks { (mark == :dark) == picture.darkens(cell) }
  claim every cell, mark in result.marks {
    (mark == :borrowed) == (maze.route.cells.has(cell) and not picture.darkens(cell))
  }

  // The first count is of the picture's dark cells, and so is the number that the route visits.
  claim result.count(:dark) == range_list(0, maze.grid.size()).count(cell => picture.darkens(cell))
  claim result.count(:dark) == maze.route.cells.count(cell => picture.darkens(cell))
  claim result.count(:borrowed) == maze.route.cells.count(cell => not picture.darkens(cell))

  grid = maze.grid
  proof has_one_solution(maze, maze.route.cells)
  var marks = List.filled(grid.size(), Mark.background)
  for at, cell in maze.route.cells {
    spec done = maze.route.cells[..at]

    invariant every each, mark in marks {
      mark
        == if not done.has(each) {
          :background
        } else if picture.darkens(each) {
          :dark
        } else {
          :borrowed
        }
    }

    invariant marks.count(mark => mark == :dark) == done.count(each => picture.darkens(each))
    invariant marks.count(mark => mark == :borrowed)
      == done.count(each => not picture.darkens(each))

    marks[cell] = if picture.is_dark_cell(cell) { :dark } else { :borrowed }
  }

  Preview { grid, marks, route_turns: turns.on_route(maze), false_turns: turns.off_route(maze) }
}

pub fn Preview.count(self, wanted: Mark) -> Int { @marks.count(mark => mark == wanted) }

pub fn Preview.text(self, layout: Layout? = none) -> Text {
  card_line = if layout is some(on_card) { "Card: {on_card.summary()}\n" } else { "" }
  @grid.draw(cell => @marks[cell].symbol)
    + "\nMaze: {@grid.width} by {@grid.height} cells\n"
    + card_line
    + "Dark cells on the route (#): {@count(:dark)}\n"
    + "Light cells on the route (+): {@count(:borrowed)}\n"
    + "Turns on the route: {describe(@route_turns)}\n"
    + "Turns in false passages: {describe(@false_turns)}\n"
}

fn describe(tally: Turns) -> Text {
  rate = tally.rate() else return "none, since there's no room for any"
  "{(100.0 * rate).to_fixed(0)}% of {tally.steps.with_noun("step", "steps")}"
}
