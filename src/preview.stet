// Shows what the shaded solution will look like, and how far it strays from the picture.
import ./grid { Grid }
import ./maze { Maze }
import ./picture { Picture }
import ./turns { Turns }

pub table Mark | symbol: Char {
  dark         | '#'
  borrowed     | '+'  // a light cell that the solution uses
  background   | '.'
}

pub type Preview {
  pub readonly grid: Grid,
  pub readonly marks: List<Mark>,
  route_turns: Turns,
  false_turns: Turns,
}

pub fn of(picture: Picture, maze: Maze) -> Preview {
  claim result.marks.size == maze.grid.size()
  claim every cell, mark in result.marks {
    (mark == :borrowed) == (maze.route.cells.has(cell) and not picture.darkens(cell))
  }

  grid = maze.grid
  var marks = List.filled(grid.size(), Mark.background)
  for cell in maze.route.cells {
    marks[cell] = if picture.is_dark_cell(cell) { :dark } else { :borrowed }
  }

  Preview { grid, marks, route_turns: turns.on_route(maze), false_turns: turns.off_route(maze) }
}

pub fn Preview.count(self, wanted: Mark) -> Int { @marks.count(mark => mark == wanted) }

pub fn Preview.text(self) -> Text {
  @grid.draw(cell => @marks[cell].symbol)
    + "\nMaze: {@grid.width} by {@grid.height} cells\n"
    + "Dark cells on the route (#): {@count(:dark)}\n"
    + "Light cells on the route (+): {@count(:borrowed)}\n"
    + "Turns on the route: {describe(@route_turns)}\n"
    + "Turns in false passages: {describe(@false_turns)}\n"
}

fn describe(tally: Turns) -> Text {
  rate = tally.rate() else return "none, since there's no room for any"
  "{(100.0 * rate).to_fixed(0)}% of {tally.steps.with_noun("step", "steps")}"
}
