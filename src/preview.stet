// Shows what the shaded solution will look like, and how far it strays from the picture.
import ./grid { Grid }
import ./picture { Picture }
import ./route { Route }

pub table Mark | symbol: Char {
  dark         | '#'
  borrowed     | '+'  // a light cell that the solution uses
  background   | '.'
}

pub type Preview { grid: Grid, marks: List<Mark> }

pub fn of(picture: Picture, route: Route) -> Preview {
  grid = picture.cells()
  var marks = List.filled(grid.size(), Mark.background)
  for cell in route.cells {
    marks[cell] = if picture.is_dark_cell(cell) { :dark } else { :borrowed }
  }

  Preview { grid, marks }
}

pub fn Preview.count(self, wanted: Mark) -> Int { @marks.count(mark => mark == wanted) }

pub fn Preview.text(self) -> Text {
  @grid.draw(cell => @marks[cell].symbol)
    + "\nMaze: {@grid.width} by {@grid.height} cells\n"
    + "Dark cells on the route (#): {@count(:dark)}\n"
    + "Light cells on the route (+): {@count(:borrowed)}\n"
}
