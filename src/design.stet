// Turns a picture into a finished maze. The same picture and seed always give the same one.
import random
import ./disguise
import ./maze { Maze }
import ./picture { Picture }
import ./route

pub fn make(picture: Picture, seed: Int) -> Maze {
  // The maze has twice the picture's resolution, so the claims below leave out no part of it.
  claim result.grid.width == 2 * picture.pixels.width
    and result.grid.height == 2 * picture.pixels.height

  claim result.grid == picture.cells()
  claim every cell in 0..result.grid.size() {
    if picture.darkens(cell) { result.route.cells.has(cell) }
  }

  claim every cell in 0..result.grid.size() { result.is_dug(cell) }

  var rng = random.new(seed)
  bare = Maze.new(picture, route.wind(picture, edit rng)) else panic("the route breaks a rule")
  maze = disguise.fill(bare, edit rng)
  for cell in 0..maze.grid.size() {
    if not maze.is_dug(cell) { panic("a cell is walled off") }
  }

  maze
}
