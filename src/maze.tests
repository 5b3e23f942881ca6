import random
import ./picture
import ./route
import ./samples { Noise }

// The picture's cells are numbered like this, and 0, 1, 4 and 5 are dark:
//   0 1 2 3
//   4 5 6 7
fn maze_along(cells: List<Int>) -> Maze? {
  Maze.new(picture.parse("#."), Route { cells, entrance: :north, exit: :north })
}

test "a route that breaks a rule is refused" {
  expect maze_along([0, 4, 5, 1]) is not none
  expect maze_along([]) is none
  expect maze_along([0, 4, 5, 6, 2]) is none     // misses a dark cell
  expect maze_along([0, 5, 4, 1]) is none        // steps diagonally
  expect maze_along([0, 1, 5, 4, 3]) is none     // wraps around
  expect maze_along([0, 4, 5, 1, 0]) is none     // returns to the entrance
  expect maze_along([0, 4, 5, 1, 2, 1]) is none  // repeats a cell
  expect maze_along([4, 0, 1, 5, 6, 2]) is none  // begins inside
  expect maze_along([1, 0, 4, 5]) is none        // ends inside
  expect maze_along([-4, 0, 4, 5, 1]) is none    // leaves the grid
}

test "digging opens one passage, both ways" {
  var maze = maze_along([0, 4, 5, 1]) else panic("the route is sound")
  expect not maze.is_open(5, 6) and not maze.is_dug(6)
  maze.dig(5, 6)
  expect maze.is_open(5, 6) and maze.is_open(6, 5) and maze.is_dug(6)
  expect not maze.is_open(6, 2) and not maze.is_open(0, 1)
}

test "every route that's wound is accepted" (noise: Noise) {
  var rng = random.new(noise.seed)
  expect Maze.new(noise.picture(), route.wind(noise.picture(), edit rng)) is not none
}
