import ./picture
import ./route { Route }

//   0 1 2 3
//   4 5 6 7
test "the route and the false passages are counted apart" {
  route = Route { cells: [0, 4, 5, 1], entrance: :north, exit: :north }
  var made = Maze.new(picture.parse("#."), route) else panic("the route is sound")
  expect off_route(made).rate() is none

  for (from, to) in [(5, 6), (6, 7), (7, 3), (6, 2)] { made.dig(from, to) }
  expect on_route(made) == Turns { steps: 2, turns: 2 }
  expect off_route(made) == Turns { steps: 3, turns: 2 }
}
