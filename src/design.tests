import ./grid { Side }
import ./picture
import ./samples { Noise }
import ./turns

fn Maze.ways_out(self, cell: Int) -> List<Int> {
  Side.all.filter_map(side => @grid.beside(cell, side)).filter(next => @is_open(cell, next))
}

test "every cell can be reached, and by only one way" (noise: Noise) {
  made = make(noise.picture(), noise.seed)
  var seen = Set<Int>(), waiting: List<(Int, Int)> = [(made.route.cells[0], -1)]
  while waiting.pop() is some((cell, behind)) {
    expect not seen.has(cell)
    seen.add(cell)
    for next in made.ways_out(cell) {
      if next != behind { waiting.push((next, cell)) }
    }
  }

  expect seen.size == made.grid.size()
}

// A stroke of one pixel, whose route has little choice of where to turn, on a roomy background.
fn stroke() -> Text {
  blank = "{".".repeat(30)}\n".repeat(6)
  "{blank}..{"#".repeat(26)}\n{blank}"
}

fn expect_like_turns(made: Maze) {
  on_route = turns.on_route(made).rate() else panic("the route has steps")
  off_route = turns.off_route(made).rate() else panic("the background has steps")
  expect (on_route - off_route).abs() <= 0.05
}

test "false passages turn about as often as the route" {
  hidden = picture.parse(each(samples.heart, samples.initials, stroke().bytes))
  expect_like_turns(make(hidden, each(0..10)))
}

test "a vast background can be as straight as the way to a lone dot" {
  blank = "{".".repeat(121)}\n".repeat(60)
  made = make(picture.parse("{blank}{".".repeat(60)}#\n{blank}"), 1)
  expect_like_turns(made)
}

test "false passages are long, and the route has many forks" {
  made = make(picture.parse(each(samples.heart, samples.initials)), each(0..5))
  background = made.grid.size() - made.route.cells.size
  dead_ends = List.filled_by(made.grid.size(), cell => made.ways_out(cell).size).count(n => n == 1)
  expect background >= 10 * dead_ends
  expect made.route.cells.count(cell => made.ways_out(cell).size > 2) >= 15
}

test "the seed chooses the maze" {
  hidden = picture.parse(samples.heart)
  expect make(hidden, 1).route == make(hidden, 1).route
  expect make(hidden, 1).route != make(hidden, 2).route
}
