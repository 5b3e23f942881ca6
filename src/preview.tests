import ./design
import ./grid { Side }
import ./samples { Noise }

test "the preview shows and counts just the light cells that the route uses" (noise: Noise) {
  hidden = noise.picture()
  made = design.make(hidden, noise.seed)
  shown = of(hidden, made).text().lines().map(line => "{line}")

  var dark = 0, light = 0
  rows = noise.text()
  for y, row in rows.lines().flat_map(line => [line, line]) {
    var expected = ""
    for x in 0..2 * row.size {
      if row[x / 2] == '#' {
        expected += "#"
        dark += 1
      } else if made.route.cells.has(y * 2 * row.size + x) {
        expected += "+"
        light += 1
      } else {
        expected += "."
      }
    }

    expect shown[y] == expected
  }

  expect shown.has("Dark cells on the route (#): {dark}")
  expect shown.has("Light cells on the route (+): {light}")
}

test "a turn rate is printed to the nearest whole percent" {
  expect describe(Turns { steps: 1, turns: 0 }) == "0% of 1 step"
  expect describe(Turns { steps: 3, turns: 1 }) == "33% of 3 steps"
  expect describe(Turns { steps: 3, turns: 2 }) == "67% of 3 steps"
  expect describe(Turns { steps: 2000, turns: 1000 }) == "50% of 2,000 steps"
  expect describe(Turns {}) == "none, since there's no room for any"
}

// Walks the whole maze by its walls and a compass, and returns the turns on the route and off it.
fn turns_by_walking(made: Maze) -> (Turns, Turns) {
  route = Set.of(made.route.cells)
  var on = Turns {}, off = Turns {}
  var waiting: List<(Int, Side?)> = [(made.route.cells[0], none)]
  while waiting.pop() is some((cell, heading)) {
    for side in Side.all {
      next = made.grid.beside(cell, side) else continue
      if made.has_wall(cell, side) or side.opposite() == heading { continue }
      waiting.push((next, side))
      if heading is none or route.has(cell) != route.has(next) { continue }

      edit tally = if route.has(cell) { on } else { off }
      tally.steps += 1
      if side != heading { tally.turns += 1 }
    }
  }

  (on, off)
}

fn expect_rate(line: Str, label: Str, tally: Turns) {
  rate = line.strip_prefix(label) else panic("the line has the wrong label")
  if tally.steps == 0 {
    expect rate == "none, since there's no room for any"
    return
  }

  (digits, rest) = rate.cut('%')
  percent = digits.to_int() else panic("the rate isn't a number")
  expect 2 * (percent * tally.steps - 100 * tally.turns).abs() <= tally.steps
  expect rest == " of {tally.steps.with_noun("step", "steps")}"
}

test "the printed turn rates are those that a walk through the maze finds" (noise: Noise) {
  made = design.make(noise.picture(), noise.seed)
  text = of(noise.picture(), made).text()
  lines = text.lines().last_items(5).map(line => "{line}")
  (on, off) = turns_by_walking(made)
  expect lines[0] == "Maze: {2 * noise.width} by {2 * noise.height} cells"
  expect_rate(lines[3], "Turns on the route: ", on)
  expect_rate(lines[4], "Turns in false passages: ", off)
}
