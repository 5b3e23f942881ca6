import ./design
import ./samples { Noise }

test "the preview shows and counts just the light cells that the route uses" (noise: Noise) {
  hidden = noise.picture()
  made = design.make(hidden, noise.seed)
  shown = of(hidden, made).text().lines().map(line => "{line}")

  var dark = 0, light = 0
  rows = noise.text()
  for y, row in rows.lines().flat_map(line => [line, line]) {
    var expected = ""
    for x in 0..2 * row.size {
      if row[x / 2] == '#' {
        expected += "#"
        dark += 1
      } else if made.route.cells.has(y * 2 * row.size + x) {
        expected += "+"
        light += 1
      } else {
        expected += "."
      }
    }

    expect shown[y] == expected
  }

  expect shown.has("Dark cells on the route (#): {dark}")
  expect shown.has("Light cells on the route (+): {light}")
}
