import graph
import ./picture
import ./samples { Noise }

// Draws the joined shape with + for a bridge, and / between its rows.
fn joined(rows: Str) -> Text {
  hidden = picture.parse(rows.replace("/", "\n"))
  shape = join(hidden)
  drawing = hidden.pixels.draw(pixel => {
    if hidden.is_dark[pixel] { '#' } else if shape[pixel] { '+' } else { '.' }
  })

  drawing.lines().join("/")
}

test "one patch needs no bridge, even around a hole" {
  expect joined("###./#.#./###.") == "###./#.#./###."
}

test "a bridge crosses the narrowest gap" {
  expect joined("#....#/##..##/#....#") == "#....#/##++##/#....#"
}

test "a bridge can start from another bridge" {
  expect joined("#...#/...../...../..#..") == "#+++#/..+../..+../..#.."
}

test "patches that only touch at a corner are joined" { expect joined("#./.#") == "#+/.#" }

test "the shape is in one piece, and has every dark pixel" (noise: Noise) {
  hidden = noise.picture()
  shape = join(hidden)
  start = shape.find(true) else panic("the shape is empty")
  piece = graph.reachable<Int>([start], pixel => {
    Side.all.filter_map(side => hidden.pixels.beside(pixel, side)).filter(next => shape[next])
  })

  expect piece.size == shape.count(is_in => is_in)
  for pixel, is_dark in hidden.is_dark { expect shape[pixel] or not is_dark }
}
