// Joins a picture's separate dark patches into one shape.
import ./grid { Side }
import ./picture { Picture }

// Returns a flag for each pixel, which is set if it's dark or part of a bridge between patches.
//
// The shape grows from the first patch, each time by the shortest bridge to a patch that's still
// apart. That's Dijkstra's search, in which every pixel that joins the shape becomes a new source.
pub fn join(picture: Picture) -> List<Bool> {
  pixels = picture.pixels
  first = picture.is_dark.find(true) else panic("a picture has something dark")
  var is_joined = List.filled(pixels.size(), false)
  var gap = List.filled(pixels.size(), Int.max_value())  // light pixels on the way from the shape
  var reached_from = List<Int>.filled(pixels.size(), first)
  var queue = Heap<(Int, Int)>()

  gap[first] = 0
  queue.push((0, first), is_nearer)
  while queue.pop(is_nearer) is some((distance, pixel)) {
    if distance > gap[pixel] { continue }

    if picture.is_dark[pixel] and not is_joined[pixel] {
      var bridge = pixel
      while not is_joined[bridge] {
        is_joined[bridge] = true
        gap[bridge] = 0
        queue.push((0, bridge), is_nearer)
        bridge = reached_from[bridge]
      }

      continue
    }

    for side in Side.all {
      next = pixels.beside(pixel, side) else continue
      further = if picture.is_dark[next] { distance } else { distance + 1 }
      if further < gap[next] {
        gap[next] = further
        reached_from[next] = pixel
        queue.push((further, next), is_nearer)
      }
    }
  }

  is_joined
}

fn is_nearer(a: (Int, Int), b: (Int, Int)) -> Bool { a < b }
