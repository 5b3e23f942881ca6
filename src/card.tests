test "a card's size is two whole numbers from 20 to 1000" {
  expect Card.read("105x148") == Card { width: 105, height: 148 }
  expect Card.read("20x1000") == Card { width: 20, height: 1000 }
  expect Card.read(each("19x20", "20x19", "1001x20", "20x1001", "99999999999999999999x20")) is none
  expect Card.read(each("", "105", "105x", "x148", "105X148", "105x148x3", "105 x 148")) is none
  expect Card.read(each("105.0x148", "+105x148", "105x-148", "105x148mm", "1e2x148")) is none
}

test "the narrowest cell is from 1 to 20, with one decimal place at most" {
  (text, tenths) = each(("1", 10), ("1.0", 10), ("2.2", 22), ("19.9", 199), ("20.0", 200))
  expect MinCell.read(text)?.width == Millimeters.units(tenths)
}

test "any other narrowest cell is refused" {
  expect MinCell.read(each("0", "0.9", "20.1", "-2", "99999999999999999999")) is none
  expect MinCell.read(each("", "2.25", "2.50", "2.", ".5", "2,5", "2.x", "+2", "1e1", "2mm"))
    is none
}

// A slow model, from the ticket's words. It tries every size in turn, and counts cells in tenths.
fn has_room(side: Int, pixels: Int, cell: Int) -> Bool {
  50 + 2 * cell + pixels * 2 * cell + 2 * cell + 50 <= side * 10
}

fn last_from(first: Int, holds: fn(Int) -> Bool) -> Int {
  var last = first
  while holds(last + 1) { last += 1 }
  last
}

fn expect_as_modeled(card: Card, picture: Grid, margin: Margin, min_cell: CellLimit) {
  (across, down) = (picture.width + 2 * margin, picture.height + 2 * margin)
  if not has_room(card.width, across, min_cell.units)
      or not has_room(card.height, down, min_cell.units) {
    smallest = CardTooSmall {
      width: last_from(19, side => not has_room(side, across, min_cell.units)) + 1,
      height: last_from(19, side => not has_room(side, down, min_cell.units)) + 1,
    }

    _ = Layout.new(card, picture, margin, min_cell) catch refusal {
      expect refusal == smallest
      return
    }

    panic("a card that's too small was taken")
  }

  scale = last_from(1, times => {
    has_room(card.width, times * picture.width + 2 * margin, min_cell.units)
      and has_room(card.height, times * picture.height + 2 * margin, min_cell.units)
  })

  cell = last_from(min_cell.units, tenths => {
    has_room(card.width, scale * picture.width + 2 * margin, tenths)
      and has_room(card.height, scale * picture.height + 2 * margin, tenths)
  })

  pixels = Grid {
    width: last_from(0, count => has_room(card.width, count, cell)),
    height: last_from(0, count => has_room(card.height, count, cell)),
  }

  expect Layout.new(card, picture, margin, min_cell)
    == Layout { card, scale, cell: Millimeters.units(cell), pixels }
}

type Length = Int where 1 <= it <= 40

test "a layout is the one that trying every size finds" (
  card: Card,
  width: Length,
  height: Length,
  margin: Margin,
  min_cell: CellLimit,
) {
  picture = Grid { width, height }
  expect_as_modeled(card, picture, margin, min_cell)

  // Most wide margins and cells fit no card, so narrow ones are tried too.
  expect_as_modeled(card, picture, margin % 4, min_cell)
  expect_as_modeled(card, picture, margin % 4, 1.3)
}

test "an exact fit counts, either way" {
  (wide, tall) = (Grid { width: 11, height: 2 }, Grid { width: 2, height: 11 })
  expect Layout.new(Card { width: 76, height: 59 }, wide, 1, 2.2).cell == 2.2
  expect Layout.new(Card { width: 59, height: 76 }, tall, 1, 2.2).cell == 2.2
  expect Layout.new(Card { width: 75, height: 59 }, wide, 1, 2.2) fails CardTooSmall {
    width: 76,
    height: 37,
  }

  expect Layout.new(Card { width: 59, height: 75 }, tall, 1, 2.2) fails CardTooSmall {
    width: 37,
    height: 76,
  }
}

test "the card that's needed is never under 20 mm, but may be over 1000" {
  card = Card { width: 20, height: 20 }
  expect Layout.new(card, Grid { width: 9, height: 1 }, 0, 1) fails CardTooSmall {
    width: 32,
    height: 20,
  }

  expect Layout.new(card, Grid { width: 1, height: 2 }, 100, 20) fails CardTooSmall {
    width: 8130,
    height: 8170,
  }
}
