import ./samples { Noise }

fn doubled(text: Str) -> Text {
  picture = parse(text)
  picture.cells().draw(cell => if picture.is_dark_cell(cell) { '#' } else { '.' })
}

test "each pixel becomes two by two cells" {
  expect doubled("#..\n.##\n") == "##....\n##....\n..####\n..####\n"
}

test "short and empty lines are light to the end" {
  expect doubled("#\n\n #") == doubled("#.\n..\n.#\n")
}

test "other usual symbols, a byte-order mark and CR LF are understood" {
  expect doubled("\u{feff}Xx*@\r\n1█0 \r\n") == doubled("####\n##..\n")
}

test "a mistake is refused, and its column counts characters" {
  expect parse("##\n█.?") fails PictureError.unknown_symbol(2, 3)
  expect parse("\t#") fails PictureError.unknown_symbol(1, 1)
  expect parse([0xff]) fails PictureError.not_text
  expect parse(each("", "\n", ". .\n")) fails PictureError.nothing_dark
}

test "any bytes are either refused or a picture with something dark" (input: List<u8>) {
  picture = parse(input) catch _ { return }
  expect picture.is_dark.has(true)
}

test "trimming cuts the light from the sides, and keeps the light inside" {
  expect parse("\n.....\n..#..\n\n.#.#...\n\n").trimmed() == parse(".#.\n...\n#.#")
  expect parse(each("#", "..#", "#..", "\n\n#", "#\n\n\n")).trimmed() == parse("#")
}

test "a margin goes on all four sides" {
  expect parse("#.#").with_margin(0) == parse("#.#")
  expect parse("#.#").with_margin(1) == parse(".....\n.#.#.\n.....")
}

test "an enlarged picture is centered, with an odd pixel to the right and below" {
  expect parse("#.\n.#").centered_in(Grid { width: 7, height: 5 }, 2)
    == parse(".##....\n.##....\n...##..\n...##..\n.......")
}

test "a picture is written in full lines of # and ., however it was typed" {
  expect parse("X X").with_margin(1).text() == ".....\n.#.#.\n.....\n"
  expect parse("\u{feff}\r\n @█\r\n 1  x0\r\n\r\n").text() == "......\n.##...\n.#..#.\n......\n"
}

test "a written picture reads back the same, with all the light around it" (noise: Noise) {
  expect noise.picture().text() == noise.text()
  framed = noise.picture().with_margin(each(0, 1, 3))
  expect parse(framed.text()) == framed
}
