// picture-maze PICTURE FOLDER [--seed N] [--card WxH [--min-cell MM]] [--margin N] [--save-picture]
import cli
import file_changes
import io
import ./card { Card, CardTooSmall, MinCell }
import ./design
import ./framing
import ./input { Input }
import ./messages { report }
import ./obstacles { InTheWay }
import ./picture { Margin, PictureError }
import ./picture_file { picture_name }
import ./preview
import ./saving
import ./svg

// Makes a maze whose solution draws a picture, and prints a preview of the solution.
data Options {
  picture: cli.FileOrDash,  // a text file with # for dark and . for light, or - for standard input
  folder: cli.File,         // where to save maze.svg and reveal.svg
  seed: Int = 1,            // each number gives its own maze
  card: Card?,              // the card's width and height in millimetres, as in 105x148
  min_cell: MinCell?,       // the card's narrowest cell, from 1 to 20 millimetres (2 by default)
  margin: Margin?,          // the fewest light pixels on each side, up to 100 (2 on a card)
  save_picture: Bool,       // also save the picture that the maze was made from, as picture.txt
} where min_cell is none or card is not none, "--min-cell needs --card"

Options is cli.Cli {
  picture as "PICTURE",
  folder as "FOLDER",
  seed as "--seed N",
  card as "--card WxH",
  min_cell as "--min-cell MM",
  margin as "--margin N",
  save_picture as "--save-picture"
}

// Only `save_all` changes files, so its claims cover the whole program.
claim never uses files except [files.read, saving.save_all]

fn run(options: Options) {
  // The picture is laid out with the card, the narrowest cell and the margin that she asked for.
  claim before framing.lay_out(_, size, min_cell, margin) {
    size == options.card and min_cell == options.min_cell and margin == options.margin
  }

  // Unless she asks for it, picture.txt isn't made or changed.
  claim before file_changes.with_uncommitted_file_in(_, name, _, _) {
    options.save_picture or name != picture_name
  }

  // If she does, it's the picture that the maze was made from.
  claim design.make.calls.size <= 1
  claim before saving.save_all(_, _, _, picture_text, _) {
    any design.make(made_from, _) returned _ {
      if options.save_picture { picture_text == made_from.text() }
    }
  }

  input = Input.read_from(options.picture.path(), needs_source: options.save_picture)
  typed = picture.parse(input.contents)
  (hidden, layout) = framing.lay_out(typed, options.card, options.min_cell, options.margin)
  maze = design.make(hidden, options.seed)
  shown = preview.of(hidden, maze)
  picture_text = if options.save_picture { hidden.text() } else { none }
  saving.save_all(
    options.folder,
    svg.draw_maze(maze, layout),
    svg.draw_reveal(maze, shown, layout),
    picture_text,
    input,
  )
  io.write_stdout(shown.text(layout))
}

fn main() -> u8 {
  options = cli.read<Options>("picture-maze") catch e { return cli.report(e) }
  run(options) catch e {
    return match e {
      PictureError(mistake) => report(1, mistake.message())
      CardTooSmall(needed) => report(1, needed.message())
      InTheWay(refusal) => report(2, refusal.message())
      io.Error(failure) => report(2, "{failure}")
    }
  }

  0
}
