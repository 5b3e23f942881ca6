// Gives the picture the margin or the card that she asked for.
import ./card { Card, Layout, MinCell }
import ./picture { Margin, Picture }

// Returns the picture to hide in the maze, and how the maze lies on the card, if there's one.
pub fn lay_out(
  typed: Picture,
  size: Card?,
  min_cell: MinCell?,
  margin: Margin?,
) -> (Picture, Layout?) {
  claim if succeeds { (result.1 is none) == (size is none) }
  claim if size is none and margin is none { succeeds and result.0 == typed }

  // A margin alone is exactly that wide.
  claim if size is none and margin is some(width) {
    succeeds
      and result.0.shows(typed.trimmed(), 1)
      and result.0.pixels.width == typed.trimmed().pixels.width + 2 * width
      and result.0.pixels.height == typed.trimmed().pixels.height + 2 * width
  }

  // A card is the one that she asked for, and has her whole picture with at least her margin.
  claim if succeeds and result.1 is some(layout) {
    spare_width = layout.pixels.width - layout.scale * typed.trimmed().pixels.width
    spare_height = layout.pixels.height - layout.scale * typed.trimmed().pixels.height
    layout.card == size
      and layout.cell >= (min_cell?.width else 2)
      and result.0.pixels == layout.pixels
      and result.0.shows(typed.trimmed(), layout.scale)
      and min(spare_width, spare_height) / 2 >= (margin else 2)
  }

  wanted = size else {
    width = margin else return (typed, none)
    return (typed.trimmed().with_margin(width), none)
  }

  trimmed = typed.trimmed()
  narrowest = min_cell else card.default_min_cell
  layout = Layout.new(wanted, trimmed.pixels, margin else card.default_margin, narrowest.width)
  (trimmed.centered_in(layout.pixels, layout.scale), layout)
}
