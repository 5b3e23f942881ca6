// Pictures that several modules' tests use.
import random
import ./grid { Grid }
import ./picture { Picture }

pub type Length = Int where 1 <= it <= 12
pub type Percent = Int where 0 <= it <= 100

// A picture of random pixels, at least one of which is dark.
pub data Noise { width: Length, height: Length, darkness: Percent, seed: u32 }

pub fn Noise.text(self) -> Text {
  var rng = random.new(@seed)
  pixels = Grid { width: @width, height: @height }
  always_dark = rng.below(pixels.size())
  pixels.draw(pixel => if pixel == always_dark or rng.below(100) < @darkness { '#' } else { '.' })
}

pub fn Noise.picture(self) -> Picture { picture.parse(@text()) }

pub const heart: [u8] = embed "../examples/heart.txt"
pub const initials: [u8] = embed "../examples/initials.txt"
