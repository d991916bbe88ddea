// Small garments and pictures, for the tests that are worked by hand.

import ./image { Image }
import ./pixel { Pixel }
import ./sprite { Sprite }

pub type Rgba = [u8; 4]

pub const red = Pixel.from_straight(255, 0, 0)
pub const blue = Pixel.from_straight(0, 0, 255)

pub fn grey(alpha: u8) -> Pixel { Pixel.from_straight(100, 100, 100, alpha) }

// The pixel that has these premultiplied channels.
pub fn pixel_from(rgba: Rgba) -> Pixel { Image.from_rgba(1, 1, rgba).pixels[0] }

// A garment that's one colour all over.
pub fn patch(width: u8, height: u8, colour: Pixel) -> Frozen<Sprite> {
  Frozen.of(Sprite.new(Image.filled_by(width, height, (_, _) => colour)))
}

// Shows a frame's rows, with a letter for each pixel.
pub fn sketch(rgba: [u8], width: Size) -> Text {
  letters = rgba.chunks(4).map(found => {
    if found == red.rgba() { "R" } else if found == blue.rgba() { "B" } else { "." }
  })

  letters.chunks(width).map(row => row.join("")).join(" ")
}
