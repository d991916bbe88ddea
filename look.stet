// How a garment appears in one place where it's drawn.

import ./pixel { Pixel }
import ./sprite { Sprite }

const white: [u8; 3] = [255, 255, 255]

// Each colour of a pixel is multiplied by the dye's red, green or blue, and then all four channels
// by the opacity. Each product is divided by 255 and rounded. Mirroring flips the whole image from
// left to right, within the same rectangle. The sprite itself is never altered.
pub data Look { dye: [u8; 3] = white, opacity: u8 = 255, is_mirrored: Bool = false }

// The pixel at x and y of a copy of the sprite that has this look.
pub spec fn Look.at(self, sprite: Sprite, x: Int, y: Int) -> Pixel {
  @tinted(sprite.at(if @is_mirrored { sprite.width - 1 - x } else { x }, y))
}

// What the dye and the opacity make of a pixel.
pub spec fn Look.tinted(self, pixel: Pixel) -> Pixel {
  opaque

  claim if @dye == white and @opacity == 255 { result == pixel }
  claim if @opacity == 255 { result.alpha() == pixel.alpha() }
  claim if @opacity == 0 or pixel.alpha() == 0 { result == Pixel.transparent() }

  pixel.times(Pixel.opaque(@dye[0], @dye[1], @dye[2])).times(Pixel.white(@opacity))
}
