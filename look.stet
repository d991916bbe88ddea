// How a garment appears in one place where it's drawn.

import ./pixel { Pixel, scaled }
import ./sprite { Sprite }

const white: [u8; 3] = [255, 255, 255]

// Each colour of a pixel is multiplied by the dye's red, green or blue. The highlight is added to
// it, up to the pixel's alpha, and then all four channels are multiplied by the opacity. Each
// product is divided by 255 and rounded. Mirroring flips the whole image from left to right, within
// the same rectangle. The sprite itself is never altered.
pub data Look {
  dye: [u8; 3] = white,
  opacity: u8 = 255,
  is_mirrored: Bool = false,
  highlight: u8 = 0,
}

// The pixel at x and y of a copy of the sprite that has this look.
pub spec fn Look.at(self, sprite: Sprite, x: Int, y: Int) -> Pixel {
  @tinted(sprite.at(if @is_mirrored { sprite.width - 1 - x } else { x }, y))
}

// What the dye, the highlight and the opacity make of a pixel.
pub spec fn Look.tinted(self, pixel: Pixel) -> Pixel {
  opaque

  claim if @dye == white and @highlight == 0 and @opacity == 255 { result == pixel }
  claim if @opacity == 255 { result.alpha() == pixel.alpha() }
  claim if @opacity == 0 or pixel.alpha() == 0 { result == Pixel.transparent() }

  pixel.times(Pixel.opaque(@dye[0], @dye[1], @dye[2])).lit(@highlight).times(Pixel.white(@opacity))
}

// Each colour has two roundings, the dye's and the opacity's, with the highlight between them.
pub proof fn tinted_by_channel(look: Look, pixel: Pixel) {
  spec tinted = look.tinted(pixel)

  claim tinted.red()
    == scaled(min(scaled(pixel.red(), look.dye[0]) + look.highlight, pixel.alpha()), look.opacity)
  claim tinted.green()
    == scaled(min(scaled(pixel.green(), look.dye[1]) + look.highlight, pixel.alpha()), look.opacity)
  claim tinted.blue()
    == scaled(min(scaled(pixel.blue(), look.dye[2]) + look.highlight, pixel.alpha()), look.opacity)
  claim tinted.alpha() == scaled(pixel.alpha(), look.opacity)

  // No look makes a colour exceed its alpha, or makes a garment hide more than it did.
  claim max(tinted.red(), max(tinted.green(), tinted.blue())) <= tinted.alpha() <= pixel.alpha()
}
