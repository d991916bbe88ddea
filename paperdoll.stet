// Stacks the layers of a paper doll, as premultiplied-alpha images with eight bits per channel.
//
// Index each garment once, as a Sprite. Then call `compose` for each frame, with a Layer that says
// where each one is.

pub module

import ./image
import ./pixel
import ./sprite

pub type Pixel = pixel.Pixel
pub type Image = image.Image
pub type BadImage = image.BadImage
pub type Sprite = sprite.Sprite

// A sprite with its top left corner at x and y, which may be anywhere on or off the canvas. A layer
// borrows its sprite, so it costs nothing to make new ones for each frame.
pub data Layer { sprite: read Sprite, x: Int = 0, y: Int = 0 }

// Redraws the whole canvas: the background, and then the layers, of which the first is at the back.
pub fn compose(edit canvas: Image, layers: [Layer], background: Pixel = Pixel.transparent()) {
  if canvas.pixels.is_empty() { return }

  width = canvas.width
  for y in 0..canvas.height {
    compose_line(edit canvas.pixels[y * width..(y + 1) * width], y, layers, background)
  }
}

// A line gets all of its layers before the next is begun, so that it stays in the fastest cache.
simd fn compose_line(edit line: [Pixel], y: Size, layers: [Layer], background: Pixel) {
  line.fill(background)
  for layer in layers {
    // This overflows only for a layer that's far above the canvas.
    row = Int(y).checked_sub(layer.y) else continue
    layer.sprite.draw_row(row, layer.x, edit line)
  }
}
