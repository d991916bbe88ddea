// Stacks the layers of a paper doll, as premultiplied-alpha images with eight bits per channel.
//
// Index each garment once, as a Sprite. Then call `compose` for each frame, with a Layer that says
// where each one is.

pub module

// Neither a bad image nor a far-flung layer should be able to crash a game.
must only panic explicitly

import ./image
import ./pixel
import ./sprite

pub type Pixel = pixel.Pixel
pub type Image = image.Image
pub type BadImage = image.BadImage
pub type Sprite = sprite.Sprite

// A sprite with its top left corner at x and y, which may be anywhere on or off the canvas. A layer
// borrows its sprite, so it costs nothing to make new ones for each frame.
pub data Layer { sprite: read Sprite, x: Int = 0, y: Int = 0 }

// The canvas is drawn in bands of this many lines. A band stays in the cache while it gets all of
// its layers, and reads each sprite in one long run. Going a line at a time was nearly twice as
// slow.
const band_height = 32

// Redraws the whole canvas: the background, and then the layers, of which the first is at the back.
// The bands are shared among the idle cores.
pub fn compose(edit canvas: Image, layers: [Layer], background: Pixel = Pixel.transparent()) {
  claim never panics

  if canvas.pixels.is_empty() { return }

  width = canvas.width
  canvas.pixels.parallel_chunks(band_height * width, (start, edit band) => {
    compose_band(edit band, width, start / width, layers, background)
  })
}

simd fn compose_band(
  edit band: [Pixel],
  width: Size,
  top: Size,
  layers: [Layer],
  background: Pixel,
) {
  require width > 0

  band.fill(background)
  height = band.size / width
  for layer in layers {
    for y in 0..height {
      // This overflows only for a layer that's far above the canvas.
      row = Int(top + y).checked_sub(layer.y) else continue
      layer.sprite.draw_row(row, layer.x, edit band[y * width..(y + 1) * width])
    }
  }
}
