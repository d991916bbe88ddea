// Stacks the layers of a paper doll, as premultiplied-alpha images with eight bits per channel.
//
// Index each garment once, as a Sprite. Then draw each frame on a Stage, with a Prop that says
// where each one is. For a single picture, `compose` draws Layers on an Image.

pub module

// Neither a bad image nor a far-flung layer should be able to crash a game.
must only panic explicitly

import ./image
import ./pixel
import ./sprite { tile_height }
import ./stage
import ./tile { Piece, Tile, band_height, tile_width }

pub type Pixel = pixel.Pixel
pub type Image = image.Image
pub type BadImage = image.BadImage
pub type Sprite = sprite.Sprite
pub type Prop = stage.Prop
pub type Stage = stage.Stage

// A sprite with its top left corner at x and y, which may be anywhere on or off the canvas. A layer
// borrows its sprite, so it costs nothing to make new ones for each frame.
pub data Layer { sprite: read Sprite, x: Int = 0, y: Int = 0 }

// Redraws the whole canvas: the background, and then the layers, of which the first is at the back.
pub fn compose(edit canvas: Image, layers: [Layer], background: Pixel = Pixel.transparent()) {
  claim never panics

  if canvas.pixels.is_empty() { return }

  (width, height) = (canvas.width, canvas.height)
  for left in 0..width by tile_width {
    var pieces = List<Piece>()
    for layer in layers {
      tile.add_pieces(edit pieces, layer.sprite, layer.x, layer.y, left, height)
    }

    canvas.pixels.parallel_chunks(band_height * width, (start, edit band) => {
      compose_band(edit band, width, left, start / width, pieces, background)
    })
  }
}

// Draws the part of a band that's in the column of tiles which starts at `left`.
fn compose_band(
  edit band: [Pixel],
  width: Size,
  left: Size,
  top: Size,
  pieces: [Piece],
  background: Pixel,
) {
  require left < width, top <= Size.max_items()

  (across, height) = (min(width - left, tile_width), band.size / width)
  var buffer = Tile.new()
  for y in 0..height by tile_height {
    buffer.draw(pieces, top + y, tile.blocks_within(across, height - y), background)
    for k in 0..min(height - y, tile_height) {
      start = (y + k) * width + left
      band[start..start + across].copy_from(buffer.line(k)[..across])
    }
  }
}
