// Stacks the layers of a paper doll, as premultiplied-alpha images with eight bits per channel.
//
// Index each garment once, as a Sprite. Then draw each frame on a Stage, with a Prop that says
// where each one is, and what Look it has. For a single picture, `compose` draws Layers on an
// Image.

pub module

// Neither a bad image nor a far-flung layer should be able to crash a game.
must not panic

part proofs/compose

import ./image
import ./look
import ./pixel { stacked }
import ./placing { Parts, Placing, placings_at }
import ./proofs/grid { column_of, row_of, rows_of_band }
import ./rgba
import ./sprite { tile_height }
import ./stage
import ./tile { Piece, Tile, band_height, depict, pixels_at, tile_width }

pub type Pixel = pixel.Pixel
pub type Image = image.Image
pub type BadImage = rgba.BadImage
pub type Sprite = sprite.Sprite
pub type Look = look.Look
pub type Prop = stage.Prop
pub type Stage = stage.Stage

// A sprite with its top left corner at x and y, which may be anywhere on or off the canvas. A layer
// borrows its sprite, so it costs nothing to make new ones for each frame.
//
// It's declared here since a game couldn't give an alias a trait of its own.
pub data Layer { sprite: read Sprite, x: Int = 0, y: Int = 0, look: Look = Look {} }

pub Layer is Placing {
  fn parts(self) -> Parts { Parts { sprite: @sprite, x: @x, y: @y, look: @look } }
  spec fn at(self, x: Int, y: Int) -> Pixel { @look.at(@sprite, x - @x, y - @y) }
}

// Redraws the whole canvas: the background, and then the layers, of which the first is at the back.
pub fn compose(edit canvas: Image, layers: [Layer], background: Pixel = Pixel.transparent()) {
  claim never panics
  claim canvas.width == old canvas.width and canvas.height == old canvas.height

  // Every pixel is the layers' own, each in its look, blended one at a time from back to front.
  // What the canvas held plays no part, and nor does any pixel of a layer that's off it.
  claim every y in 0..canvas.height {
    every x in 0..canvas.width {
      canvas.get(x, y) == stacked(layers_at(layers, x, y), background)
    }
  }

  if canvas.pixels.is_empty() { return }

  (width, height) = (canvas.width, canvas.height)
  for column in 0..width.ceil_div(tile_width) {
    // The columns of tiles to the left are finished.
    invariant shows_up_to(canvas.pixels, width, column * tile_width, layers, background)

    left = column * tile_width
    var pieces = List<Piece>()
    tile.add_all(edit pieces, layers, left, height)
    spec before = canvas.pixels
    compose_column(edit canvas.pixels, width, left, pieces, background)
    proof one_more_column(before, canvas.pixels, width, height, left, pieces, layers, background)
  }

  proof shows_all(
    canvas.pixels,
    width,
    height,
    width.ceil_div(tile_width) * tile_width,
    layers,
    background,
  )
}

// The pixel that each layer has at the canvas's x and y.
pub spec fn layers_at(layers: [Layer], x: Int, y: Int) -> [Pixel] { placings_at(layers, x, y) }

// Shares the bands of the column of tiles that starts at `left` among the idle cores.
fn compose_column(
  edit pixels: [Pixel],
  width: Size,
  left: Size,
  pieces: [Piece],
  background: Pixel,
) {
  require left < width, width <= pixels.size
  proved require pixels.size % width == 0
  claim is_composed(old pixels, pixels, pixels.size, width, left, 0, pieces, background)

  pixels.parallel_chunks(band_height * width, (start, edit band) => {
    invariant is_composed(old pixels, pixels, start, width, left, 0, pieces, background)

    compose_band(edit band, width, left, start / width, pieces, background)
    proof rows_of_band(start, band.size, width)
  })
}

// Draws the part of a band that's in the column of tiles which starts at `left`.
fn compose_band(
  edit band: [Pixel],
  width: Size,
  left: Size,
  top: Size,
  pieces: [Piece],
  background: Pixel,
) {
  require left < width, top <= Size.max_items()
  claim is_composed(old band, band, band.size / width * width, width, left, top, pieces, background)

  (across, height) = (min(width - left, tile_width), band.size / width)
  var buffer = Tile.new()
  for y in 0..height by tile_height {
    buffer.draw(pieces, top + y, tile.blocks_within(across, height - y), background)
    for k in 0..min(height - y, tile_height) {
      start = (y + k) * width + left
      spec before = band
      band[start..start + across].copy_from(buffer.line(k)[..across])
      proof one_more_line(
        old band,
        before,
        band,
        buffer.line(k),
        y + k,
        width,
        left,
        top,
        pieces,
        background,
      )
    }
  }
}
