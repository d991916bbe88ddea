// A frame that remembers its layers, and so redraws only what has changed.

part change, proofs/changes, proofs/redrawing, proofs/showing

import ./look { Look }
import ./pixel { Pixel, stacked }
import ./placing { Parts, Placing, placings_at }
import ./proofs/grid { column_of, row_and_column, row_of, rows_of_band }
import ./proofs/ones { take_lowest }
import ./proofs/stacks { are_clear, clear_stack, opaque_stack, stack_joined, unseen_stack }
import ./rgba { has_pixel, is_premultiplied, is_valid_at }
import ./sprite { Sprite, block_size, tile_height }
import ./straight { is_straightened, straightened }
import ./tile {
  Piece, Tile, add_all, band_height, depict, has_column, is_untouched, pixels_at, tile_width,
}

// A sprite with its top left corner at x and y, which may be anywhere on or off the stage. Unlike a
// Layer it shares its sprite, so a stage can keep it until the next frame, and can tell at once
// that it's the same one, except in JavaScript.
pub data Prop { sprite: Frozen<Sprite>, x: Int = 0, y: Int = 0, look: Look = Look {} }

pub Prop is Placing {
  fn parts(self) -> Parts { Parts { sprite: @sprite, x: @x, y: @y, look: @look } }
  spec fn at(self, x: Int, y: Int) -> Pixel { @look.at(@sprite, x - @x, y - @y) }
}

// The bytes are always those of `props` over the background. Nothing else can change them.
pub type Stage {
  pub readonly width: Size,
  pub readonly height: Size,
  background: Pixel,
  props: List<Prop>,
  bytes: List<u8>,
} where bytes.size == 4 * width * height
  claim shows(@bytes, @width, @height, @props, @background)
  // What's wholly off the stage isn't kept, so the next frame can't spend time on it.
  claim every prop in @props { prop.is_on_stage(@width, @height) }

fn Prop.is_on_stage(self, width: Size, height: Size) -> Bool {
  -@sprite.width < @x < width and -@sprite.height < @y < height
}

// The bytes are the props' own pixels, each in its look, blended one at a time from back to front.
spec fn shows(bytes: [u8], width: Int, height: Int, props: [Prop], background: Pixel) -> Bool {
  every y in 0..height {
    every x in 0..width {
      has_pixel(bytes, y * width + x, stacked(placings_at(props, x, y), background))
    }
  }
}

// Makes a stage that shows just its background.
pub fn Stage.new(width: Size, height: Size, background: Pixel = Pixel.transparent()) -> Stage {
  require width * height <= Size.max_items() / 4
  claim never panics
  claim result.width == width and result.height == height
  claim result.background == background and result.props.is_empty()

  var bytes = List.filled(4 * width * height, u8(0))
  for i in 0..width * height {
    invariant every done in 0..i { has_pixel(bytes, done, background) }

    bytes.store_le32(4 * i, background.to_word())
  }

  Stage { width, height, background, props: [], bytes }
}

// Lends the frame's premultiplied red, green, blue and alpha bytes, without copying them.
pub fn Stage.rgba(self) -> [u8] {
  claim result.size == 4 * @width * @height
  claim shows(result, @width, @height, @props, @background)
  claim is_premultiplied(result)

  proof frame_is_premultiplied(@bytes, @width, @height, @props, @background)
  @bytes
}

// Makes a copy of the frame with straight alpha, for a PNG or a web canvas.
pub fn Stage.to_straight_rgba(self) -> List<u8> {
  claim is_straightened(result, @rgba())

  straightened(@rgba())
}

// Shows these props in place of the last ones. The first is at the back.
pub fn Stage.draw(edit self, props: [Prop]) {
  claim never panics
  claim @width == old @width and @height == old @height and @background == old @background

  // The last frame plays no part, though only what differs from it is redrawn.
  claim shows(@rgba(), @width, @height, props, @background)

  if @bytes.is_empty() { return }

  on_stage = props.filter(prop => prop.is_on_stage(@width, @height))
  change = Change.between(@props, on_stage, @width, @height)
  for k in 0..@width.ceil_div(tile_width) {
    invariant is_changed_up_to(@bytes, @width, k * tile_width, old @props, on_stage, @background)

    column = Column.new(on_stage, change, k * tile_width, @height)
    spec before = @bytes
    redraw(edit @bytes, @width, @height, column, @background)
    proof one_more_column(
      before, @bytes, @width, @height, column, change, @props, on_stage, @background,
    )
  }

  proof finish_changing(
    @bytes,
    @width,
    @height,
    @width.ceil_div(tile_width) * tile_width,
    @props,
    on_stage,
    @background,
  )
  proof shows_the_rest(@bytes, @width, @height, props, @background)
  @props = on_stage
}

// A frame and its change, as they lie on the column of tiles that starts at `left`. The pieces from
// `in_front` on haven't changed, and are in front of all that has.
type Column { left: Size, pieces: List<Piece>, in_front: Size, changed: List<Piece> }
  where in_front <= pieces.size

fn Column.new(props: [Prop], change: Change, left: Size, height: Size) -> Column {
  require change.same_in_front <= props.size
  claim result.left == left and result.is_of(props, change, height)

  var pieces = List<Piece>(), changed = List<Piece>()
  pieces.reserve(props.size)
  split = props.size - change.same_in_front
  add_all(edit pieces, props[..split], left, height)
  in_front = pieces.size
  spec behind = pieces
  add_all(edit pieces, props[split..], left, height)
  proof depict_both(behind, pieces, props, split, left, height)
  add_all(edit changed, change.props, left, height)
  Column { left, pieces, in_front, changed }
}

// Shares the rows that have changed among the idle cores.
fn redraw(edit bytes: [u8], width: Size, height: Size, column: Column, background: Pixel) {
  require column.left < width, bytes.size == 4 * width * height
  claim column.is_redrawn(old bytes, bytes, bytes.size, width, 0, background)

  (top, bottom) = rows_of(column.changed, height)
  proof other_rows_are_untouched(column, width, height, top, bottom)
  if top >= bottom {
    // No row has changed, so leaving them all alone counts as redrawing them.
    proof skip_lines(column, bytes, bytes, 0, height, width, 0, background)
    return
  }

  redraw_rows(edit bytes[4 * width * top..4 * width * bottom], width, top, column, background)
  proof rows_are_enough(column, old bytes, bytes, width, height, top, bottom, background)
}

// The first of a stage's rows that the pieces are on, and the one after their last.
fn rows_of(pieces: [Piece], height: Size) -> (Int, Int) {
  claim result.0 >= 0 and result.1 <= height
  claim every piece in pieces {
    result.0 <= max(piece.top(), 0) and result.1 >= min(piece.bottom(), height)
  }

  top = max(pieces.map(piece => piece.top()).min() else height, 0)
  bottom = min(pieces.map(piece => piece.bottom()).max() else 0, height)
  (top, bottom)
}

fn redraw_rows(edit rows: [u8], width: Size, top: Size, column: Column, background: Pixel) {
  require column.left < width, 4 * width <= rows.size, top <= Size.max_items()
  proved require rows.size % (4 * width) == 0
  claim column.is_redrawn(old rows, rows, rows.size, width, top, background)

  rows.parallel_chunks(4 * width * band_height, (start, edit band) => {
    invariant column.is_redrawn(old rows, rows, start, width, top, background)

    redraw_band(edit band, width, top + start / (4 * width), column, background)
    proof rows_of_band(start, band.size, 4 * width)
  })
}

fn redraw_band(edit band: [u8], width: Size, top: Size, column: Column, background: Pixel) {
  require column.left < width, top <= 2 * Size.max_items()
  claim column.is_redrawn(
    old band,
    band,
    band.size / (4 * width) * (4 * width),
    width,
    top,
    background,
  )

  (across, height) = (min(width - column.left, tile_width), band.size / (4 * width))
  var buffer = Tile.new()
  for y in 0..height by tile_height {
    invariant column.is_redrawn(
      old band,
      band,
      min(y, height) * (4 * width),
      width,
      top,
      background,
    )

    within = tile.blocks_within(across, height - y)
    stale = tile.visibly_touched(column.changed, column.pieces[column.in_front..], top + y, within)
    if stale.all(mask => mask == 0) {
      proof skip_lines(
        column,
        old band,
        band,
        y,
        min(y + tile_height, height),
        width,
        top,
        background,
      )
      continue
    }

    for k in 0..tile_height {
      prefetch_blocks(band, 4 * ((y + k) * width + column.left), stale[k] >> 1)
    }

    buffer.draw(column.pieces, top + y, stale, background)
    for k in 0..min(height - y, tile_height) {
      invariant column.is_redrawn(old band, band, (y + k) * (4 * width), width, top, background)

      start = 4 * ((y + k) * width + column.left)
      spec before = band
      write_blocks(buffer.line(k), stale[k] >> 1, edit band[start..start + 4 * across])
      proof one_more_line(
        column,
        old band,
        before,
        band,
        buffer.line(k),
        stale[k],
        y + k,
        width,
        top,
        background,
      )
    }
  }
}

// Another core probably wrote these bytes last, so they're fetched while the tile is being drawn.
inline fn prefetch_blocks(bytes: [u8], start: Int, blocks: u64) {
  var bits = blocks
  while bits != 0 {
    bytes.prefetch(start + 4 * block_size * bits.trailing_zeros())
    bits &= bits - 1
  }
}

// Writes the bytes of a line's blocks. The last one is cut short at the end of the bytes.
simd fn write_blocks(line: [Pixel], blocks: u64, edit bytes: [u8]) {
  require bytes.size <= 4 * line.size
  proved require bytes.size % 4 == 0
  claim are_written(line, blocks, old bytes, bytes)

  var bits = blocks
  while bits != 0 {
    proof take_lowest(blocks, bits)
    at = bits.trailing_zeros() * block_size
    if 4 * (at + block_size) <= bytes.size {
      write_pixels(line, at, block_size, edit bytes)
    } else if at < bytes.size / 4 {
      write_pixels(line, at, bytes.size / 4 - at, edit bytes)
    }

    bits &= bits - 1
  }
}

inline fn write_pixels(line: [Pixel], at: Size, count: Size, edit bytes: [u8]) {
  proved require 4 * (at + count) <= bytes.size <= 4 * line.size
  claim every j in 0..bytes.size {
    bytes[j]
      == if 4 * at <= j < 4 * (at + count) { byte_of(line[j / 4], j % 4) } else { (old bytes)[j] }
  }

  for i in 0..count { bytes.store_le32(4 * (at + i), line[at + i].to_word()) }
}
