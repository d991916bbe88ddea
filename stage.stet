// A frame that remembers its layers, and so redraws only what has changed.

import ./pixel { Pixel }
import ./sprite { Sprite, block_size, tile_height }
import ./tile { Piece, Tile, band_height, tile_width }

// A sprite with its top left corner at x and y, which may be anywhere on or off the stage. Unlike a
// Layer it shares its sprite, so a stage can keep it until the next frame, and can tell at once
// that it's the same one.
pub data Prop { sprite: Frozen<Sprite>, x: Int = 0, y: Int = 0 }

// The bytes are always those of `props` over the background. Nothing else can change them.
pub type Stage {
  pub readonly width: Size,
  pub readonly height: Size,
  background: Pixel,
  props: List<Prop>,
  bytes: List<u8>,
} where bytes.size == 4 * width * height

// Makes a stage that shows just its background.
pub fn Stage.new(width: Size, height: Size, background: Pixel = Pixel.transparent()) -> Stage {
  require width * height <= Size.max_items() / 4

  Stage { width, height, background, props: [], bytes: background.rgba().repeat(width * height) }
}

// Lends the frame's premultiplied red, green, blue and alpha bytes, without copying them.
pub fn Stage.rgba(self) -> [u8] { @bytes }

// Shows these props in place of the last ones. The first is at the back.
pub fn Stage.draw(edit self, props: [Prop]) {
  claim never panics

  if @bytes.is_empty() { return }

  change = Change.between(@props, props)
  for left in 0..@width by tile_width {
    column = Column.new(props, change, left, @height)
    redraw(edit @bytes, @width, @height, column, @background)
  }

  @props = copy props
}

// What differs between two frames. A pixel that none of `props` touches has the same layers on it
// in both, in the same order. So does one that's hidden by the `same_in_front` that both end with.
type Change { props: List<Prop>, same_in_front: Size }

fn Change.between(before: [Prop], after: [Prop]) -> Change {
  claim result.same_in_front <= after.size

  same_in_front = after.common_suffix(before).size
  (gone, come) = (before[..before.size - same_in_front], after[..after.size - same_in_front])
  var props = List<Prop>()
  for depth in 0..max(gone.size, come.size) {
    if depth < min(gone.size, come.size) and gone[depth] == come[depth] { continue }
    if depth < gone.size { props.push(gone[depth]) }
    if depth < come.size { props.push(come[depth]) }
  }

  Change { props, same_in_front }
}

// A frame and its change, as they lie on the column of tiles that starts at `left`. The pieces from
// `in_front` on haven't changed, and are in front of all that has.
type Column { left: Size, pieces: List<Piece>, in_front: Size, changed: List<Piece> }
  where in_front <= pieces.size

fn Column.new(props: [Prop], change: Change, left: Size, height: Size) -> Column {
  require change.same_in_front <= props.size

  var pieces = List<Piece>(), changed = List<Piece>()
  pieces.reserve(props.size)
  split = props.size - change.same_in_front
  add_all(edit pieces, props[..split], left, height)
  in_front = pieces.size
  add_all(edit pieces, props[split..], left, height)
  add_all(edit changed, change.props, left, height)
  Column { left, pieces, in_front, changed }
}

fn add_all(edit pieces: List<Piece>, props: [Prop], left: Size, height: Size) {
  from props

  for prop in props {
    tile.add_pieces(edit pieces, prop.sprite, prop.x, prop.y, left, height)
  }
}

// Shares the rows that have changed among the idle cores.
fn redraw(edit bytes: [u8], width: Size, height: Size, column: Column, background: Pixel) {
  require column.left < width, bytes.size == 4 * width * height

  top = max(column.changed.map(piece => piece.top()).min() else height, 0)
  bottom = min(column.changed.map(piece => piece.bottom()).max() else 0, height)
  if top >= bottom { return }

  edit rows = bytes[4 * width * top..4 * width * bottom]
  rows.parallel_chunks(4 * width * band_height, (start, edit band) => {
    redraw_band(edit band, width, top + start / (4 * width), column, background)
  })
}

fn redraw_band(edit band: [u8], width: Size, top: Size, column: Column, background: Pixel) {
  require column.left < width, top <= 2 * Size.max_items()

  (across, height) = (min(width - column.left, tile_width), band.size / (4 * width))
  var buffer = Tile.new()
  for y in 0..height by tile_height {
    within = tile.blocks_within(across, height - y)
    stale = tile.visibly_touched(column.changed, column.pieces[column.in_front..], top + y, within)
    if stale.all(mask => mask == 0) { continue }

    for k in 0..tile_height {
      prefetch_blocks(band, 4 * ((y + k) * width + column.left), stale[k] >> 1)
    }

    buffer.draw(column.pieces, top + y, stale, background)
    for k in 0..min(height - y, tile_height) {
      start = 4 * ((y + k) * width + column.left)
      write_blocks(buffer.line(k), stale[k] >> 1, edit band[start..start + 4 * across])
    }
  }
}

// Another core probably wrote these bytes last, so they're fetched while the tile is being drawn.
inline fn prefetch_blocks(bytes: [u8], start: Int, blocks: u64) {
  var bits = blocks
  while bits != 0 {
    bytes.prefetch(start + 4 * block_size * bits.trailing_zeros())
    bits &= bits - 1
  }
}

// Writes the bytes of a line's blocks. The last one is cut short at the end of the bytes.
simd fn write_blocks(line: [Pixel], blocks: u64, edit bytes: [u8]) {
  require bytes.size <= 4 * line.size

  var bits = blocks
  while bits != 0 {
    at = bits.trailing_zeros() * block_size
    if 4 * (at + block_size) <= bytes.size {
      for i in 0..block_size { bytes.store_le32(4 * (at + i), line[at + i].to_word()) }
    } else {
      for i in at..bytes.size / 4 { bytes.store_le32(4 * i, line[i].to_word()) }
    }

    bits &= bits - 1
  }
}
