// Draws a few rows of a canvas at a time, in a buffer that stays in the fastest cache.
//
// The layers are visited twice. Going from front to back, their masks show which blocks aren't
// behind something opaque. Going from back to front, only those blocks are copied or blended.
//
// A tile's line has a block of margin on each side, and bit n of a mask of the tile is its block n,
// so bit 0 is the left margin. A sprite's block is always drawn whole, and may spill into a margin,
// or into a block that a later layer covers or that wasn't asked for. That's how it's clipped.

import ./pixel { Pixel }
import ./sprite { Spans, Sprite, Strip, block_size, strip_width, tile_height }

internal const tile_width = strip_width
const line_size = block_size + tile_width + block_size

// A canvas is shared among the idle cores in bands of this many rows.
internal const band_height = 6 * tile_height

// A mask for each row of a tile.
internal type Masks = [u64; tile_height]

internal type Tile { pixels: Lines }
type Lines = [Pixel; tile_height * line_size]

type Shift = Int where 0 <= it < 64
type Position = Int where -(1 << 58) <= it <= 1 << 58

// A strip of a sprite, placed on one column of tiles.
internal type Piece {
  strip: read Strip,

  // The canvas's row at which the strip starts.
  y: Position,

  // The strip's block n starts `skew` pixels into the tile's block n - dropped + skipped.
  dropped: Shift,
  skipped: Shift,
  skew: Int where 0 <= it < block_size,

  // This is 1 if each block of the strip lies across two of the tile's, and otherwise 0.
  spill: Shift,
}

// Adds the strips of a sprite at x and y that meet the column of tiles which starts at `left`.
internal fn add_pieces(
  edit pieces: List<Piece>,
  sprite: Sprite,
  x: Int,
  y: Int,
  left: Size,
  canvas_height: Size,
) {
  from sprite

  // After these tests, x and y are small enough to add to.
  if x <= left - sprite.width or x >= left + tile_width { return }
  if y <= -sprite.height or y >= canvas_height { return }

  first = max(left - x, 0) / strip_width
  for k in first..min(first + 2, sprite.strips.size) {
    start = x + k * strip_width - left
    if start >= tile_width { break }

    (block, skew) = (1 + start.floor_div(block_size), start.floor_mod(block_size))
    pieces.push(Piece {
      strip: sprite.strips[k],
      y: y + sprite.strips[k].top,
      dropped: max(-block, 0),
      skipped: max(block, 0),
      skew,
      spill: Int(skew > 0),
    })
  }
}

// The canvas's rows top..bottom are those that the garment is on.
internal fn Piece.top(self) -> Int { @y + (tile_height - 1) }
internal fn Piece.bottom(self) -> Int { @y + @strip.opaque.masks.size - (tile_height - 1) }

// Returns the strip's row that's at the top of a tile, or none if the garment misses the tile.
inline fn Piece.row_at(self, tile_top: Size) -> Size? {
  row = tile_top - @y
  if 0 <= row <= @strip.opaque.masks.size - tile_height { row } else { none }
}

// Sets each bit for a block of the tile in which one of the spans' blocks starts.
inline fn Piece.load(self, spans: Spans, row: Size, edit moved: Masks) {
  masks = spans.masks[row..row + tile_height]
  (dropped, skipped) = (@dropped, @skipped)
  for k in 0..tile_height { moved[k] = masks[k] }
  for k in 0..tile_height { moved[k] = (moved[k] >> dropped) <<% skipped }
}

// The blocks of the tile that are partly under a piece's blocks, and those that are wholly.
inline fn reached(starts: u64, spill: Shift) -> u64 { starts | (starts <<% spill) }
inline fn covered(starts: u64, spill: Shift) -> u64 { starts & (starts <<% spill) }

// Returns the blocks of a tile that are on the canvas, given what's left of its width and height.
internal fn blocks_within(width: Size, height: Size) -> Masks {
  mask = ((u64(1) << min(width, tile_width).ceil_div(block_size)) - 1) << 1
  var blocks = [u64(0); tile_height]
  for k in 0..tile_height {
    blocks[k] = if k < height { mask } else { 0 }
  }

  blocks
}

// Returns those of a tile's blocks that a piece touches, and that nothing in front of it hides.
internal simd fn visibly_touched(
  pieces: [Piece],
  in_front: [Piece],
  top: Size,
  blocks: Masks,
) -> Masks {
  var touched = [u64(0); tile_height], opaque = [u64(0); tile_height], mixed = [u64(0); tile_height]
  for piece in pieces {
    row = piece.row_at(top) else continue
    piece.load(piece.strip.opaque, row, edit opaque)
    piece.load(piece.strip.mixed, row, edit mixed)
    spill = piece.spill
    for k in 0..tile_height {
      touched[k] |= blocks[k] & reached(opaque[k] | mixed[k], spill)
    }
  }

  for piece in in_front {
    row = piece.row_at(top) else continue
    piece.load(piece.strip.opaque, row, edit opaque)
    spill = piece.spill
    for k in 0..tile_height { touched[k] &= ~covered(opaque[k], spill) }
  }

  touched
}

internal inline fn Tile.new() -> Tile {
  Tile { pixels: [Pixel.transparent(); tile_height * line_size] }
}

// Returns a row, without its margins.
internal inline fn Tile.line(self, k: Size) -> [Pixel] {
  require k < tile_height

  @pixels[k * line_size + block_size..(k + 1) * line_size - block_size]
}

// The blocks of a piece that can be seen.
type Visit { piece: read Piece, row: Size, blocks: Masks }
  where row + tile_height <= piece.strip.opaque.masks.size

// Draws the given blocks of the tile that starts at the canvas's row `top`. Any other block may be
// left holding anything.
internal fn Tile.draw(edit self, pieces: [Piece], top: Size, blocks: Masks, background: Pixel) {
  var visits = List<Visit>()
  visits.reserve(min(pieces.size, 32))
  bare = find_visible(pieces, top, blocks, edit visits)
  fill(edit @pixels, bare, background)
  for visit in reverse visits {
    copy_opaque(edit @pixels, visit)
    blend_mixed(edit @pixels, visit)
  }
}

// Lists what can be seen, from front to back, and returns the blocks where the background shows.
simd fn find_visible(pieces: [Piece], top: Size, blocks: Masks, edit visits: List<Visit>) -> Masks {
  from pieces

  var open = blocks, opaque = [u64(0); tile_height], mixed = [u64(0); tile_height]
  for piece in reverse pieces {
    row = piece.row_at(top) else continue
    piece.load(piece.strip.opaque, row, edit opaque)
    piece.load(piece.strip.mixed, row, edit mixed)

    spill = piece.spill
    var seen = [u64(0); tile_height], any_seen: u64 = 0
    for k in 0..tile_height {
      seen[k] = (opaque[k] | mixed[k]) & (open[k] | (open[k] >> spill))
    }

    for k in 0..tile_height { open[k] &= ~covered(opaque[k], spill) }
    for k in 0..tile_height { any_seen |= seen[k] }
    if any_seen != 0 { visits.push(Visit { piece, row, blocks: seen }) }
  }

  open
}

simd fn fill(edit pixels: Lines, blocks: Masks, colour: Pixel) {
  for k in 0..tile_height {
    var bits = blocks[k]
    while bits != 0 {
      at = k * line_size + bits.trailing_zeros() * block_size
      pixels[at..at + block_size].fill(colour)
      bits &= bits - 1
    }
  }
}

simd fn copy_opaque(edit pixels: Lines, visit: Visit) {
  kept = visit.piece.strip.colours[..]
  visit.each_block(visit.piece.strip.opaque, (at, number) => {
    if not (0 <= number < kept.size) { missing_block() }

    // Having a row of 64 bytes is what gets this function a version for AVX-512.
    var bytes = [u8(0); 64]
    for i in 0..3 * block_size { bytes[i] = kept[number][i] }
    for i in 0..block_size {
      pixels[at + i] = Pixel.opaque(bytes[3 * i], bytes[3 * i + 1], bytes[3 * i + 2])
    }
  })
}

// A tile reads only a few rows of each layer, which is too little for the processor to see a
// stream.
const prefetch_distance = 32 * block_size

simd fn blend_mixed(edit pixels: Lines, visit: Visit) {
  kept = visit.piece.strip.pixels[..]
  visit.each_block(visit.piece.strip.mixed, (at, number) => {
    if not (0 <= number < kept.size) { missing_block() }

    // The loop is only vectorized if this is a slice.
    front = kept[number][..]
    front.prefetch(prefetch_distance)
    for i in 0..block_size { pixels[at + i] = front[i].over(pixels[at + i]) }
  })
}

fn missing_block() -> never { panic("a strip keeps each block of its spans") }

// Gives `draw` the place in the tile of each of the spans' blocks that can be seen, and its number.
inline fn Visit.each_block(self, spans: Spans, draw: fn(Int, Int)) {
  masks = spans.masks[@row..@row + tile_height]
  starts = spans.starts[@row..@row + tile_height]
  repeats = @piece.strip.repeats[@row..@row + tile_height]
  (dropped, skipped, skew) = (@piece.dropped, @piece.skipped, @piece.skew)
  for k in 0..tile_height {
    var bits = @blocks[k] & ((masks[k] >> dropped) <<% skipped)
    if bits == 0 { continue }

    // A block's pixels are the last that were kept, up to and including its own place.
    kept = masks[k] & ~repeats[k]
    before = starts[k] + (kept & ((u64(1) << dropped) - 1)).count_ones() - 1
    moved = (kept >> dropped) <<% skipped
    while bits != 0 {
      at = k * line_size + bits.trailing_zeros() * block_size + skew
      draw(at, before + (moved & (bits ^ (bits - 1))).count_ones())
      bits &= bits - 1
    }
  }
}
