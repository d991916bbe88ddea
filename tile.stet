// Draws a few rows of a canvas at a time, in a buffer that stays in the fastest cache.
//
// The layers are first cut into pieces (piece.stet), which are then visited twice. Going from front
// to back, their masks show which blocks aren't behind something opaque (visible.stet). Going from
// back to front, only those blocks are copied or blended (blocks.stet).
//
// A tile's line has a block of margin on each side, and bit n of a mask of the tile is its block n,
// so bit 0 is the left margin. A sprite's block is always drawn whole, and may spill into a margin,
// or into a block that a later layer covers or that wasn't asked for. That's how it's clipped.

part piece, visible, blocks, proofs/pieces, proofs/touches, proofs/visits, proofs/blocks

import ./channels { Channels, source_of }
import ./look { Look }
import ./pixel { Pixel, blended, stacked }
import ./placing { Placing, placings_at }
import ./proofs/ones { count_by_shift, count_next, ones_below, take_lowest }
import ./proofs/stacks { are_clear, has_opaque, stack_joined }
import ./sprite {
  Block, Colours, Kind, Sprite, Strip, block_size, has_block, strip_of_sprite, opaque_pixel,
  strip_width, tile_height,
}

internal const tile_width = strip_width
const line_size = block_size + tile_width + block_size

// A canvas is shared among the idle cores in bands of this many rows.
internal const band_height = 6 * tile_height

// A mask for each row of a tile.
internal type Masks = [u64; tile_height]

internal type Tile { pixels: Lines }
type Lines = [Line; tile_height]
type Line = [Pixel; line_size]

// Whether a mask of a tile has the block that's x pixels into its line.
internal spec fn has_column(blocks: u64, x: Int) -> Bool { has_bit(blocks, 1 + x / block_size) }

// Returns the blocks of a tile that are on the canvas, given what's left of its width and height.
internal fn blocks_within(width: Size, height: Size) -> Masks {
  claim every k in 0..min(height, tile_height) {
    every x in 0..min(width, tile_width) { has_column(result[k], x) }
  }

  mask = ((u64(1) << min(width, tile_width).ceil_div(block_size)) - 1) << 1
  var blocks = [u64(0); tile_height]
  for k in 0..tile_height {
    blocks[k] = if k < height { mask } else { 0 }
  }

  blocks
}

internal inline fn Tile.new() -> Tile {
  Tile { pixels: [[Pixel.transparent(); line_size]; tile_height] }
}

// Returns a row, without its margins.
internal inline fn Tile.line(self, k: Size) -> [Pixel] {
  require k < tile_height
  claim result.size == tile_width

  @pixels[k][block_size..line_size - block_size]
}

// Draws the given blocks of the tile that starts at the canvas's row `top`. Any other block may be
// left holding anything.
internal fn Tile.draw(edit self, pieces: [Piece], top: Size, blocks: Masks, background: Pixel) {
  claim every k in 0..tile_height {
    every x in 0..tile_width {
      if has_column(blocks[k], x) {
        @line(k)[x] == stacked(pixels_at(pieces, x, top + k), background)
      }
    }
  }

  var visits = List<Visit>()
  visits.reserve(min(pieces.size, 32))
  bare = find_visible(pieces, top, blocks, edit visits)
  fill(edit @pixels, bare, background)
  proof start_drawing(pieces, top, blocks, visits, bare, background, @pixels)
  for at, visit in reverse visits {
    invariant will_show(pieces, top, blocks, background, visits[..at], @pixels)

    spec undrawn = @pixels
    draw_opaque(edit @pixels, visit)
    spec copied = @pixels
    draw_mixed(edit @pixels, visit)
    proof one_visit_less(
      pieces,
      top,
      blocks,
      background,
      visits[..at + 1],
      undrawn,
      copied,
      @pixels,
    )
  }
}

simd fn fill(edit pixels: Lines, blocks: Masks, colour: Pixel) {
  claim every k in 0..tile_height { is_filled(pixels[k], blocks[k], colour) }

  for k in 0..tile_height { fill_row(edit pixels[k], blocks[k], colour) }
}

inline fn fill_row(edit line: Line, blocks: u64, colour: Pixel) {
  claim is_filled(line, blocks, colour)

  var bits = blocks
  while bits != 0 {
    at = bits.trailing_zeros() * block_size
    line[at..at + block_size].fill(colour)
    bits &= bits - 1
  }
}
