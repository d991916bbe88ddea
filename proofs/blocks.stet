// How far drawing a piece's blocks has got, for the proofs of blocks.stet.

part of tile

// The piece's blocks at these places have been drawn on a line, and the rest is as it was.
spec fn Piece.has_drawn(self, y: Int, places: u64, before: Line, after: Line) -> Bool {
  opaque

  every at in 0..line_size {
    after[at]
      == if has_bit(places, @place(at)) {
        blended(@at(at - block_size, y), before[at])
      } else {
        before[at]
      }
  }
}

spec fn Visit.visible(self, kind: Kind, k: Int) -> u64 {
  require 0 <= k < tile_height

  @blocks[k] & @piece.starts(kind, @piece.y + @row + k)
}

spec fn Visit.has_drawn(self, kind: Kind, before: Lines, after: Lines) -> Bool {
  every k in 0..tile_height {
    @piece.has_drawn(@piece.y + @row + k, @visible(kind, k), before[k], after[k])
  }
}

// Counting the dropped blocks and then the moved ones is counting them all.
proof fn moved_count(piece: Piece, mask: u64, end: Int) {
  require 0 <= end <= 64, end + piece.dropped - piece.skipped <= 64
  decreases end
  claim ones_below(mask, piece.dropped) + ones_below(piece.moved(mask), end)
    == ones_below(mask, max(end + piece.dropped - piece.skipped, 0))

  if end > 0 {
    moved_count(piece, mask, end - 1)
    moved_bit(piece, mask, end - 1)
    count_next(piece.moved(mask), end - 1)
    if end > piece.skipped { count_next(mask, end - 1 + piece.dropped - piece.skipped) }
  }
}

proof fn counted_by_masks(mask: u64, dropped: Shift, moved: u64, bits: u64) {
  require bits != 0
  claim (mask & ((u64(1) << dropped) - 1)).count_ones() == ones_below(mask, dropped)
  claim (moved & (bits ^ (bits - 1))).count_ones() == ones_below(moved, bits.trailing_zeros() + 1)

  place = bits.trailing_zeros()
  if place < 63 { prove bits ^ (bits - 1) == (u64(1) << (place + 1)) - 1 }
}

// The block that draw_row counts its way to was kept, and has the piece's pixels.
proof fn block_is_kept(piece: Piece, kind: Kind, row: Size, place: Int, number: Int) {
  spec at = place * block_size + piece.skew
  spec is_mirrored = piece.look.is_mirrored

  require row < piece.strip.repeats.size, has_bit(piece.starts(kind, piece.y + row), place)
  require 0 <= piece.block_at(place) < 64
  require number == piece.strip.spans(kind).number(piece.strip.repeats, row, piece.block_at(place))

  claim if kind == :opaque {
    0 <= number < piece.strip.colours.size and every x in at..at + block_size {
      pixel = opaque_pixel(piece.strip.colours[number], source_of(x - at, is_mirrored))
      piece.at(x - block_size, piece.y + row) == piece.look.tinted(pixel) and pixel.alpha() == 255
    }
  }

  claim if kind == :mixed {
    0 <= number < piece.strip.pixels.size and every x in at..at + block_size {
      piece.at(x - block_size, piece.y + row)
        == piece.look.tinted(piece.strip.pixels[number][source_of(x - at, is_mirrored)])
    }
  }

  has_block(piece.strip, kind, row, piece.block_at(place))
}

proof fn one_more_block(
  piece: Piece,
  y: Int,
  done: u64,
  more: u64,
  place: Int,
  first: Line,
  before: Line,
  after: Line,
) {
  spec at = place * block_size + piece.skew

  require piece.has_drawn(y, done, first, before), not has_bit(done, place)
  require every k in -1..65 { has_bit(more, k) == (has_bit(done, k) or k == place) }
  require every x in 0..line_size {
    after[x]
      == if at <= x < at + block_size {
        blended(piece.at(x - block_size, y), before[x])
      } else {
        before[x]
      }
  }

  claim piece.has_drawn(y, more, first, after)
}
