// Why the blocks that visibly_touched leaves out can't have changed.

part of tile

spec fn has_touched(
  pieces: [Piece],
  in_front: [Piece],
  top: Int,
  blocks: Masks,
  touched: Masks,
) -> Bool {
  every k in 0..tile_height {
    has_touched_row(pieces, in_front, top + k, blocks[k], touched[k])
  }
}

spec fn has_touched_row(
  pieces: [Piece],
  in_front: [Piece],
  y: Int,
  blocks: u64,
  touched: u64,
) -> Bool {
  every x in 0..tile_width {
    if has_column(blocks, x) and not has_column(touched, x) { is_untouched(pieces, in_front, x, y) }
  }
}

spec fn Piece.touches(self, y: Int) -> u64 {
  reached(@starts(:opaque, y) | @starts(:mixed, y), @spill)
}

proof fn has_no_starts(piece: Piece, top: Size) {
  require piece.row_at(top) is none
  claim every k in 0..tile_height { piece.touches(top + k) == 0 and piece.hides(top + k) == 0 }
}

proof fn touch_pixel(pieces: [Piece], piece: Piece, in_front: [Piece], x: Int, y: Int) {
  require 0 <= x < tile_width,
    is_untouched(pieces, in_front, x, y),
    not has_column(piece.touches(y), x)
  claim is_untouched(pieces + [piece], in_front, x, y)

  place_of_column(piece, piece.starts(:opaque, y) | piece.starts(:mixed, y), x)
  prove piece.at(x, y).alpha() == 0
  prove pixels_at(pieces + [piece], x, y) == pixels_at(pieces, x, y) + [piece.at(x, y)]
}

proof fn one_more_touch(
  pieces: [Piece],
  piece: Piece,
  in_front: [Piece],
  top: Size,
  blocks: Masks,
  touched: Masks,
) {
  require has_touched(pieces, in_front, top, blocks, touched)
  claim every k in 0..tile_height {
    has_touched_row(
      pieces + [piece],
      in_front,
      top + k,
      blocks[k],
      touched[k] | (blocks[k] & piece.touches(top + k)),
    )
  } by {
    prove every x in 0..tile_width {
      if has_column(blocks[k], x)
          and not has_column(touched[k], x)
          and not has_column(piece.touches(top + k), x) {
        is_untouched(pieces + [piece], in_front, x, top + k)
      }
    } by {
      touch_pixel(pieces, piece, in_front, x, top + k)
    }
  }

  claim if piece.row_at(top) is none {
    has_touched(pieces + [piece], in_front, top, blocks, touched)
  } by {
    has_no_starts(piece, top)
  }
}

proof fn cover_pixel(pieces: [Piece], in_front: [Piece], piece: Piece, x: Int, y: Int) {
  require 0 <= x < tile_width, is_untouched(pieces, in_front, x, y) or has_column(piece.hides(y), x)
  claim is_untouched(pieces, in_front + [piece], x, y)

  hidden_is_opaque(piece, x, y)
  prove pixels_at(in_front + [piece], x, y) == pixels_at(in_front, x, y) + [piece.at(x, y)]
}

proof fn one_more_cover(
  pieces: [Piece],
  in_front: [Piece],
  piece: Piece,
  top: Size,
  blocks: Masks,
  touched: Masks,
) {
  require has_touched(pieces, in_front, top, blocks, touched)
  claim every k in 0..tile_height {
    has_touched_row(
      pieces,
      in_front + [piece],
      top + k,
      blocks[k],
      touched[k] & ~piece.hides(top + k),
    )
  } by {
    prove every x in 0..tile_width {
      if has_column(blocks[k], x)
          and (not has_column(touched[k], x) or has_column(piece.hides(top + k), x)) {
        is_untouched(pieces, in_front + [piece], x, top + k)
      }
    } by {
      cover_pixel(pieces, in_front, piece, x, top + k)
    }
  }

  claim if piece.row_at(top) is none {
    has_touched(pieces, in_front + [piece], top, blocks, touched)
  }
}

// A row that's above or below every piece isn't touched.
internal proof fn row_is_untouched(pieces: [Piece], in_front: [Piece], x: Int, y: Int) {
  require 0 <= x < tile_width, every piece in pieces { y < piece.top() or y >= piece.bottom() }
  claim is_untouched(pieces, in_front, x, y)

  prove every piece in pieces { piece.at(x, y).alpha() == 0 } by {
    prove piece.starts(:opaque, y) == 0 and piece.starts(:mixed, y) == 0
    pixel_of_piece(piece, x, y)
  }
}
