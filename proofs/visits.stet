// Why drawing just the blocks that can be seen gives what stacking every piece would.

part of tile

spec fn is_filled(line: Line, blocks: u64, colour: Pixel) -> Bool {
  every at in 0..line_size {
    if has_bit(blocks, at / block_size) { line[at] == colour }
  }
}

// What a visit draws at x, on the tile's line k.
spec fn Visit.at(self, x: Int, k: Int) -> Pixel {
  opaque

  require 0 <= k < tile_height

  if has_bit(@blocks[k], @piece.place(block_size + x)) {
    @piece.at(x, @piece.y + @row + k)
  } else {
    Pixel.transparent()
  }
}

// What a pixel becomes once these visits are drawn on it, from the last to the first.
spec fn painted(visits: [Visit], x: Int, k: Int, pixel: Pixel) -> Pixel {
  require 0 <= k < tile_height

  visit = visits.last() else return pixel
  painted(visits[..visits.size - 1], x, k, blended(visit.at(x, k), pixel))
}

// Drawing the visits gives what stacking the pieces would. Where a block isn't open, that's so
// whatever the tile held before.
spec fn is_found(
  pieces: [Piece],
  top: Int,
  visits: [Visit],
  is_open: Bool,
  x: Int,
  k: Int,
) -> Bool {
  opaque

  require 0 <= k < tile_height

  every held: Pixel {
    every behind: Pixel {
      if held == behind or not is_open {
        painted(visits, x, k, held) == stacked(pixels_at(pieces, x, top + k), behind)
      }
    }
  }
}

spec fn are_found(pieces: [Piece], top: Int, blocks: Masks, visits: [Visit], open: Masks) -> Bool {
  opaque

  every k in 0..tile_height {
    every x in 0..tile_width {
      if has_column(blocks[k], x) { is_found(pieces, top, visits, has_column(open[k], x), x, k) }
    }
  }
}

proof fn stack_behind(piece: Piece, in_front: [Piece], x: Int, y: Int) {
  claim every behind: Pixel {
    stacked(pixels_at([piece] + in_front, x, y), behind)
      == stacked(pixels_at(in_front, x, y), blended(piece.at(x, y), behind))
  } by {
    prove pixels_at([piece] + in_front, x, y) == [piece.at(x, y)] + pixels_at(in_front, x, y)
    stack_joined([piece.at(x, y)], pixels_at(in_front, x, y), behind)
  }
}

proof fn pass_over_pixel(
  piece: Piece,
  in_front: [Piece],
  top: Int,
  visits: [Visit],
  is_open: Bool,
  x: Int,
  k: Int,
) {
  require 0 <= k < tile_height, is_found(in_front, top, visits, is_open, x, k)
  require not is_open or piece.at(x, top + k).alpha() == 0
  claim is_found([piece] + in_front, top, visits, is_open, x, k)

  stack_behind(piece, in_front, x, top + k)
}

// A piece that's transparent in all the open blocks needs no visit.
proof fn pass_over(
  piece: Piece,
  in_front: [Piece],
  top: Int,
  blocks: Masks,
  visits: [Visit],
  open: Masks,
) {
  require are_found(in_front, top, blocks, visits, open)
  require every k in 0..tile_height {
    every x in 0..tile_width {
      if has_column(open[k], x) { piece.at(x, top + k).alpha() == 0 }
    }
  }

  claim are_found([piece] + in_front, top, blocks, visits, open)

  prove every k in 0..tile_height {
    every x in 0..tile_width {
      if has_column(blocks[k], x) {
        is_found([piece] + in_front, top, visits, has_column(open[k], x), x, k)
      }
    }
  } by {
    pass_over_pixel(piece, in_front, top, visits, has_column(open[k], x), x, k)
  }
}

proof fn nothing_seen(piece: Piece, top: Int, was_open: Masks, open: Masks) {
  require every k in 0..tile_height {
    piece.seen(top + k, was_open[k]) == 0 and open[k] == was_open[k] & ~piece.hides(top + k)
  }

  claim open == was_open
  claim every k in 0..tile_height {
    every x in 0..tile_width {
      if has_column(open[k], x) { piece.at(x, top + k).alpha() == 0 }
    }
  } by {
    unseen_is_transparent(piece, was_open[k], x, top + k)
  }
}

proof fn visit_pixel(
  visit: Visit,
  in_front: [Piece],
  top: Int,
  visits: [Visit],
  was_open: Bool,
  is_open: Bool,
  x: Int,
  k: Int,
) {
  require 0 <= k < tile_height, is_found(in_front, top, visits, was_open, x, k)
  require not was_open or visit.at(x, k) == visit.piece.at(x, top + k)
  require is_open == was_open or (was_open and visit.piece.at(x, top + k).alpha() == 255)
  claim is_found([visit.piece] + in_front, top, visits + [visit], is_open, x, k)

  stack_behind(visit.piece, in_front, x, top + k)
  prove every held: Pixel {
    painted(visits + [visit], x, k, held) == painted(visits, x, k, blended(visit.at(x, k), held))
  }
}

proof fn one_more_visit(
  visit: Visit,
  in_front: [Piece],
  top: Int,
  blocks: Masks,
  visits: [Visit],
  was_open: Masks,
  open: Masks,
) {
  require are_found(in_front, top, blocks, visits, was_open), visit.piece.y + visit.row == top
  require every k in 0..tile_height {
    visit.blocks[k] == visit.piece.seen(top + k, was_open[k])
      and open[k] == was_open[k] & ~visit.piece.hides(top + k)
  }

  claim are_found([visit.piece] + in_front, top, blocks, visits + [visit], open)

  prove every k in 0..tile_height {
    every x in 0..tile_width {
      if has_column(blocks[k], x) {
        is_found([visit.piece] + in_front, top, visits + [visit], has_column(open[k], x), x, k)
      }
    }
  } by {
    hidden_is_opaque(visit.piece, x, top + k)
    if has_column(was_open[k], x) { unseen_is_transparent(visit.piece, was_open[k], x, top + k) }
    visit_pixel(
      visit,
      in_front,
      top,
      visits,
      has_column(was_open[k], x),
      has_column(open[k], x),
      x,
      k,
    )
  }
}

// Drawing the visits that are left will make the tile's blocks right.
spec fn will_show(
  pieces: [Piece],
  top: Int,
  blocks: Masks,
  background: Pixel,
  visits: [Visit],
  pixels: Lines,
) -> Bool {
  every k in 0..tile_height {
    every x in 0..tile_width {
      if has_column(blocks[k], x) {
        painted(visits, x, k, pixels[k][block_size + x])
          == stacked(pixels_at(pieces, x, top + k), background)
      }
    }
  }
}

proof fn start_drawing(
  pieces: [Piece],
  top: Int,
  blocks: Masks,
  visits: [Visit],
  bare: Masks,
  background: Pixel,
  pixels: Lines,
) {
  require are_found(pieces, top, blocks, visits, bare)
  require every k in 0..tile_height { is_filled(pixels[k], bare[k], background) }
  claim will_show(pieces, top, blocks, background, visits, pixels)

  prove every k in 0..tile_height {
    every x in 0..tile_width {
      if has_column(blocks[k], x) {
        painted(visits, x, k, pixels[k][block_size + x])
          == stacked(pixels_at(pieces, x, top + k), background)
      }
    }
  } by {
    unfold is_found(pieces, top, visits, has_column(bare[k], x), x, k)
  }
}

proof fn visit_is_drawn(visit: Visit, before: Lines, copied: Lines, after: Lines, x: Int, k: Int) {
  require 0 <= k < tile_height, 0 <= x < tile_width
  require visit.has_drawn(:opaque, before, copied), visit.has_drawn(:mixed, copied, after)
  claim after[k][block_size + x] == blended(visit.at(x, k), before[k][block_size + x])

  y = visit.piece.y + visit.row + k
  pixel_of_piece(visit.piece, x, y)
  unfold visit.at(x, k)
  unfold visit.piece.has_drawn(y, visit.visible(:opaque, k), before[k], copied[k])
}

proof fn one_visit_less(
  pieces: [Piece],
  top: Int,
  blocks: Masks,
  background: Pixel,
  visits: [Visit],
  before: Lines,
  copied: Lines,
  after: Lines,
) {
  spec visit = visits[visits.size - 1]

  require visits.size > 0, will_show(pieces, top, blocks, background, visits, before)
  require visit.has_drawn(:opaque, before, copied), visit.has_drawn(:mixed, copied, after)

  claim will_show(pieces, top, blocks, background, visits[..visits.size - 1], after)

  prove every k in 0..tile_height {
    every x in 0..tile_width {
      painted(visits[..visits.size - 1], x, k, after[k][block_size + x])
        == painted(visits, x, k, before[k][block_size + x])
    }
  } by {
    visit_is_drawn(visit, before, copied, after, x, k)
  }
}
