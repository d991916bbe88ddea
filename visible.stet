// Finds which of a tile's blocks can be seen, from the pieces' masks alone.

part of tile

// The blocks of the tile that are partly under a piece's blocks, and those that are wholly.
inline fn reached(starts: u64, spill: Shift) -> u64 { starts | (starts <<% spill) }
inline fn covered(starts: u64, spill: Shift) -> u64 { starts & (starts <<% spill) }

// The blocks of a piece that can be seen.
type Visit { piece: read Piece, row: Size, blocks: Masks }
  where row + tile_height <= piece.strip.opaque.masks.size

// Lists what can be seen, from front to back, and returns the blocks where the background shows.
simd fn find_visible(pieces: [Piece], top: Size, blocks: Masks, edit visits: List<Visit>) -> Masks {
  from pieces
  proved require visits.is_empty()
  claim are_found(pieces, top, blocks, visits, result)

  var open = blocks, opaque = [u64(0); tile_height], mixed = [u64(0); tile_height]
  for at, piece in reverse pieces {
    // The visits so far draw all that the pieces so far would. Behind a block that's no longer
    // open, nothing matters.
    invariant are_found(pieces[at..], top, blocks, visits, open)

    proof if piece.row_at(top) is none {
      misses_tile(piece, top)
      pass_over(piece, pieces[at + 1..], top, blocks, visits, open)
    }

    row = piece.row_at(top) else continue
    piece.load(:opaque, row, edit opaque)
    piece.load(:mixed, row, edit mixed)

    spill = piece.spill
    var seen = [u64(0); tile_height], any_seen: u64 = 0
    for k in 0..tile_height {
      seen[k] = (opaque[k] | mixed[k]) & (open[k] | (open[k] >> spill))
    }

    spec was_open = open
    if piece.is_solid() {
      for k in 0..tile_height { open[k] &= ~covered(opaque[k], spill) }
    }

    for k in 0..tile_height { any_seen |= seen[k] }
    if any_seen != 0 {
      visit = Visit { piece, row, blocks: seen }
      proof one_more_visit(visit, pieces[at + 1..], top, blocks, visits, was_open, open)
      visits.push(visit)
    } else {
      proof nothing_seen(piece, top, was_open, open)
      proof pass_over(piece, pieces[at + 1..], top, blocks, visits, open)
    }
  }

  open
}

// No piece touches the pixel, or one in front of them hides it.
internal spec fn is_untouched(pieces: [Piece], in_front: [Piece], x: Int, y: Int) -> Bool {
  opaque

  are_clear(pixels_at(pieces, x, y)) or has_opaque(pixels_at(in_front, x, y))
}

// Returns those of a tile's blocks that a piece touches, and that nothing in front of it hides.
internal simd fn visibly_touched(
  pieces: [Piece],
  in_front: [Piece],
  top: Size,
  blocks: Masks,
) -> Masks {
  claim every k in 0..tile_height {
    every x in 0..tile_width {
      if has_column(blocks[k], x) and not has_column(result[k], x) {
        is_untouched(pieces, in_front, x, top + k)
      }
    }
  }

  var touched = [u64(0); tile_height], opaque = [u64(0); tile_height], mixed = [u64(0); tile_height]
  for at, piece in pieces {
    proof one_more_touch(pieces[..at], piece, in_front[..0], top, blocks, touched)
    row = piece.row_at(top) else continue
    piece.load(:opaque, row, edit opaque)
    piece.load(:mixed, row, edit mixed)
    spill = piece.spill
    for k in 0..tile_height {
      touched[k] |= blocks[k] & reached(opaque[k] | mixed[k], spill)
    }
  }

  for at, piece in in_front {
    invariant has_touched(pieces, in_front[..at], top, blocks, touched)

    proof one_more_cover(pieces, in_front[..at], piece, top, blocks, touched)
    row = piece.row_at(top) else continue
    if not piece.is_solid() { continue }

    piece.load(:opaque, row, edit opaque)
    spill = piece.spill
    for k in 0..tile_height { touched[k] &= ~covered(opaque[k], spill) }
  }

  touched
}
