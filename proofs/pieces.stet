// How a piece's masks are tied to its pixels, for the proofs of piece.stet and visible.stet.

part of tile

// The tile's blocks in which one of a piece's blocks starts, on the canvas's row y.
spec fn Piece.starts(self, kind: Kind, y: Int) -> u64 {
  opaque

  if not (0 <= y - @y < @strip.repeats.size) { return 0 }
  mask = @strip.spans(kind).masks[y - @y]
  @moved(if @look.is_mirrored { flipped(mask) } else { mask })
}

// The tile's block that holds the start of the piece's block at this index of a line.
spec fn Piece.place(self, at: Int) -> Int { (at + block_size - @skew) / block_size - 1 }

proof fn moved_bit(piece: Piece, mask: u64, place: Int) {
  require 0 <= place < 64
  claim has_bit(piece.moved(mask), place) == has_bit(mask, place + piece.dropped - piece.skipped)
}

// The strip's block that starts in the tile's block at this place.
spec fn Piece.block_at(self, place: Int) -> Int {
  n = place + @dropped - @skipped
  if @look.is_mirrored { 62 - n } else { n }
}

proof fn start_bit(piece: Piece, kind: Kind, row: Int, place: Int) {
  require 0 <= row < piece.strip.repeats.size, 0 <= place < 64
  claim has_bit(piece.starts(kind, piece.y + row), place)
    == has_bit(piece.strip.spans(kind).masks[row], piece.block_at(place))

  mask = piece.strip.spans(kind).masks[row]
  moved_bit(piece, if piece.look.is_mirrored { flipped(mask) } else { mask }, place)
}

// A pixel is transparent unless it's in a span, and opaque in an opaque one that isn't faded.
proof fn pixel_of_piece(piece: Piece, x: Int, y: Int) {
  spec place = piece.place(block_size + x)
  spec is_opaque = has_bit(piece.starts(:opaque, y), place)
  spec is_mixed = has_bit(piece.starts(:mixed, y), place)

  require 0 <= x < tile_width

  claim not (is_opaque and is_mixed)
  claim if is_opaque and piece.is_solid() { piece.at(x, y).alpha() == 255 }
  claim if not is_opaque and not is_mixed { piece.at(x, y) == Pixel.transparent() }

  (row, k) = (y - piece.y, piece.block_at(place))
  if 0 <= row < piece.strip.repeats.size {
    start_bit(piece, :opaque, row, place)
    start_bit(piece, :mixed, row, place)
    prove piece.strip.opaque.masks[row] & piece.strip.mixed.masks[row] == 0
  }

  if is_opaque { has_block(piece.strip, :opaque, row, k) }
}

// A tile's block lies under the piece's block that starts there, and the one that spills into it.
proof fn place_of_column(piece: Piece, mask: u64, x: Int) {
  spec place = piece.place(block_size + x)

  require 0 <= x < tile_width

  claim if has_bit(mask, place) { has_column(reached(mask, piece.spill), x) }
  claim if has_column(covered(mask, piece.spill), x) { has_bit(mask, place) }
  claim if has_column(mask, x) { has_bit(mask | (mask >> piece.spill), place) }
}

// The piece's blocks on row y that can be seen through the open ones.
spec fn Piece.seen(self, y: Int, open: u64) -> u64 {
  (@starts(:opaque, y) | @starts(:mixed, y)) & (open | (open >> @spill))
}

spec fn Piece.hides(self, y: Int) -> u64 {
  if @is_solid() { covered(@starts(:opaque, y), @spill) } else { 0 }
}

proof fn hidden_is_opaque(piece: Piece, x: Int, y: Int) {
  require 0 <= x < tile_width
  claim if has_column(piece.hides(y), x) { piece.at(x, y).alpha() == 255 }

  pixel_of_piece(piece, x, y)
}

proof fn unseen_is_transparent(piece: Piece, open: u64, x: Int, y: Int) {
  require 0 <= x < tile_width, has_column(open, x)
  claim has_bit(piece.seen(y, open), piece.place(block_size + x))
    or piece.at(x, y) == Pixel.transparent()
}

// A strip's empty rows are why a tile needn't meet part of one.
proof fn misses_tile(piece: Piece, top: Size) {
  require piece.row_at(top) is none
  claim every k in 0..tile_height {
    every x in 0..tile_width { piece.at(x, top + k).alpha() == 0 }
  } by {
    prove piece.starts(:opaque, top + k) == 0 and piece.starts(:mixed, top + k) == 0
    pixel_of_piece(piece, x, top + k)
  }
}

proof fn is_cut_away(
  pieces: [Piece],
  sprite: Sprite,
  look: Look,
  x: Int,
  y: Int,
  height: Int,
  end: Int,
) {
  require pieces.size == 0
  require min(end, x + sprite.width) <= max(x, 0)
    or x >= tile_width
    or sprite.height == 0
    or y <= -sprite.height
    or y >= height
  claim are_cut_from(pieces, sprite, look, x, y, height, end)
}

proof fn one_more_strip(
  pieces: [Piece],
  piece: Piece,
  sprite: Sprite,
  k: Int,
  x: Int,
  y: Int,
  height: Int,
) {
  spec look = piece.look
  spec number = if look.is_mirrored { sprite.strips.size - 1 - k } else { k }
  spec start = if look.is_mirrored {
    x + sprite.width - (number + 1) * strip_width
  } else {
    x + k * strip_width
  }

  require 0 <= k < sprite.strips.size,
    piece.strip == sprite.strips[number],
    piece.y == y + piece.strip.top
  require (piece.skipped - piece.dropped - 1) * block_size + piece.skew == start
  require are_cut_from(pieces, sprite, look, x, y, height, start)

  claim are_cut_from(pieces + [piece], sprite, look, x, y, height, start + strip_width)

  prove every row in 0..height {
    every column in 0..tile_width {
      piece.at(column, row)
        == if start <= column < start + strip_width {
          look.at(sprite, column - x, row - y)
        } else {
          Pixel.transparent()
        }
    }
  } by {
    // The strip has the sprite's pixels in its own columns, and no others.
    strip_of_sprite(
      sprite,
      number,
      if look.is_mirrored { sprite.width - 1 - (column - x) } else { column - x },
      row - y,
    )
  }

  prove every row in 0..height {
    every column in 0..tile_width {
      every back: Pixel {
        stacked(pixels_at(pieces + [piece], column, row), back)
          == blended(piece.at(column, row), stacked(pixels_at(pieces, column, row), back))
      }
    }
  } by {
    prove pixels_at(pieces + [piece], column, row)
      == pixels_at(pieces, column, row) + [piece.at(column, row)]
  }
}

// Adding a sprite's pieces blends it over the ones that were there.
proof fn sprite_is_added(
  pieces: [Piece],
  count: Int,
  sprite: Sprite,
  look: Look,
  x: Int,
  y: Int,
  height: Int,
  column: Int,
  row: Int,
  back: Pixel,
) {
  require 0 <= count <= pieces.size, 0 <= column < tile_width, 0 <= row < height
  require are_cut_from(pieces[count..], sprite, look, x, y, height, tile_width)
  claim stacked(pixels_at(pieces, column, row), back) == blended(
    look.at(sprite, column - x, row - y),
    stacked(pixels_at(pieces[..count], column, row), back),
  )

  prove pixels_at(pieces, column, row)
    == pixels_at(pieces[..count], column, row) + pixels_at(pieces[count..], column, row)

  stack_joined(
    pixels_at(pieces[..count], column, row),
    pixels_at(pieces[count..], column, row),
    back,
  )
}

proof fn one_more_placing<P: Placing>(
  before: [Piece],
  pieces: [Piece],
  placings: [P],
  placing: P,
  left: Int,
  height: Int,
) {
  spec parts = placing.parts()

  require depict(before, placings, left, height), before.is_prefix_of(pieces)
  require are_cut_from(
    pieces[before.size..],
    parts.sprite,
    parts.look,
    parts.x - left,
    parts.y,
    height,
    tile_width,
  )

  claim depict(pieces, placings + [placing], left, height)

  prove pieces[..before.size] == before
  prove every y in 0..height {
    every x in 0..tile_width {
      every back: Pixel {
        stacked(pixels_at(pieces, x, y), back)
          == stacked(placings_at(placings + [placing], left + x, y), back)
      }
    }
  } by {
    sprite_is_added(
      pieces,
      before.size,
      parts.sprite,
      parts.look,
      parts.x - left,
      parts.y,
      height,
      x,
      y,
      back,
    )
    prove placings_at(placings + [placing], left + x, y)
      == placings_at(placings, left + x, y) + [placing.at(left + x, y)]
  }
}
