// Places sprites on a column of tiles, and lines their masks up with its blocks.

part of tile

type Shift = Int where 0 <= it < 64
type Position = Int where -(1 << 58) <= it <= 1 << 58

// How much of a look has to be applied: none, all but the highlight, or all of it.
type Style = plain | unlit | lit

fn style_of(look: Look) -> Style {
  if look == Look {} { :plain } else if look.highlight == 0 { :unlit } else { :lit }
}

// A strip of a sprite, placed on one column of tiles.
internal type Piece {
  strip: read Strip,
  look: Look,
  style: Style,

  // The canvas's row at which the strip starts.
  y: Position,

  // The strip's block n starts `skew` pixels into the tile's block n - dropped + skipped. If it's
  // mirrored, its blocks are counted from its right.
  dropped: Shift,
  skipped: Shift,
  skew: Int where 0 <= it < block_size,

  // This is 1 if each block of the strip lies across two of the tile's, and otherwise 0.
  spill: Shift,
}
  claim @spill == Int(@skew > 0) and (@dropped == 0 or @skipped == 0)
  claim (@style == :plain) == (@look == Look {}) and (@style == :lit) == (@look.highlight > 0)

// The pixel that a piece has x pixels into its column of tiles, on the canvas's row y.
internal spec fn Piece.at(self, x: Int, y: Int) -> Pixel {
  opaque

  column = x - (@skipped - @dropped - 1) * block_size - @skew
  @look.tinted(@strip.at(if @look.is_mirrored { strip_width - 1 - column } else { column }, y - @y))
}

internal spec fn pixels_at(pieces: [Piece], x: Int, y: Int) -> [Pixel] {
  pieces.map(piece => piece.at(x, y))
}

// On the column of tiles that starts at `left`, the pieces are as good as the placings.
internal spec fn depict<P: Placing>(
  pieces: [Piece],
  placings: [P],
  left: Int,
  height: Int,
) -> Bool {
  opaque

  every y in 0..height {
    every x in 0..tile_width {
      every back: Pixel {
        stacked(pixels_at(pieces, x, y), back) == stacked(placings_at(placings, left + x, y), back)
      }
    }
  }
}

// Left of `end`, the pieces are as good as a sprite that's x pixels into their column, at row y.
spec fn are_cut_from(
  pieces: [Piece],
  sprite: Sprite,
  look: Look,
  x: Int,
  y: Int,
  height: Int,
  end: Int,
) -> Bool {
  every row in 0..height {
    every column in 0..tile_width {
      every back: Pixel {
        stacked(pixels_at(pieces, column, row), back)
          == if column < min(end, x + sprite.width) {
            blended(look.at(sprite, column - x, row - y), back)
          } else {
            back
          }
      }
    }
  }
}

// Adds the placings' pieces on the column of tiles that starts at `left`, from back to front.
internal fn add_all<P: Placing>(edit pieces: List<Piece>, placings: [P], left: Size, height: Size) {
  from placings
  claim (old pieces).is_prefix_of(pieces)
  claim depict(pieces[old pieces.size..], placings, left, height)

  spec count = pieces.size
  for at, placing in placings {
    spec before = pieces
    parts = placing.parts()
    add_pieces(edit pieces, parts.sprite, parts.look, parts.x, parts.y, left, height)
    proof one_more_placing(before[count..], pieces[count..], placings[..at], placing, left, height)
  }
}

// Adds the strips of a sprite at x and y that meet the column of tiles which starts at `left`.
fn add_pieces(
  edit pieces: List<Piece>,
  sprite: Sprite,
  look: Look,
  x: Int,
  y: Int,
  left: Size,
  canvas_height: Size,
) {
  from sprite
  claim (old pieces).is_prefix_of(pieces)
  claim are_cut_from(
    pieces[old pieces.size..],
    sprite,
    look,
    x - left,
    y,
    canvas_height,
    tile_width,
  )

  spec count = pieces.size

  if look.opacity == 0 { return }

  // After these tests, x and y are small enough to add to.
  if x <= left - sprite.width or x >= left + tile_width { return }
  if y <= -sprite.height or y >= canvas_height { return }

  // A strip is mirrored whole, so the unused part of the last one then hangs out on the left.
  origin = if look.is_mirrored { x + sprite.width - sprite.strips.size * strip_width } else { x }
  first = max(left - origin, 0) / strip_width
  proof is_cut_away(
    pieces[count..],
    sprite,
    look,
    x - left,
    y,
    canvas_height,
    origin - left + first * strip_width,
  )
  for k in first..min(first + 2, sprite.strips.size) {
    invariant (old pieces).is_prefix_of(pieces)
    invariant are_cut_from(
      pieces[count..],
      sprite,
      look,
      x - left,
      y,
      canvas_height,
      origin - left + k * strip_width,
    )

    start = origin + k * strip_width - left
    if start >= tile_width { break }

    strip = sprite.strips[if look.is_mirrored { sprite.strips.size - 1 - k } else { k }]
    (block, skew) = (1 + start.floor_div(block_size), start.floor_mod(block_size))
    piece = Piece {
      strip,
      look,
      style: style_of(look),
      y: y + strip.top,
      dropped: max(-block, 0),
      skipped: max(block, 0),
      skew,
      spill: Int(skew > 0),
    }

    proof one_more_strip(pieces[count..], piece, sprite, k, x - left, y, canvas_height)
    prove (pieces + [piece])[count..] == pieces[count..] + [piece]
    pieces.push(piece)
  }
}

// The canvas's rows top..bottom are those that the garment is on.
internal fn Piece.top(self) -> Int { @y + (tile_height - 1) }
internal fn Piece.bottom(self) -> Int { @y + @strip.opaque.masks.size - (tile_height - 1) }

// Returns the strip's row that's at the top of a tile, or none if the garment misses the tile.
inline fn Piece.row_at(self, tile_top: Size) -> Size? {
  row = tile_top - @y
  if 0 <= row <= @strip.opaque.masks.size - tile_height { row } else { none }
}

// Whether the strip's opaque blocks hide what's behind them. They don't once they're faded at all.
inline fn Piece.is_solid(self) -> Bool { @look.opacity == 255 }

// Flips a mask of a strip's blocks from left to right. The spare bit stays at the top.
inline fn flipped(mask: u64) -> u64 {
  claim every k in 0..64 { has_bit(result, k) == has_bit(mask, 62 - k) }

  mask.reverse_bits() >> 1
}

// Moves a mask of the strip's blocks, flipped if need be, to the tile's blocks in which they start.
inline fn Piece.moved(self, mask: u64) -> u64 { (mask >> @dropped) <<% @skipped }

// Sets each bit for a block of the tile in which one of the spans' blocks starts.
inline fn Piece.load(self, kind: Kind, row: Size, edit moved: Masks) {
  proved require row + tile_height <= @strip.repeats.size
  claim every k in 0..tile_height { moved[k] == @starts(kind, @y + row + k) }

  masks = @strip.spans(kind).masks[row..row + tile_height]
  (dropped, skipped) = (@dropped, @skipped)
  for k in 0..tile_height { moved[k] = masks[k] }
  if @look.is_mirrored {
    for k in 0..tile_height { moved[k] = flipped(moved[k]) }
  }

  for k in 0..tile_height { moved[k] = (moved[k] >> dropped) <<% skipped }
}
