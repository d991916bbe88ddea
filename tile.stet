// Draws a few rows of a canvas at a time, in a buffer that stays in the fastest cache.
//
// The layers are visited twice. Going from front to back, their masks show which blocks aren't
// behind something opaque. Going from back to front, only those blocks are copied or blended.
//
// A tile's line has a block of margin on each side, and bit n of a mask of the tile is its block n,
// so bit 0 is the left margin. A sprite's block is always drawn whole, and may spill into a margin,
// or into a block that a later layer covers or that wasn't asked for. That's how it's clipped.

part proofs/pieces, proofs/touches, proofs/visits

import ./channels { Channels, source_of }
import ./look { Look }
import ./pixel { Pixel, blended, stacked }
import ./placing { Layer, Placing, placings_at }
import ./proofs/ones { count_by_shift, count_next, ones_below, take_lowest }
import ./proofs/stacks { are_clear, has_opaque, stack_joined }
import ./sprite {
  Block, Colours, Kind, Sprite, Strip, block_size, has_block, strip_of_sprite, opaque_pixel,
  strip_width, tile_height,
}

internal const tile_width = strip_width
const line_size = block_size + tile_width + block_size

// A canvas is shared among the idle cores in bands of this many rows.
internal const band_height = 6 * tile_height

// A mask for each row of a tile.
internal type Masks = [u64; tile_height]

internal type Tile { pixels: Lines }
type Lines = [Line; tile_height]
type Line = [Pixel; line_size]

type Shift = Int where 0 <= it < 64
type Position = Int where -(1 << 58) <= it <= 1 << 58

// A strip of a sprite, placed on one column of tiles.
internal type Piece {
  strip: read Strip,
  look: Look,
  is_plain: Bool,

  // The canvas's row at which the strip starts.
  y: Position,

  // The strip's block n starts `skew` pixels into the tile's block n - dropped + skipped. If it's
  // mirrored, its blocks are counted from its right.
  dropped: Shift,
  skipped: Shift,
  skew: Int where 0 <= it < block_size,

  // This is 1 if each block of the strip lies across two of the tile's, and otherwise 0.
  spill: Shift,
}
  claim @spill == Int(@skew > 0) and (@dropped == 0 or @skipped == 0)
  claim @is_plain == (@look == Look {})

// The pixel that a piece has x pixels into its column of tiles, on the canvas's row y.
internal spec fn Piece.at(self, x: Int, y: Int) -> Pixel {
  opaque

  column = x - (@skipped - @dropped - 1) * block_size - @skew
  @look.tinted(@strip.at(if @look.is_mirrored { strip_width - 1 - column } else { column }, y - @y))
}

internal spec fn pixels_at(pieces: [Piece], x: Int, y: Int) -> [Pixel] {
  pieces.map(piece => piece.at(x, y))
}

// On the column of tiles that starts at `left`, the pieces are as good as the placings.
internal spec fn depict<P: Placing>(
  pieces: [Piece],
  placings: [P],
  left: Int,
  height: Int,
) -> Bool {
  opaque

  every y in 0..height {
    every x in 0..tile_width {
      every back: Pixel {
        stacked(pixels_at(pieces, x, y), back) == stacked(placings_at(placings, left + x, y), back)
      }
    }
  }
}

// Left of `end`, the pieces are as good as a sprite that's x pixels into their column, at row y.
spec fn are_cut_from(
  pieces: [Piece],
  sprite: Sprite,
  look: Look,
  x: Int,
  y: Int,
  height: Int,
  end: Int,
) -> Bool {
  every row in 0..height {
    every column in 0..tile_width {
      every back: Pixel {
        stacked(pixels_at(pieces, column, row), back)
          == if column < min(end, x + sprite.width) {
            blended(look.at(sprite, column - x, row - y), back)
          } else {
            back
          }
      }
    }
  }
}

// Whether a mask of a tile has the block that's x pixels into its line.
internal spec fn has_column(blocks: u64, x: Int) -> Bool { has_bit(blocks, 1 + x / block_size) }

// Adds the placings' pieces on the column of tiles that starts at `left`, from back to front.
internal fn add_all<P: Placing>(edit pieces: List<Piece>, placings: [P], left: Size, height: Size) {
  from placings
  claim (old pieces).is_prefix_of(pieces)
  claim depict(pieces[old pieces.size..], placings, left, height)

  spec count = pieces.size
  for at, placing in placings {
    spec before = pieces
    layer = placing.as_layer()
    add_pieces(edit pieces, layer.sprite, layer.look, layer.x, layer.y, left, height)
    proof one_more_placing(before[count..], pieces[count..], placings[..at], placing, left, height)
  }
}

// Adds the strips of a sprite at x and y that meet the column of tiles which starts at `left`.
fn add_pieces(
  edit pieces: List<Piece>,
  sprite: Sprite,
  look: Look,
  x: Int,
  y: Int,
  left: Size,
  canvas_height: Size,
) {
  from sprite
  claim (old pieces).is_prefix_of(pieces)
  claim are_cut_from(
    pieces[old pieces.size..],
    sprite,
    look,
    x - left,
    y,
    canvas_height,
    tile_width,
  )

  spec count = pieces.size

  if look.opacity == 0 { return }

  // After these tests, x and y are small enough to add to.
  if x <= left - sprite.width or x >= left + tile_width { return }
  if y <= -sprite.height or y >= canvas_height { return }

  // A strip is mirrored whole, so the unused part of the last one then hangs out on the left.
  origin = if look.is_mirrored { x + sprite.width - sprite.strips.size * strip_width } else { x }
  first = max(left - origin, 0) / strip_width
  proof is_cut_away(
    pieces[count..],
    sprite,
    look,
    x - left,
    y,
    canvas_height,
    origin - left + first * strip_width,
  )
  for k in first..min(first + 2, sprite.strips.size) {
    invariant (old pieces).is_prefix_of(pieces)
    invariant are_cut_from(
      pieces[count..],
      sprite,
      look,
      x - left,
      y,
      canvas_height,
      origin - left + k * strip_width,
    )

    start = origin + k * strip_width - left
    if start >= tile_width { break }

    strip = sprite.strips[if look.is_mirrored { sprite.strips.size - 1 - k } else { k }]
    (block, skew) = (1 + start.floor_div(block_size), start.floor_mod(block_size))
    piece = Piece {
      strip,
      look,
      is_plain: look == Look {},
      y: y + strip.top,
      dropped: max(-block, 0),
      skipped: max(block, 0),
      skew,
      spill: Int(skew > 0),
    }

    proof one_more_strip(pieces[count..], piece, sprite, k, x - left, y, canvas_height)
    prove (pieces + [piece])[count..] == pieces[count..] + [piece]
    pieces.push(piece)
  }
}

// The canvas's rows top..bottom are those that the garment is on.
internal fn Piece.top(self) -> Int { @y + (tile_height - 1) }
internal fn Piece.bottom(self) -> Int { @y + @strip.opaque.masks.size - (tile_height - 1) }

// Returns the strip's row that's at the top of a tile, or none if the garment misses the tile.
inline fn Piece.row_at(self, tile_top: Size) -> Size? {
  row = tile_top - @y
  if 0 <= row <= @strip.opaque.masks.size - tile_height { row } else { none }
}

// Whether the strip's opaque blocks hide what's behind them. They don't once they're faded at all.
inline fn Piece.is_solid(self) -> Bool { @look.opacity == 255 }

// Flips a mask of a strip's blocks from left to right. The spare bit stays at the top.
inline fn flipped(mask: u64) -> u64 {
  claim every k in 0..64 { has_bit(result, k) == has_bit(mask, 62 - k) }

  mask.reverse_bits() >> 1
}

// Moves a mask of the strip's blocks, flipped if need be, to the tile's blocks in which they start.
inline fn Piece.moved(self, mask: u64) -> u64 { (mask >> @dropped) <<% @skipped }

// Sets each bit for a block of the tile in which one of the spans' blocks starts.
inline fn Piece.load(self, kind: Kind, row: Size, edit moved: Masks) {
  proved require row + tile_height <= @strip.repeats.size
  claim every k in 0..tile_height { moved[k] == @starts(kind, @y + row + k) }

  masks = @strip.spans(kind).masks[row..row + tile_height]
  (dropped, skipped) = (@dropped, @skipped)
  for k in 0..tile_height { moved[k] = masks[k] }
  if @look.is_mirrored {
    for k in 0..tile_height { moved[k] = flipped(moved[k]) }
  }

  for k in 0..tile_height { moved[k] = (moved[k] >> dropped) <<% skipped }
}

// The blocks of the tile that are partly under a piece's blocks, and those that are wholly.
inline fn reached(starts: u64, spill: Shift) -> u64 { starts | (starts <<% spill) }
inline fn covered(starts: u64, spill: Shift) -> u64 { starts & (starts <<% spill) }

// Returns the blocks of a tile that are on the canvas, given what's left of its width and height.
internal fn blocks_within(width: Size, height: Size) -> Masks {
  claim every k in 0..min(height, tile_height) {
    every x in 0..min(width, tile_width) { has_column(result[k], x) }
  }

  mask = ((u64(1) << min(width, tile_width).ceil_div(block_size)) - 1) << 1
  var blocks = [u64(0); tile_height]
  for k in 0..tile_height {
    blocks[k] = if k < height { mask } else { 0 }
  }

  blocks
}

// No piece touches the pixel, or one in front of them hides it.
internal spec fn is_untouched(pieces: [Piece], in_front: [Piece], x: Int, y: Int) -> Bool {
  opaque

  are_clear(pixels_at(pieces, x, y)) or has_opaque(pixels_at(in_front, x, y))
}

// Returns those of a tile's blocks that a piece touches, and that nothing in front of it hides.
internal simd fn visibly_touched(
  pieces: [Piece],
  in_front: [Piece],
  top: Size,
  blocks: Masks,
) -> Masks {
  claim every k in 0..tile_height {
    every x in 0..tile_width {
      if has_column(blocks[k], x) and not has_column(result[k], x) {
        is_untouched(pieces, in_front, x, top + k)
      }
    }
  }

  var touched = [u64(0); tile_height], opaque = [u64(0); tile_height], mixed = [u64(0); tile_height]
  for at, piece in pieces {
    proof one_more_touch(pieces[..at], piece, in_front[..0], top, blocks, touched)
    row = piece.row_at(top) else continue
    piece.load(:opaque, row, edit opaque)
    piece.load(:mixed, row, edit mixed)
    spill = piece.spill
    for k in 0..tile_height {
      touched[k] |= blocks[k] & reached(opaque[k] | mixed[k], spill)
    }
  }

  for at, piece in in_front {
    invariant has_touched(pieces, in_front[..at], top, blocks, touched)

    proof one_more_cover(pieces, in_front[..at], piece, top, blocks, touched)
    row = piece.row_at(top) else continue
    if not piece.is_solid() { continue }

    piece.load(:opaque, row, edit opaque)
    spill = piece.spill
    for k in 0..tile_height { touched[k] &= ~covered(opaque[k], spill) }
  }

  touched
}

internal inline fn Tile.new() -> Tile {
  Tile { pixels: [[Pixel.transparent(); line_size]; tile_height] }
}

// Returns a row, without its margins.
internal inline fn Tile.line(self, k: Size) -> [Pixel] {
  require k < tile_height
  claim result.size == tile_width

  @pixels[k][block_size..line_size - block_size]
}

// The blocks of a piece that can be seen.
type Visit { piece: read Piece, row: Size, blocks: Masks }
  where row + tile_height <= piece.strip.opaque.masks.size

// Draws the given blocks of the tile that starts at the canvas's row `top`. Any other block may be
// left holding anything.
internal fn Tile.draw(edit self, pieces: [Piece], top: Size, blocks: Masks, background: Pixel) {
  claim every k in 0..tile_height {
    every x in 0..tile_width {
      if has_column(blocks[k], x) {
        @line(k)[x] == stacked(pixels_at(pieces, x, top + k), background)
      }
    }
  }

  var visits = List<Visit>()
  visits.reserve(min(pieces.size, 32))
  bare = find_visible(pieces, top, blocks, edit visits)
  fill(edit @pixels, bare, background)
  proof start_drawing(pieces, top, blocks, visits, bare, background, @pixels)
  for at, visit in reverse visits {
    invariant will_show(pieces, top, blocks, background, visits[..at], @pixels)

    spec undrawn = @pixels
    is_plain = visit.piece.is_plain
    if is_plain { copy_opaque(edit @pixels, visit) } else { opaque_in_look(edit @pixels, visit) }
    spec copied = @pixels
    if is_plain { blend_mixed(edit @pixels, visit) } else { mixed_in_look(edit @pixels, visit) }
    proof one_visit_less(
      pieces,
      top,
      blocks,
      background,
      visits[..at + 1],
      undrawn,
      copied,
      @pixels,
    )
  }
}

// Lists what can be seen, from front to back, and returns the blocks where the background shows.
simd fn find_visible(pieces: [Piece], top: Size, blocks: Masks, edit visits: List<Visit>) -> Masks {
  from pieces
  proved require visits.is_empty()
  claim are_found(pieces, top, blocks, visits, result)

  var open = blocks, opaque = [u64(0); tile_height], mixed = [u64(0); tile_height]
  for at, piece in reverse pieces {
    // The visits so far draw all that the pieces so far would. Behind a block that's no longer
    // open, nothing matters.
    invariant are_found(pieces[at..], top, blocks, visits, open)

    proof if piece.row_at(top) is none {
      misses_tile(piece, top)
      pass_over(piece, pieces[at + 1..], top, blocks, visits, open)
    }

    row = piece.row_at(top) else continue
    piece.load(:opaque, row, edit opaque)
    piece.load(:mixed, row, edit mixed)

    spill = piece.spill
    var seen = [u64(0); tile_height], any_seen: u64 = 0
    for k in 0..tile_height {
      seen[k] = (opaque[k] | mixed[k]) & (open[k] | (open[k] >> spill))
    }

    spec was_open = open
    if piece.is_solid() {
      for k in 0..tile_height { open[k] &= ~covered(opaque[k], spill) }
    }

    for k in 0..tile_height { any_seen |= seen[k] }
    if any_seen != 0 {
      visit = Visit { piece, row, blocks: seen }
      proof one_more_visit(visit, pieces[at + 1..], top, blocks, visits, was_open, open)
      visits.push(visit)
    } else {
      proof nothing_seen(piece, top, was_open, open)
      proof pass_over(piece, pieces[at + 1..], top, blocks, visits, open)
    }
  }

  open
}

simd fn fill(edit pixels: Lines, blocks: Masks, colour: Pixel) {
  claim every k in 0..tile_height { is_filled(pixels[k], blocks[k], colour) }

  for k in 0..tile_height { fill_row(edit pixels[k], blocks[k], colour) }
}

inline fn fill_row(edit line: Line, blocks: u64, colour: Pixel) {
  claim is_filled(line, blocks, colour)

  var bits = blocks
  while bits != 0 {
    at = bits.trailing_zeros() * block_size
    line[at..at + block_size].fill(colour)
    bits &= bits - 1
  }
}

simd fn copy_opaque(edit pixels: Lines, visit: Visit) {
  proved require visit.piece.is_plain
  claim visit.has_drawn(:opaque, old pixels, pixels)

  visit.draw(:opaque, :plain, edit pixels)
}

simd fn blend_mixed(edit pixels: Lines, visit: Visit) {
  proved require visit.piece.is_plain
  claim visit.has_drawn(:mixed, old pixels, pixels)

  visit.draw(:mixed, :plain, edit pixels)
}

simd fn opaque_in_look(edit pixels: Lines, visit: Visit) {
  claim visit.has_drawn(:opaque, old pixels, pixels)

  if visit.piece.look.highlight == 0 {
    visit.draw(:opaque, :unlit, edit pixels)
  } else {
    visit.draw(:opaque, :lit, edit pixels)
  }
}

simd fn mixed_in_look(edit pixels: Lines, visit: Visit) {
  claim visit.has_drawn(:mixed, old pixels, pixels)

  if visit.piece.look.highlight == 0 {
    visit.draw(:mixed, :unlit, edit pixels)
  } else {
    visit.draw(:mixed, :lit, edit pixels)
  }
}

// How much of a look is applied: none, all but the highlight, or all of it.
type Style = plain | unlit | lit

// Whether drawing in this style leaves out nothing that the piece has.
spec fn Piece.suits(self, style: Style) -> Bool {
  match style {
    :plain => @is_plain
    :unlit => @look.highlight == 0
    :lit => true
  }
}

// Draws the blocks of one kind that can be seen. It's inline, so that `kind` and `style` are
// constants, and a piece pays nothing for a look or a highlight that it doesn't have.
inline fn Visit.draw(self, kind: Kind, style: Style, edit pixels: Lines) {
  proved require @piece.suits(style)
  claim @has_drawn(kind, old pixels, pixels)

  for k in 0..tile_height {
    @piece.draw_row(kind, style, @row + k, @blocks[k], edit pixels[k])
  }
}

inline fn Piece.draw_row(self, kind: Kind, style: Style, row: Size, blocks: u64, edit line: Line) {
  proved require row < @strip.repeats.size, @suits(style)
  claim @has_drawn(@y + row, blocks & @starts(kind, @y + row), old line, line)

  (is_plain, is_lit) = (style == :plain, style == :lit)
  spans = @strip.spans(kind)
  (mask, is_mirrored) = (spans.masks[row], not is_plain and @look.is_mirrored)
  visible = blocks & @moved(if is_mirrored { flipped(mask) } else { mask })
  prove visible == blocks & @starts(kind, @y + row)
  if visible == 0 { return }

  // A block's pixels are the last that were kept, up to and including its own place.
  (kept, start) = (mask & ~@strip.repeats[row], spans.starts[row])
  before = start + (kept & ((u64(1) << @dropped) - 1)).count_ones() - 1
  (moved, turn) = (@moved(kept), 1 + @dropped - @skipped)
  look = @look
  var bits = visible
  while bits != 0 {
    invariant @has_drawn(@y + row, visible & ~bits, old line, line)

    place = bits.trailing_zeros()
    at = place * block_size + @skew
    number = if is_mirrored {
      start + (kept <<% (place + turn)).count_ones() - 1
    } else {
      before + (moved & (bits ^ (bits - 1))).count_ones()
    }

    proof {
      take_lowest(visible, bits)
      if is_mirrored {
        counted_from_right(self, kind, row, place)
      } else {
        counted_from_left(self, kind, row, bits)
      }

      block_is_kept(self, kind, row, place, number)
    }

    spec undrawn = line
    match kind {
      :opaque if is_plain => copy_block(@strip.colours[number], at, edit line)
      :mixed if is_plain => blend_block(@strip.pixels[number], at, edit line)
      :opaque => {
        colours = @strip.colours[number]
        colours[..].prefetch(3 * prefetch_distance)
        draw_in_look(Channels.of_colours(colours, is_mirrored), look, is_lit, true, at, edit line)
      }
      :mixed => {
        block = @strip.pixels[number][..]
        block.prefetch(prefetch_distance)
        draw_in_look(Channels.of_pixels(block, is_mirrored), look, is_lit, false, at, edit line)
      }
    }

    proof one_more_block(
      self,
      @y + row,
      visible & ~bits,
      visible & ~(bits & (bits - 1)),
      place,
      old line,
      undrawn,
      line,
    )
    bits &= bits - 1
  }
}

inline fn copy_block(colours: Colours, at: Size, edit line: Line) {
  proved require at + block_size <= line_size
  claim every x in 0..line_size {
    line[x] == if at <= x < at + block_size { opaque_pixel(colours, x - at) } else { (old line)[x] }
  }

  // Having a row of 64 bytes is what gets the caller a version for AVX-512.
  var bytes = [u8(0); 64]
  for i in 0..3 * block_size { bytes[i] = colours[i] }
  for i in 0..block_size {
    line[at + i] = Pixel.opaque(bytes[3 * i], bytes[3 * i + 1], bytes[3 * i + 2])
  }
}

// A tile reads only a few rows of each layer, which is too little for the processor to see a
// stream.
const prefetch_distance = 32 * block_size

inline fn blend_block(block: Block, at: Size, edit line: Line) {
  proved require at + block_size <= line_size
  claim every x in 0..line_size {
    line[x]
      == if at <= x < at + block_size {
        blended(block[x - at], (old line)[x])
      } else {
        (old line)[x]
      }
  }

  // The loop is only vectorized if this is a slice.
  front = block[..]
  front.prefetch(prefetch_distance)
  for i in 0..block_size {
    invariant every x in 0..line_size {
      line[x]
        == if at <= x < at + i { blended(block[x - at], (old line)[x]) } else { (old line)[x] }
    }

    line[at + i] = front[i].over(line[at + i])
  }
}

// The look is applied on the way to the line, so nothing is kept for it. The block has been
// mirrored already.
inline fn draw_in_look(
  block: Channels,
  look: Look,
  is_lit: Bool,
  is_opaque: Bool,
  at: Size,
  edit line: Line,
) {
  proved require at + block_size <= line_size, block.is_valid()
  proved require is_lit or look.highlight == 0
  proved require not is_opaque or block.is_opaque()
  claim every x in 0..line_size {
    line[x]
      == if at <= x < at + block_size {
        blended(look.tinted(block.at(x - at)), (old line)[x])
      } else {
        (old line)[x]
      }
  }

  var front = block.times(Pixel.opaque(look.dye[0], look.dye[1], look.dye[2]))
  if is_lit { front = front.lit(look.highlight) }
  if look.opacity != 255 { front = front.times(Pixel.white(look.opacity)) }
  prove every i in 0..block_size { front.at(i) == look.tinted(block.at(i)) } by {
    unfold look.tinted(block.at(i))
  }

  if look.opacity != 255 or not is_opaque { front = front.over(line[at..at + block_size]) }
  front.store(edit line[at..at + block_size])
}
