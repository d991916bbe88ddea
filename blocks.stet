// Draws the blocks of a piece that can be seen, in its look.

part of tile

simd fn draw_opaque(edit pixels: Lines, visit: Visit) {
  claim visit.has_drawn(:opaque, old pixels, pixels)

  visit.draw(:opaque, edit pixels)
}

simd fn draw_mixed(edit pixels: Lines, visit: Visit) {
  claim visit.has_drawn(:mixed, old pixels, pixels)

  visit.draw(:mixed, edit pixels)
}

// Draws the blocks of one kind that can be seen. Everything from here on is inline, so each kind
// and style gets a loop of its own, in which both are constants. A piece then pays nothing for a
// look or a highlight that it doesn't have.
inline fn Visit.draw(self, kind: Kind, edit pixels: Lines) {
  claim @has_drawn(kind, old pixels, pixels)

  match @piece.style {
    :plain => @draw_rows(kind, :plain, edit pixels)
    :unlit => @draw_rows(kind, :unlit, edit pixels)
    :lit => @draw_rows(kind, :lit, edit pixels)
  }
}

inline fn Visit.draw_rows(self, kind: Kind, style: Style, edit pixels: Lines) {
  proved require style == @piece.style
  claim @has_drawn(kind, old pixels, pixels)

  for k in 0..tile_height {
    @piece.draw_row(kind, style, @row + k, @blocks[k], edit pixels[k])
  }
}

inline fn Piece.draw_row(self, kind: Kind, style: Style, row: Size, blocks: u64, edit line: Line) {
  proved require row < @strip.repeats.size, style == @style
  claim @has_drawn(@y + row, blocks & @starts(kind, @y + row), old line, line)

  spans = @strip.spans(kind)
  (mask, is_mirrored) = (spans.masks[row], style != :plain and @look.is_mirrored)
  visible = blocks & @moved(if is_mirrored { flipped(mask) } else { mask })
  prove visible == blocks & @starts(kind, @y + row)
  if visible == 0 { return }

  (kept, start) = (mask & ~@strip.repeats[row], spans.starts[row])
  look = @look
  var bits = visible
  while bits != 0 {
    // The blocks that have been taken out of `bits` are drawn, and no others.
    invariant @has_drawn(@y + row, visible & ~bits, old line, line)

    place = bits.trailing_zeros()
    at = place * block_size + @skew
    proof take_lowest(visible, bits)
    number = @block_number(start, kept, bits, is_mirrored)
    proof block_is_kept(self, kind, row, place, number)

    spec undrawn = line
    match kind {
      :opaque if style == :plain => copy_block(@strip.colours[number], at, edit line)
      :mixed if style == :plain => blend_block(@strip.pixels[number], at, edit line)
      :opaque => {
        colours = @strip.colours[number]
        colours[..].prefetch(3 * prefetch_distance)
        draw_in_look(Channels.of_colours(colours, is_mirrored), kind, look, style, at, edit line)
      }
      :mixed => {
        block = @strip.pixels[number][..]
        block.prefetch(prefetch_distance)
        draw_in_look(Channels.of_pixels(block, is_mirrored), kind, look, style, at, edit line)
      }
    }

    proof one_more_block(
      self,
      @y + row,
      visible & ~bits,
      visible & ~(bits & (bits - 1)),
      place,
      old line,
      undrawn,
      line,
    )
    bits &= bits - 1
  }
}

// Says where the strip keeps the pixels of the block that's drawn at the lowest of the tile's
// `bits`. Its row's `kept` blocks are numbered from `start`, and a repeat has the number of the
// last one before it. So this counts them from the strip's left, up to and including that block.
//
// Either way of counting could serve both directions, but is a few percent slower in the other's.
inline fn Piece.block_number(self, start: Size, kept: u64, bits: u64, is_mirrored: Bool) -> Int {
  spec block = @block_at(bits.trailing_zeros())

  proved require bits != 0, is_mirrored == @look.is_mirrored, 0 <= block < 64
  claim result == start + ones_below(kept, block + 1) - 1

  if is_mirrored {
    // The tile's left is the strip's right, so the blocks that don't count are those that are laid
    // down before this one. They and the spare bit are shifted out of the top of the mask.
    uncounted = bits.trailing_zeros() + (@dropped - @skipped + 1)
    proof count_by_shift(kept, block)
    return start - 1 + (kept <<% uncounted).count_ones()
  }

  // These are the blocks that were dropped off the tile's left, and then those that are on it.
  off_tile = kept & ((u64(1) << @dropped) - 1)
  on_tile = @moved(kept) & (bits ^ (bits - 1))
  proof moved_count(self, kept, bits.trailing_zeros() + 1)
  proof counted_by_masks(kept, @dropped, @moved(kept), bits)
  start - 1 + off_tile.count_ones() + on_tile.count_ones()
}

inline fn copy_block(colours: Colours, at: Size, edit line: Line) {
  proved require at + block_size <= line_size
  claim every x in 0..line_size {
    line[x] == if at <= x < at + block_size { opaque_pixel(colours, x - at) } else { (old line)[x] }
  }

  for i in 0..block_size {
    line[at + i] = Pixel.opaque(colours[3 * i], colours[3 * i + 1], colours[3 * i + 2])
  }
}

// A tile reads only a few rows of each layer, which is too little for the processor to see a
// stream.
const prefetch_distance = 32 * block_size

inline fn blend_block(block: Block, at: Size, edit line: Line) {
  proved require at + block_size <= line_size
  claim every x in 0..line_size {
    line[x]
      == if at <= x < at + block_size {
        blended(block[x - at], (old line)[x])
      } else {
        (old line)[x]
      }
  }

  // The loop is only vectorized if this is a slice.
  front = block[..]
  front.prefetch(prefetch_distance)
  for i in 0..block_size {
    invariant every x in 0..line_size {
      line[x]
        == if at <= x < at + i { blended(block[x - at], (old line)[x]) } else { (old line)[x] }
    }

    line[at + i] = front[i].over(line[at + i])
  }
}

// The look is applied on the way to the line, so nothing is kept for it. The block has been
// mirrored already.
inline fn draw_in_look(
  block: Channels,
  kind: Kind,
  look: Look,
  style: Style,
  at: Size,
  edit line: Line,
) {
  proved require at + block_size <= line_size, block.is_valid()
  proved require style == :lit or look.highlight == 0
  proved require kind == :mixed or block.is_opaque()
  claim every x in 0..line_size {
    line[x]
      == if at <= x < at + block_size {
        blended(look.tinted(block.at(x - at)), (old line)[x])
      } else {
        (old line)[x]
      }
  }

  var front = block.times(Pixel.opaque(look.dye[0], look.dye[1], look.dye[2]))
  if style == :lit { front = front.lit(look.highlight) }
  if look.opacity != 255 { front = front.times(Pixel.white(look.opacity)) }
  prove every i in 0..block_size { front.at(i) == look.tinted(block.at(i)) } by {
    unfold look.tinted(block.at(i))
  }

  if look.opacity != 255 or kind == :mixed { front = front.over(line[at..at + block_size]) }
  front.store(edit line[at..at + block_size])
}
