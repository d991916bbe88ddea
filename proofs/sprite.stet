// What each stage of indexing has found, for the proofs of sprite.stet.

part of sprite

spec fn Source.at(self, i: Int) -> Pixel {
  match self {
    :pixels(pixels) => pixels.get(i) else Pixel.transparent()
    :bytes(bytes) => pixel_of(bytes, i)
  }
}

spec fn Source.is_valid(self, i: Int) -> Bool {
  match self {
    :pixels(_) => true
    :bytes(bytes) =>
      0 <= i < bytes.size / 4 and pixel_of(bytes, i).to_word() == bytes.load_le32(4 * i)
  }
}

// A window is transparent all round.
spec fn Window.at(self, x: Int, y: Int) -> Pixel {
  if not (0 <= x < @width and 0 <= y < @height) { return Pixel.transparent() }
  @source.at(y * @image_width + @left + x)
}

spec fn Window.line(self, y: Int) -> [Pixel] {
  opaque

  claim result.size == 64 * block_size
  claim every x in 0..64 * block_size { result[x] == @at(x, y) }

  range_list(0, 64 * block_size).map(x => @at(x, y))
}

spec fn Window.is_scanned(self, y: Int, row: Row) -> Bool {
  opaque

  row.describes(@line(y), @width.ceil_div(block_size))
    and row.is_valid == every x in 0..@width { @source.is_valid(y * @image_width + @left + x) }
}

spec fn is_opaque_block(line: [Pixel], k: Int) -> Bool {
  opaque

  require 0 <= k < 64, line.size == 64 * block_size

  every x in k * block_size..(k + 1) * block_size { line[x].alpha() == 255 }
}

spec fn is_empty_block(line: [Pixel], k: Int) -> Bool {
  opaque

  require 0 <= k < 64, line.size == 64 * block_size

  every x in k * block_size..(k + 1) * block_size { line[x] == Pixel.transparent() }
}

spec fn is_repeated_block(line: [Pixel], k: Int) -> Bool {
  opaque

  require 0 < k < 64, line.size == 64 * block_size

  every x in k * block_size..(k + 1) * block_size { line[x] == line[x - block_size] }
}

// The row's masks are right for the line's first `count` blocks, and have no others.
spec fn Row.describes(self, line: [Pixel], count: Int) -> Bool {
  require line.size == 64 * block_size

  every k in 0..64 {
    has_bit(@opaque, k) == (k < count and is_opaque_block(line, k))
      and has_bit(@mixed, k)
        == (k < count and not is_empty_block(line, k) and not is_opaque_block(line, k))
      and (not has_bit(@repeats, k)
        or (0 < k < count and not is_empty_block(line, k) and is_repeated_block(line, k)))
  }
}

spec fn Window.block(self, y: Int, k: Int) -> Block {
  opaque

  claim every i in 0..block_size { result[i] == @at(k * block_size + i, y) }

  var block = [Pixel.transparent(); block_size]
  for i in 0..block_size {
    invariant every done in 0..i { block[done] == @at(k * block_size + done, y) }

    block[i] = @at(k * block_size + i, y)
  }

  block
}

// Each row starts where the blocks that the row above it keeps end.
spec fn Spans.counts(self, repeats: [u64]) -> Bool {
  repeats.size == @masks.size and @starts[0] == 0 and every row in 0..repeats.size {
    @starts[row + 1] == @starts[row] + (@masks[row] & ~repeats[row]).count_ones()
  }
}

proof fn starts_grow(spans: Spans, repeats: [u64]) {
  require spans.counts(repeats)
  claim every b in 0..=repeats.size {
    every a in 0..=b { spans.starts[a] <= spans.starts[b] }
  }
}

// What `store` makes of the blocks of row y that the mask picks is in `kept`, from `start` on.
spec fn Window.is_kept<T: Plain>(
  self,
  y: Int,
  mask: u64,
  kept: [T],
  start: Int,
  store: fn(Block) -> T,
) -> Bool {
  every k in 0..64 {
    if has_bit(mask, k) {
      0 <= start + ones_below(mask, k) < kept.size
        and ones_below(mask, k) < mask.count_ones()
        and kept[start + ones_below(mask, k)] == store(@block(y, k))
    }
  }
}

// Each of the mask's blocks that's marked as a repeat has an equal one on its left.
spec fn Window.has_repeats(self, y: Int, mask: u64, repeats: u64) -> Bool {
  opaque

  every k in 0..64 {
    if has_bit(mask, k) and has_bit(repeats, k) {
      has_bit(mask, k - 1) and @block(y, k) == @block(y, k - 1)
    }
  }
}

// These masks are right for row y, which may be above or below the window.
spec fn Window.has_masks(self, y: Int, opaque: u64, mixed: u64, repeats: u64) -> Bool {
  opaque

  ((opaque == 0 and mixed == 0) or 0 <= y < @height)
    and fits(opaque, @width)
    and fits(mixed, @width)
    and @has_repeats(y, opaque, repeats)
    and @has_repeats(y, mixed, repeats)
    and every k in 0..64 {
      if has_bit(opaque, k) {
        not has_bit(mixed, k) and is_opaque_block(@line(y), k)
      } else {
        has_bit(mixed, k) or is_empty_block(@line(y), k)
      }
    }
}

proof fn repeat_is_alike(window: Window, y: Int, k: Int) {
  require 0 < k < 64, is_repeated_block(window.line(y), k)
  claim window.block(y, k) == window.block(y, k - 1)
  claim is_opaque_block(window.line(y), k) == is_opaque_block(window.line(y), k - 1)
  claim is_empty_block(window.line(y), k) == is_empty_block(window.line(y), k - 1)
}

proof fn masks_of_row(window: Window, y: Int, row: Row) {
  require if 0 <= y < window.height { window.is_scanned(y, row) } else { row == Row {} }
  claim window.has_masks(y, row.opaque, row.mixed, row.repeats)

  if 0 <= y < window.height {
    prove every k in 0..64 {
      if has_bit(row.repeats, k) {
        has_bit(row.opaque, k) == has_bit(row.opaque, k - 1)
          and has_bit(row.mixed, k) == has_bit(row.mixed, k - 1)
          and window.block(y, k) == window.block(y, k - 1)
      }
    } by {
      repeat_is_alike(window, y, k)
    }
  }
}

proof fn spans_of_rows(window: Window, top: Int, opaque: Spans, mixed: Spans, repeats: [u64]) {
  require opaque.masks.size == repeats.size, mixed.masks.size == repeats.size
  require every row in 0..repeats.size {
    window.has_masks(top + row, opaque.masks[row], mixed.masks[row], repeats[row])
  }

  claim opaque.is_within(top, window.width, window.height)
  claim mixed.is_within(top, window.width, window.height)
  claim every row, mask in opaque.masks { window.has_repeats(top + row, mask, repeats[row]) }
  claim every row, mask in mixed.masks { window.has_repeats(top + row, mask, repeats[row]) }
}

// A repeat's pixels are found with those of the first block of its run.
proof fn repeat_is_kept<T: Plain>(
  window: Window,
  y: Int,
  mask: u64,
  repeats: u64,
  kept: [T],
  start: Int,
  store: fn(Block) -> T,
  k: Int,
) {
  require window.has_repeats(y, mask, repeats),
    window.is_kept(y, mask & ~repeats, kept, start, store)
  require has_bit(mask, k)
  decreases k
  claim kept.get(start + ones_below(mask & ~repeats, k + 1) - 1) == store(window.block(y, k))

  count_next(mask & ~repeats, k)
  unfold window.has_repeats(y, mask, repeats)
  if has_bit(repeats, k) {
    repeat_is_kept(window, y, mask, repeats, kept, start, store, k - 1)
  }
}

proof fn masks_are_laid_out(window: Window, y: Int, opaque: u64, mixed: u64, repeats: u64) {
  require window.has_masks(y, opaque, mixed, repeats)
  claim opaque & mixed == 0 and not has_bit(opaque | mixed, 63)
}

spec fn Strip.shows(self, window: Window) -> Bool {
  opaque

  every y in 0..window.height {
    every x in 0..strip_width { @at(x, y - @top) == window.at(x, y) }
  }
}

// The strip has the window's masks, and keeps its blocks.
spec fn Strip.keeps(self, window: Window, row: Int) -> Bool {
  require 0 <= row < @repeats.size

  window.has_masks(@top + row, @opaque.masks[row], @mixed.masks[row], @repeats[row])
    and (every k in 0..64 {
      if has_bit(@opaque.masks[row], k) {
        @colours.get(@opaque.number(@repeats, row, k)) == colours_of(window.block(@top + row, k))
      }
    })
    and every k in 0..64 {
      if has_bit(@mixed.masks[row], k) {
        @pixels.get(@mixed.number(@repeats, row, k)) == window.block(@top + row, k)
      }
    }
}

proof fn pixel_is_kept(strip: Strip, window: Window, x: Int, row: Int) {
  require 0 <= row < strip.repeats.size, 0 <= x < strip_width, strip.keeps(window, row)
  claim strip.at(x, row) == window.at(x, strip.top + row)

  (y, k, i) = (strip.top + row, x / block_size, x % block_size)
  prove window.block(y, k)[i] == window.at(x, y) and window.line(y)[x] == window.at(x, y)
  if has_bit(strip.opaque.masks[row], k) { prove is_opaque_block(window.line(y), k) }
}

proof fn empty_row(window: Window, x: Int, y: Int) {
  require window.has_masks(y, 0, 0, 0), 0 <= x < strip_width
  claim window.at(x, y) == Pixel.transparent()

  prove not has_bit(0, x / block_size)
}

proof fn strip_shows(strip: Strip, window: Window) {
  require every row in 0..strip.repeats.size { strip.keeps(window, row) }
  require every y in 0..window.height {
    if not (0 <= y - strip.top < strip.repeats.size) { window.has_masks(y, 0, 0, 0) }
  }

  require strip.opaque.is_within(strip.top, window.width, window.height)
  require strip.mixed.is_within(strip.top, window.width, window.height)
  claim strip.shows(window) and strip.is_within(window.width, window.height)

  prove every row in 0..strip.repeats.size {
    every x in 0..strip_width { strip.at(x, row) == window.at(x, strip.top + row) }
  } by {
    pixel_is_kept(strip, window, x, row)
  }

  prove every y in 0..window.height {
    every x in 0..strip_width { strip.at(x, y - strip.top) == window.at(x, y) }
  } by {
    if not (0 <= y - strip.top < strip.repeats.size) { empty_row(window, x, y) }
  }
}

// The strip has the pixels of an image's columns from `left` on.
spec fn Strip.is_cut_from(self, source: Source, width: Int, height: Int, left: Int) -> Bool {
  opaque

  every y in 0..height {
    every x in 0..min(width - left, strip_width) {
      @at(x, y - @top) == source.at(y * width + left + x)
    }
  }
}

proof fn cut_from_window(strip: Strip, window: Window) {
  require strip.shows(window), window.width == min(window.image_width - window.left, strip_width)
  claim strip.is_cut_from(window.source, window.image_width, window.height, window.left)
}

spec fn Source.is_valid_at(self, width: Int, x: Int, y: Int) -> Bool {
  opaque

  @is_valid(y * width + x)
}

// The image's columns before `end` are valid.
spec fn Source.is_valid_up_to(self, width: Int, height: Int, end: Int) -> Bool {
  every y in 0..height {
    every x in 0..end { @is_valid_at(width, x, y) }
  }
}

proof fn all_are_valid(source: Source, width: Int, height: Int) {
  require width >= 0, height >= 0, source.is_valid_up_to(width, height, width)
  claim every i in 0..width * height { source.is_valid(i) } by {
    prove source.is_valid_at(width, i % width, i / width)
  }
}

// What drawing needs to know of a block of a strip's spans.
internal proof fn has_block(strip: Strip, kind: Kind, row: Int, k: Int) {
  spec number = strip.spans(kind).number(strip.repeats, row, k)
  spec start = k * block_size

  require 0 <= row < strip.repeats.size, has_bit(strip.spans(kind).masks[row], k)

  claim if kind == :opaque {
    0 <= number < strip.colours.size and every x in start..start + block_size {
      strip.at(x, row) == opaque_pixel(strip.colours[number], x - start)
        and strip.at(x, row).alpha() == 255
    }
  }

  claim if kind == :mixed {
    0 <= number < strip.pixels.size and every x in start..start + block_size {
      strip.at(x, row) == strip.pixels[number][x - start]
    }
  }

  prove k < 63 and not (has_bit(strip.opaque.masks[row], k) and has_bit(strip.mixed.masks[row], k))
}

// A strip has the sprite's pixels in its own columns, and nothing outside them.
internal proof fn strip_of_sprite(sprite: Sprite, k: Int, x: Int, y: Int) {
  spec strip = sprite.strips[k]

  require 0 <= k < sprite.strips.size

  claim strip.at(x - k * strip_width, y - strip.top)
    == if k * strip_width <= x < (k + 1) * strip_width {
      sprite.at(x, y)
    } else {
      Pixel.transparent()
    }

  unfold strip.is_within(min(sprite.width - k * strip_width, strip_width), sprite.height)
}
