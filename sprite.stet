// An image whose rows are indexed into spans, so that drawing it only visits what can be seen.
//
// A row is cut into blocks of pixels, and its spans are the runs of set bits in two masks: one for
// the blocks to copy, and one for those to blend. A few operations on words can then clip all of a
// row's spans, or take away the parts that are hidden behind another garment.

part proofs/sprite

import masks { bitmask_x16 }
import parallel
import ./image { Image }
import ./pixel { Pixel }
import ./proofs/ones { count_grows, count_next, lowest_bit, ones_below }
import ./rgba {
  BadImage, has_pixel, has_size, is_first_fault, is_premultiplied, is_right_size, pixel_of,
  read_pixels,
}
import ./straight { straight_pixel_of }

// This many pixels make one AVX-512 vector, or two of AVX2's.
internal const block_size = 16

internal type Block = [Pixel; block_size]

// The red, green and blue bytes of an opaque block.
internal type Colours = [u8; 3 * block_size]

// A mask has one bit to spare, since a row of 63 blocks lies across 64 once it's moved sideways.
internal const strip_width = 63 * block_size

// Drawing reads the masks of this many rows at once.
internal const tile_height = 4

// A garment, ready to draw. Its transparent stretches have no span, and their pixels aren't kept.
pub type Sprite {
  pub readonly width: Size,
  pub readonly height: Size,
  internal readonly strips: List<Strip>,
}
  // Its strips cover its width, and their spans don't leave its rectangle.
  claim @strips.size == if @height == 0 { 0 } else { @width.ceil_div(strip_width) }
  claim every k, strip in @strips {
    strip.is_within(min(@width - k * strip_width, strip_width), @height)
  }

// As many of a sprite's columns as a mask has room for. It starts at the sprite's row `top`, and
// has just enough empty rows above and below the garment for a tile that meets only its edge.
internal type Strip {
  internal readonly top: Top,
  internal readonly opaque: Spans,
  internal readonly colours: List<Colours>,

  // Blending is exact for transparent and opaque pixels too, so a mixed block is simply blended.
  // Lace then makes one long span, and not a span of every thread and hole.
  internal readonly mixed: Spans,
  internal readonly pixels: List<Block>,

  // For each row, the blocks that equal the one on their left, as in cloth of a plain colour. They
  // aren't kept again.
  internal readonly repeats: List<u64>,
} where opaque.masks.size == repeats.size and mixed.masks.size == repeats.size
  // Each block of its spans has its pixels kept.
  claim @opaque.are_kept(@repeats, @colours.size) and @mixed.are_kept(@repeats, @pixels.size)
  // No block is of both kinds or in the spare bit, and the rows at each end are empty.
  claim every row in 0..@repeats.size {
    is_laid_out(@opaque.masks[row], @mixed.masks[row], row, @repeats.size)
  }

type Top = Int where -tile_height < it <= Size.max_items()

internal type Kind = opaque | mixed

internal inline fn Strip.spans(self, kind: Kind) -> read Spans {
  match kind {
    :opaque => @opaque
    :mixed => @mixed
  }
}

// Where a strip's blocks of one kind are. Row y has one for each bit of masks[y], with the lowest
// bit on the left, and the rows above it keep starts[y] in all.
internal data Spans { masks: List<u64>, starts: List<Size> } where starts.size == masks.size + 1

// The pixel that a sprite has at x and y. It's transparent all round.
pub spec fn Sprite.at(self, x: Int, y: Int) -> Pixel {
  opaque

  claim if not (0 <= x < @width and 0 <= y < @height) { result.rgba() == [0, 0, 0, 0] }

  if not (0 <= x < @width and 0 <= y < @height) { return Pixel.transparent() }
  strip = @strips[x / strip_width]
  strip.at(x % strip_width, y - strip.top)
}

// Reads a pixel back out of the spans.
internal spec fn Strip.at(self, x: Int, row: Int) -> Pixel {
  opaque

  if not (0 <= x < strip_width and 0 <= row < @repeats.size) { return Pixel.transparent() }
  (k, i) = (x / block_size, x % block_size)
  if has_bit(@opaque.masks[row], k) {
    opaque_pixel(@colours[@opaque.number(@repeats, row, k)], i)
  } else if has_bit(@mixed.masks[row], k) {
    @pixels[@mixed.number(@repeats, row, k)][i]
  } else {
    Pixel.transparent()
  }
}

internal spec fn is_laid_out(opaque: u64, mixed: u64, row: Int, row_count: Int) -> Bool {
  opaque & mixed == 0
    and not has_bit(opaque | mixed, 63)
    and (tile_height - 1 <= row <= row_count - tile_height or opaque | mixed == 0)
}

// None of a mask's blocks starts at or after `width`.
spec fn fits(mask: u64, width: Int) -> Bool {
  every k in 0..64 {
    if has_bit(mask, k) { k * block_size < width }
  }
}

// Each block is on a picture of this size, if the spans' first row is its row `top`.
spec fn Spans.is_within(self, top: Int, width: Int, height: Int) -> Bool {
  every row, mask in @masks { mask == 0 or (0 <= top + row < height and fits(mask, width)) }
}

spec fn Strip.is_within(self, width: Int, height: Int) -> Bool {
  opaque

  @opaque.is_within(@top, width, height)
    and @mixed.is_within(@top, width, height)
    and every row in 0..@repeats.size {
      every x in width..strip_width { @at(x, row) == Pixel.transparent() }
    }
}

// Where the pixels of a row's block k are kept. They're the last up to and including its own place.
internal spec fn Spans.number(self, repeats: [u64], row: Int, k: Int) -> Int {
  require 0 <= row < @masks.size, repeats.size == @masks.size, 0 <= k < 64

  @starts[row] + ones_below(@masks[row] & ~repeats[row], k + 1) - 1
}

internal spec fn Spans.are_kept(self, repeats: [u64], count: Int) -> Bool {
  opaque

  repeats.size == @masks.size and every row, mask in @masks {
    every k in 0..64 {
      if has_bit(mask, k) { 0 <= @number(repeats, row, k) < count }
    }
  }
}

internal spec fn opaque_pixel(colours: Colours, i: Int) -> Pixel {
  require 0 <= i < block_size

  Pixel.opaque(colours[3 * i], colours[3 * i + 1], colours[3 * i + 2])
}

// The pixels of an image, by rows. Bytes haven't been checked yet.
type Source = pixels([Pixel]) | bytes([u8])

fn Source.size(self) -> Size {
  match self {
    :pixels(pixels) => pixels.size
    :bytes(bytes) => bytes.size / 4
  }
}

// The columns of an image that make one strip.
type Window { source: Source, image_width: Size, height: Size, left: Size, width: Size }
  where 0 < width <= strip_width
    and left + width <= image_width
    and source.size() == image_width * height

// One row of a window, with padding after its end.
type Line = [Pixel; 64 * block_size]

// A `proved require` may name this, but mustn't reach a call of one of our ordinary functions. An
// importer would have to assume that the call returns, and couldn't say `must not panic`.
const padding = Pixel.transparent()

type BlockNumber = Int where 0 <= it < 64

type Row { opaque: u64 = 0, mixed: u64 = 0, repeats: u64 = 0, is_valid: Bool = true }

// What was found in each of a window's rows.
type Scan { window: Window, rows: List<Row> } where rows.size == window.height
  claim every y, row in @rows { @window.is_scanned(y, row) }

// Indexing is shared among the idle cores in batches of this many rows.
const batch_height = 32

// Indexes an image. The sprite has its own copy of the pixels that it needs.
pub fn Sprite.new(image: Image) -> Sprite {
  claim never panics
  claim result.width == image.width and result.height == image.height
  claim every y in 0..image.height {
    every x in 0..image.width { result.at(x, y) == image.get(x, y) }
  }

  index(:pixels(image.pixels), image.width, image.height).0
}

// Indexes the bytes that Image.from_rgba reads, and refuses the same ones, without making an Image.
pub fn Sprite.from_rgba(width: Int, height: Int, bytes: [u8]) -> Sprite fails BadImage {
  claim never panics
  claim succeeds == (has_size(bytes, width, height) and is_premultiplied(bytes))
  claim if fails problem { is_first_fault(problem, width, height, bytes) }
  claim if succeeds { result.width == width and result.height == height }
  claim if succeeds {
    every y in 0..height {
      every x in 0..width { has_pixel(bytes, y * width + x, result.at(x, y)) }
    }
  }

  // Valid bytes are indexed once, and Image can't hide a slip that calls them invalid.
  claim if succeeds { Image.from_rgba never called }

  if not is_right_size(width, height, bytes) { fail :wrong_size }

  // A later strip may have an earlier fault, so Image is left to say where the first one is.
  (sprite, is_valid) = index(:bytes(bytes), width, height)
  if is_valid { sprite } else { Sprite.new(Image.from_rgba(width, height, bytes)) }
}

// Indexes bytes with straight alpha, as a PNG has them.
pub fn Sprite.from_straight_rgba(width: Int, height: Int, bytes: [u8]) -> Sprite fails BadImage {
  claim never panics
  claim succeeds == has_size(bytes, width, height)
  claim if fails problem { problem == :wrong_size }
  claim if succeeds { result.width == width and result.height == height }
  claim if succeeds {
    every y in 0..height {
      every x in 0..width { result.at(x, y) == straight_pixel_of(bytes, y * width + x) }
    }
  }

  Sprite.new(Image.from_straight_rgba(width, height, bytes))
}

// Also returns whether every pixel was validly premultiplied. The source is read once to find the
// spans, and again to keep their pixels, so that each list is made at its final size.
fn index(source: Source, width: Size, height: Size) -> (Sprite, Bool) {
  require source.size() == width * height
  claim result.0.width == width and result.0.height == height
  claim every y in 0..height {
    every x in 0..width { result.0.at(x, y) == source.at(y * width + x) }
  }

  claim result.1 == every i in 0..source.size() { source.is_valid(i) }

  var strips = List<Strip>(), is_valid = true
  if height > 0 {
    for k in 0..width.ceil_div(strip_width) {
      invariant strips.size == k
      invariant every j, strip in strips {
        strip.is_within(min(width - j * strip_width, strip_width), height)
      }

      invariant every j, strip in strips {
        strip.is_cut_from(source, width, height, j * strip_width)
      }

      invariant is_valid == source.is_valid_up_to(width, height, min(k * strip_width, width))

      left = k * strip_width
      window = Window {
        source,
        image_width: width,
        height,
        left,
        width: min(width - left, strip_width),
      }

      scan = window.scan()
      is_valid = is_valid and scan.rows.all(row => row.is_valid)
      strip = Strip.new(scan)
      proof cut_from_window(strip, window)
      strips.push(strip)
    }
  }

  sprite = Sprite { width, height, strips }
  proof if is_valid { all_are_valid(source, width, height) }
  (sprite, is_valid)
}

// Copies the columns start..end of a row into a line, and returns whether they were all valid.
fn Window.fetch(self, y: Size, start: Size, end: Size, edit line: Line) -> Bool {
  require y < @height, start <= end <= @width
  claim every x in 0..64 * block_size {
    line[x] == if start <= x < end { @at(x, y) } else { (old line)[x] }
  }

  claim result == every x in start..end { @source.is_valid(y * @image_width + @left + x) }

  first = y * @image_width + @left
  match @source {
    :pixels(pixels) => {
      line[start..end].copy_from(pixels[first + start..first + end])
      true
    }
    :bytes(bytes) =>
      read_pixels(bytes[4 * (first + start)..4 * (first + end)], edit line[start..end])
  }
}

fn Window.scan(self) -> Scan {
  claim identical(result.window, self)

  var rows = List.filled(@height, Row {})
  rows.parallel_chunks(batch_height, (first, edit batch) => @scan_batch(first, edit batch))

  Scan { window: self, rows }
}

fn Window.scan_batch(self, first: Size, edit batch: [Row]) {
  require first + batch.size <= @height
  claim every y, row in batch { @is_scanned(first + y, row) }

  var line = [padding; 64 * block_size]
  for y in 0..batch.size {
    invariant every x in @width..64 * block_size { line[x] == padding }

    is_valid = @fetch(first + y, 0, @width, edit line)
    prove line == @line(first + y)
    batch[y] = Row { ..Row.of(line, @width.ceil_div(block_size)), is_valid }
  }
}

simd fn Row.of(line: Line, block_count: Size) -> Row {
  require block_count < 64
  claim result.describes(line, block_count)

  var opaque: u64 = 0, seen: u64 = 0, repeats: u64 = 0
  for k in 0..block_count {
    invariant every j in 0..64 { has_bit(opaque, j) == (j < k and is_opaque_block(line, j)) }
    invariant every j in 0..64 { has_bit(seen, j) == (j < k and not is_empty_block(line, j)) }
    invariant every j in 1..64 {
      if has_bit(repeats, j) { is_repeated_block(line, j) }
    }

    opaque |= u64(is_opaque(line, k)) << k
    seen |= u64(not is_empty(line, k)) << k
    repeats |= u64(is_repeat(line, k)) << k
  }

  Row { opaque, mixed: seen & ~opaque, repeats: repeats & seen & ~1 }
}

inline fn is_opaque(line: Line, k: BlockNumber) -> Bool {
  claim result == is_opaque_block(line, k)

  block = line.chunk(k, block_size)
  bitmask_x16(i => block[i].to_word() >= 0xff00_0000) == 0xffff
}

inline fn is_empty(line: Line, k: BlockNumber) -> Bool {
  claim result == is_empty_block(line, k)

  block = line.chunk(k, block_size)
  bitmask_x16(i => block[i].to_word() != 0) == 0
}

inline fn is_repeat(line: Line, k: BlockNumber) -> Bool {
  claim if k > 0 { result == is_repeated_block(line, k) }

  (before, block) = (line.chunk(max(k - 1, 0), block_size), line.chunk(k, block_size))
  bitmask_x16(i => block[i].to_word() != before[i].to_word()) == 0
}

fn Strip.new(scan: Scan) -> Strip {
  claim result.is_within(scan.window.width, scan.window.height) and result.shows(scan.window)

  Scan { window, rows } = scan
  top = (rows.find_where(row => row != Row {}) else 0) - (tile_height - 1)
  bottom = (rows.find_last_where(row => row != Row {}) else 0) + tile_height
  padded = List.filled_by(bottom - top, y => rows.get(top + y) else Row {})
  repeats = padded.map(row => row.repeats)
  opaque = Spans.new(padded.map(row => row.opaque), repeats)
  mixed = Spans.new(padded.map(row => row.mixed), repeats)
  prove every row in 0..padded.size {
    window.has_masks(top + row, opaque.masks[row], mixed.masks[row], repeats[row])
  } by {
    masks_of_row(window, top + row, padded[row])
  }

  proof spans_of_rows(window, top, opaque, mixed, repeats)
  colours = window.keep(top, opaque, repeats, [u8(0); 3 * block_size], colours_of)
  pixels = window.keep(top, mixed, repeats, [Pixel.transparent(); block_size], block => block)
  prove every row in 0..padded.size {
    is_laid_out(opaque.masks[row], mixed.masks[row], row, padded.size)
  } by {
    masks_are_laid_out(window, top + row, opaque.masks[row], mixed.masks[row], repeats[row])
  }

  strip = Strip { top, opaque, colours, mixed, pixels, repeats }
  proof strip_shows(strip, window)
  strip
}

fn Spans.new(take masks: List<u64>, repeats: [u64]) -> Spans {
  require repeats.size == masks.size
  claim result.masks == masks and result.counts(repeats)

  var starts = List<Size>.filled(masks.size + 1, 0)
  for y, mask in masks {
    starts[y + 1] = starts[y] + (mask & ~repeats[y]).count_ones()
  }

  Spans { masks, starts }
}

// Returns what `store` makes of each of the spans' blocks that isn't a repeat. The spans' first row
// is the window's row `top`.
inline fn Window.keep<T: Plain>(
  self,
  top: Top,
  spans: Spans,
  repeats: [u64],
  blank: T,
  store: pure fn(Block) -> T,
) -> List<T> {
  require repeats.size == spans.masks.size
  proved require spans.counts(repeats) and spans.is_within(top, @width, @height)
  spec are_repeats = every row, mask in spans.masks { @has_repeats(top + row, mask, repeats[row]) }
  claim if are_repeats { spans.are_kept(repeats, result.size) }
  claim every row, mask in spans.masks {
    every k in 0..64 {
      if are_repeats and has_bit(mask, k) {
        result.get(spans.number(repeats, row, k)) == store(@block(top + row, k))
      }
    }
  }

  proof starts_grow(spans, repeats)
  bounds = List.filled_by(
    repeats.size.ceil_div(batch_height) + 1,
    k => Int(spans.starts[min(k * batch_height, repeats.size)]),
  )
  var kept = List.filled(spans.starts[repeats.size], blank)
  parallel.parts(edit kept, bounds, (k, edit part) => {
    invariant every row in 0..min(k * batch_height, repeats.size) {
      @is_kept(top + row, spans.masks[row] & ~repeats[row], kept, spans.starts[row], store)
    }

    @keep_batch(
      top,
      spans,
      repeats,
      k * batch_height,
      min((k + 1) * batch_height, repeats.size),
      edit part,
      store,
    )
  })

  prove every row, mask in spans.masks {
    every k in 0..64 {
      if are_repeats and has_bit(mask, k) {
        kept.get(spans.number(repeats, row, k)) == store(@block(top + row, k))
      }
    }
  } by {
    repeat_is_kept(self, top + row, mask, repeats[row], kept, spans.starts[row], store, k)
  }

  kept
}

fn Window.keep_batch<T: Plain>(
  self,
  top: Top,
  spans: Spans,
  repeats: [u64],
  first: Size,
  end: Size,
  edit part: [T],
  store: pure fn(Block) -> T,
) {
  require first <= end <= repeats.size, repeats.size == spans.masks.size
  require part.size == spans.starts[end] - spans.starts[first]
  proved require spans.counts(repeats) and spans.is_within(top, @width, @height)
  claim every row in first..end {
    @is_kept(
      top + row,
      spans.masks[row] & ~repeats[row],
      part,
      spans.starts[row] - spans.starts[first],
      store,
    )
  }

  proof starts_grow(spans, repeats)
  var line = [padding; 64 * block_size]
  base = spans.starts[first]
  for row in first..end {
    invariant every x in @width..64 * block_size { line[x] == padding }
    invariant every done in first..row {
      @is_kept(
        top + done,
        spans.masks[done] & ~repeats[done],
        part,
        spans.starts[done] - base,
        store,
      )
    }

    mask = spans.masks[row] & ~repeats[row]
    if mask == 0 { continue }

    edit blocks = part[spans.starts[row] - base..spans.starts[row + 1] - base]
    @keep_row(top + row, mask, edit line, edit blocks, store)
  }
}

inline fn Window.keep_row<T: Plain>(
  self,
  y: Size,
  mask: u64,
  edit line: Line,
  edit blocks: [T],
  store: pure fn(Block) -> T,
) {
  proved require y < @height, blocks.size == mask.count_ones(), mask != 0, fits(mask, @width)
  proved require every x in @width..64 * block_size { line[x] == padding }
  claim every x in @width..64 * block_size { line[x] == padding }
  claim @is_kept(y, mask, blocks, 0, store)

  proof lowest_bit(mask)
  _ = @fetch(
    y,
    mask.trailing_zeros() * block_size,
    min(mask.bit_width() * block_size, @width),
    edit line,
  )
  var bits = mask, count: Size = 0
  spec var next = 0
  while bits != 0 {
    invariant 0 <= next <= 64 and count == ones_below(mask, next)
    invariant every k in 0..64 { has_bit(bits, k) == (k >= next and has_bit(mask, k)) }
    invariant every k in 0..next {
      if has_bit(mask, k) {
        ones_below(mask, k) < count and blocks[ones_below(mask, k)] == store(@block(y, k))
      }
    }

    k = bits.trailing_zeros()
    proof {
      lowest_bit(bits)
      count_grows(mask, next, k)
      count_next(mask, k)
    }

    prove mask.trailing_zeros() <= k < mask.bit_width()
    block = block_of(line, k)
    prove block == @block(y, k)
    blocks[count] = store(block)
    count += 1
    bits &= bits - 1
    spec next = k + 1
  }
}

inline fn block_of(line: Line, k: BlockNumber) -> Block {
  claim every i in 0..block_size { result[i] == line[k * block_size + i] }

  var block = [Pixel.transparent(); block_size]
  block.copy_from(line.chunk(k, block_size))
  block
}

simd fn colours_of(block: Block) -> Colours {
  claim every i in 0..block_size {
    if block[i].alpha() == 255 { opaque_pixel(result, i) == block[i] }
  }

  var colours = [u8(0); 3 * block_size]
  for i in 0..block_size {
    colours[3 * i] = block[i].red()
    colours[3 * i + 1] = block[i].green()
    colours[3 * i + 2] = block[i].blue()
  }

  colours
}
