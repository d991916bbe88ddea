// An image whose rows are indexed into spans, so that drawing it only visits what can be seen.
//
// A row is cut into blocks of pixels, and its spans are the runs of set bits in two masks: one for
// the blocks to copy, and one for those to blend. A few operations on words can then clip all of a
// row's spans, or take away the parts that are hidden behind another garment.

part proofs/sprite

import masks { bitmask_x16 }
import parallel
import ./image { BadImage, Image, is_right_size, pixel_of, read_pixels }
import ./pixel { Pixel }

// This many pixels make one AVX-512 vector, or two of AVX2's.
internal const block_size = 16

internal type Block = [Pixel; block_size]

// The red, green and blue bytes of an opaque block.
internal type Colours = [u8; 3 * block_size]

// A mask has one bit to spare, since a row of 63 blocks lies across 64 once it's moved sideways.
internal const strip_width = 63 * block_size

// Drawing reads the masks of this many rows at once.
internal const tile_height = 4

// A garment, ready to draw. Its transparent stretches have no span, and their pixels aren't kept.
pub type Sprite {
  pub readonly width: Size,
  pub readonly height: Size,
  internal strips: List<Strip>,
}

// As many of a sprite's columns as a mask has room for. It starts at the sprite's row `top`, and
// has just enough empty rows above and below the garment for a tile that meets only its edge.
internal data Strip {
  top: Int where -tile_height < it <= Size.max_items(),
  opaque: Spans,
  colours: List<Colours>,

  // Blending is exact for transparent and opaque pixels too, so a mixed block is simply blended.
  // Lace then makes one long span, and not a span of every thread and hole.
  mixed: Spans,
  pixels: List<Block>,

  // For each row, the blocks that equal the one on their left, as in cloth of a plain colour. They
  // aren't kept again.
  repeats: List<u64>,
} where opaque.masks.size == repeats.size and mixed.masks.size == repeats.size

// Where a strip's blocks of one kind are. Row y has one for each bit of masks[y], with the lowest
// bit on the left, and the rows above it keep starts[y] in all.
internal data Spans { masks: List<u64>, starts: List<Size> } where starts.size == masks.size + 1

// The pixels of an image, by rows. Bytes haven't been checked yet.
type Source = pixels([Pixel]) | bytes([u8])

fn Source.size(self) -> Size {
  match self {
    :pixels(pixels) => pixels.size
    :bytes(bytes) => bytes.size / 4
  }
}

// The columns of an image that make one strip.
type Window { source: Source, image_width: Size, height: Size, left: Size, width: Size }
  where 0 < width <= strip_width
    and left + width <= image_width
    and source.size() == image_width * height

// One row of a window, with transparent pixels after its end.
type Line = [Pixel; 64 * block_size]
type BlockNumber = Int where 0 <= it < 64

type Row { opaque: u64 = 0, mixed: u64 = 0, repeats: u64 = 0, is_valid: Bool = true }

// Indexing is shared among the idle cores in batches of this many rows.
const batch_height = 32

// Indexes an image. The sprite has its own copy of the pixels that it needs.
pub fn Sprite.new(image: Image) -> Sprite {
  index(:pixels(image.pixels), image.width, image.height).0
}

// Indexes the bytes that Image.from_rgba reads, and refuses the same ones, without making an Image.
pub fn Sprite.from_rgba(width: Size, height: Size, bytes: [u8]) -> Sprite fails BadImage {
  if not is_right_size(width, height, bytes) { fail :wrong_size }

  // A later strip may have an earlier fault, so Image is left to say where the first one is.
  (sprite, is_valid) = index(:bytes(bytes), width, height)
  if is_valid { sprite } else { Sprite.new(Image.from_rgba(width, height, bytes)) }
}

// Also returns whether every pixel was validly premultiplied. The source is read once to find the
// spans, and again to keep their pixels, so that each list is made at its final size.
fn index(source: Source, width: Size, height: Size) -> (Sprite, Bool) {
  require source.size() == width * height

  var strips = List<Strip>(), is_valid = true
  if height > 0 {
    for left in 0..width by strip_width {
      window = Window {
        source,
        image_width: width,
        height,
        left,
        width: min(width - left, strip_width),
      }

      rows = window.scan()
      is_valid = is_valid and rows.all(row => row.is_valid)
      strips.push(Strip.new(window, rows))
    }
  }

  (Sprite { width, height, strips }, is_valid)
}

// Copies the columns start..end of a row into a line, and returns whether they were all valid.
fn Window.fetch(self, y: Size, start: Size, end: Size, edit line: Line) -> Bool {
  require y < @height, start <= end <= @width
  claim every x in 0..64 * block_size {
    line[x] == if start <= x < end { @at(x, y) } else { (old line)[x] }
  }

  claim if result {
    every x in start..end { @source.is_valid(y * @image_width + @left + x) }
  }

  first = y * @image_width + @left
  match @source {
    :pixels(pixels) => {
      line[start..end].copy_from(pixels[first + start..first + end])
      true
    }
    :bytes(bytes) =>
      read_pixels(bytes[4 * (first + start)..4 * (first + end)], edit line[start..end])
  }
}

fn Window.scan(self) -> List<Row> {
  claim result.size == @height
  claim every y, row in result { @is_scanned(y, row) }

  var rows = List.filled(@height, Row {})
  rows.parallel_chunks(batch_height, (first, edit batch) => {
    invariant every y in 0..min(first, rows.size) { @is_scanned(y, rows[y]) }

    @scan_batch(first, edit batch)
  })

  rows
}

fn Window.scan_batch(self, first: Size, edit batch: [Row]) {
  require first + batch.size <= @height
  claim every y, row in batch { @is_scanned(first + y, row) }

  var line = [Pixel.transparent(); 64 * block_size]
  for y in 0..batch.size {
    invariant every x in @width..64 * block_size { line[x] == Pixel.transparent() }
    invariant every done in 0..y { @is_scanned(first + done, batch[done]) }

    is_valid = @fetch(first + y, 0, @width, edit line)
    prove line == @line(first + y)
    batch[y] = Row { ..Row.of(line, @width.ceil_div(block_size)), is_valid }
    prove @is_scanned(first + y, batch[y])
  }
}

simd fn Row.of(line: Line, block_count: Size) -> Row {
  require block_count < 64
  claim result.describes(line, block_count)

  var opaque: u64 = 0, seen: u64 = 0, repeats: u64 = 0
  for k in 0..block_count {
    invariant every j in 0..64 { has_bit(opaque, j) == (j < k and is_opaque_block(line, j)) }
    invariant every j in 0..64 { has_bit(seen, j) == (j < k and not is_empty_block(line, j)) }
    invariant every j in 1..64 {
      if has_bit(repeats, j) { is_repeated_block(line, j) }
    }

    opaque |= u64(is_opaque(line, k)) << k
    seen |= u64(not is_empty(line, k)) << k
    repeats |= u64(is_repeat(line, k)) << k
  }

  Row { opaque, mixed: seen & ~opaque, repeats: repeats & seen & ~1 }
}

inline fn is_opaque(line: Line, k: BlockNumber) -> Bool {
  claim result == is_opaque_block(line, k)

  block = line.chunk(k, block_size)
  bitmask_x16(i => block[i].to_word() >= 0xff00_0000) == 0xffff
}

inline fn is_empty(line: Line, k: BlockNumber) -> Bool {
  claim result == is_empty_block(line, k)

  block = line.chunk(k, block_size)
  bitmask_x16(i => block[i].to_word() != 0) == 0
}

inline fn is_repeat(line: Line, k: BlockNumber) -> Bool {
  claim if result and k > 0 { is_repeated_block(line, k) }

  (before, block) = (line.chunk(max(k - 1, 0), block_size), line.chunk(k, block_size))
  bitmask_x16(i => block[i].to_word() != before[i].to_word()) == 0
}

fn Strip.new(window: Window, rows: [Row]) -> Strip {
  require rows.size == window.height

  colours = window.keep(
    rows.map(row => row.opaque & ~row.repeats),
    [u8(0); 3 * block_size],
    (line, k, edit to) => keep_colours(line, k, edit to),
  )
  pixels = window.keep(
    rows.map(row => row.mixed & ~row.repeats),
    [Pixel.transparent(); block_size],
    (line, k, edit to) => to.copy_from(line.chunk(k, block_size)),
  )

  top = (rows.find_where(row => row != Row {}) else 0) - (tile_height - 1)
  bottom = (rows.find_last_where(row => row != Row {}) else 0) + tile_height
  padded = List.filled_by(bottom - top, y => rows.get(top + y) else Row {})
  repeats = padded.map(row => row.repeats)
  opaque = Spans.new(padded.map(row => row.opaque), repeats)
  mixed = Spans.new(padded.map(row => row.mixed), repeats)
  Strip { top, opaque, colours, mixed, pixels, repeats }
}

fn Spans.new(take masks: List<u64>, repeats: [u64]) -> Spans {
  require repeats.size == masks.size
  claim result.masks.size == repeats.size

  var starts = List<Size>.filled(masks.size + 1, 0)
  for y, mask in masks {
    starts[y + 1] = starts[y] + (mask & ~repeats[y]).count_ones()
  }

  Spans { masks, starts }
}

// Returns what `store` makes of each block that a row's mask picks.
inline fn Window.keep<T: Plain>(
  self,
  masks: [u64],
  blank: T,
  store: pure fn(Line, BlockNumber, edit T),
) -> List<T> {
  require masks.size == @height

  bounds = bounds_of(masks)
  var kept = List.filled(bounds[bounds.size - 1], blank)
  parallel.parts(edit kept, bounds, (k, edit part) => {
    var line = [Pixel.transparent(); 64 * block_size], count: Size = 0
    for y in k * batch_height..min((k + 1) * batch_height, masks.size) {
      var bits = masks[y]
      start = bits.trailing_zeros() * block_size
      end = min(bits.bit_width() * block_size, @width)
      if start >= end { continue }

      _ = @fetch(y, start, end, edit line)
      while bits != 0 {
        edit block = part.get(count) else panic("a batch has room for each bit of its masks")
        store(line, bits.trailing_zeros(), edit block)
        count += 1
        bits &= bits - 1
      }
    }
  })

  kept
}

// Returns where each batch's blocks start, and where the last one's end.
fn bounds_of(masks: [u64]) -> List<Int> {
  claim result.size > 0
  claim every k in 1..result.size { 0 <= result[k - 1] <= result[k] <= result[result.size - 1] }
  claim result[result.size - 1] >= 0

  var bounds: List<Int> = [0], total = 0
  for y, mask in masks {
    invariant every k in 0..bounds.size { 0 <= bounds[k] <= total }

    total += mask.count_ones()
    if (y + 1) % batch_height == 0 or y + 1 == masks.size { bounds.push(total) }
  }

  bounds
}

simd fn keep_colours(line: Line, k: BlockNumber, edit colours: Colours) {
  block = line.chunk(k, block_size)
  for i in 0..block_size {
    colours[3 * i] = block[i].red()
    colours[3 * i + 1] = block[i].green()
    colours[3 * i + 2] = block[i].blue()
  }
}
