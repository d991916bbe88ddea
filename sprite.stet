// An image whose rows are indexed into spans, so that drawing it only visits what can be seen.
//
// A row is cut into blocks of pixels, and its spans are the runs of set bits in two masks: one for
// the blocks to copy, and one for those to blend. A few operations on words can then clip all of a
// row's spans, or take away the parts that are hidden behind another garment.

import masks { bitmask_x16 }
import parallel
import ./image { BadImage, Image, is_right_size, read_pixels }
import ./pixel { Pixel }

// This many pixels make one AVX-512 vector, or two of AVX2's.
internal const block_size = 16

// The bytes of an opaque block.
internal const colours_size = 3 * block_size

// A mask has one bit to spare, since a row of 63 blocks lies across 64 once it's moved sideways.
internal const strip_width = 63 * block_size

// Drawing reads the masks of this many rows at once.
internal const tile_height = 4

// A garment, ready to draw. Its transparent stretches have no span, and their pixels aren't kept.
pub type Sprite {
  pub readonly width: Size,
  pub readonly height: Size,
  internal strips: List<Strip>,
}

// As many of a sprite's columns as a mask has room for. It starts at the sprite's row `top`, and
// has just enough empty rows above and below the garment for a tile that meets only its edge.
internal data Strip {
  top: Int where -tile_height < it <= Size.max_items(),

  // An opaque pixel keeps just its red, green and blue bytes.
  opaque: Spans,
  colours: List<u8>,

  // Blending is exact for transparent and opaque pixels too, so a mixed block is simply blended.
  // Lace then makes one long span, and not a span of every thread and hole.
  mixed: Spans,
  pixels: List<Pixel>,

  // For each row, the blocks that equal the one on their left, as in cloth of a plain colour. They
  // aren't kept again.
  repeats: List<u64>,
} where opaque.masks.size == repeats.size and mixed.masks.size == repeats.size

// Where a strip's blocks of one kind are. Row y has one for each bit of masks[y], with the lowest
// bit on the left, and the rows above it keep starts[y] in all.
internal data Spans { masks: List<u64>, starts: List<Size> } where starts.size == masks.size + 1

// One row of a strip, with transparent pixels after its end.
type Line = [Pixel; 64 * block_size]

type Row { opaque: u64 = 0, mixed: u64 = 0, repeats: u64 = 0 }

// The columns of an image that make one strip.
type Window { left: Size, width: Size, image_width: Size, height: Size }
  where 0 < width <= strip_width and left + width <= image_width

// Indexing is shared among the idle cores in batches of this many rows.
const batch_height = 32

// Indexes an image. The sprite has its own copy of the pixels that it needs.
pub fn Sprite.new(image: Image) -> Sprite {
  index(image.width, image.height, (start, edit pixels) => {
    pixels.copy_from(image.pixels[start..start + pixels.size])
  })
}

// Indexes the bytes that Image.from_rgba reads, and refuses the same ones, without making an Image.
pub fn Sprite.from_rgba(width: Size, height: Size, bytes: [u8]) -> Sprite fails BadImage {
  if not is_right_size(width, height, bytes) { fail :wrong_size }

  index(width, height, (start, edit pixels) => {
    if not read_pixels(bytes[4 * start..4 * (start + pixels.size)], edit pixels) { fail Refused {} }
  }) catch _ {
    // A later strip may have an earlier fault, so Image is left to find the first.
    Sprite.new(Image.from_rgba(width, height, bytes))
  }
}

type Refused {}

// `fetch` gives an image's pixels, from the one that has the given index on.
inline fn index<E>(width: Size, height: Size, fetch: pure fn(Int, edit [Pixel]) fails E) -> Sprite
    fails E {
  var strips = List<Strip>()
  if height > 0 {
    for left in 0..width by strip_width {
      window = Window { left, width: min(width - left, strip_width), image_width: width, height }
      strips.push(Strip.new(window, fetch))
    }
  }

  Sprite { width, height, strips }
}

// The pixels are fetched once to find the spans, and again to keep them, so that each list is made
// at its final size.
inline fn Strip.new<E>(window: Window, fetch: pure fn(Int, edit [Pixel]) fails E) -> Strip fails E {
  var rows = List.filled(window.height, Row {})
  rows.parallel_chunks(batch_height, (first, edit batch) => {
    var line = [Pixel.transparent(); 64 * block_size]
    for y in 0..batch.size {
      fetch(window.start_of(first + y), edit line[..window.width])
      batch[y] = Row.of(line, window.width.ceil_div(block_size))
    }
  })

  top = (rows.find_where(row => row != Row {}) else 0) - (tile_height - 1)
  bottom = (rows.find_last_where(row => row != Row {}) else 0) + tile_height
  padded = List.filled_by(bottom - top, y => rows.get(top + y) else Row {})

  repeats = padded.map(row => row.repeats)
  opaque = Spans.new(padded.map(row => row.opaque), repeats)
  colours = opaque.keep(
    repeats,
    window,
    top,
    fetch,
    colours_size,
    u8(0),
    (block, edit to) => keep_colours(block, edit to),
  )
  mixed = Spans.new(padded.map(row => row.mixed), repeats)
  pixels = mixed.keep(
    repeats,
    window,
    top,
    fetch,
    block_size,
    Pixel.transparent(),
    (block, edit to) => to.copy_from(block),
  )
  Strip { top, opaque, colours, mixed, pixels, repeats }
}

fn Window.start_of(self, y: Int) -> Int { y * @image_width + @left }

simd fn Row.of(line: Line, block_count: Size) -> Row {
  require block_count < 64

  var opaque: u64 = 0, seen: u64 = 0, repeats: u64 = 0
  for k in 0..block_count {
    block = line[k * block_size..(k + 1) * block_size]
    opaque |= u64(bitmask_x16(i => block[i].to_word() >= 0xff00_0000) == 0xffff) << k
    seen |= u64(bitmask_x16(i => block[i].to_word() != 0) != 0) << k
    before = line.chunk(max(k - 1, 0), block_size)
    repeats |= u64(bitmask_x16(i => block[i].to_word() != before[i].to_word()) == 0) << k
  }

  Row { opaque, mixed: seen & ~opaque, repeats: repeats & seen & ~1 }
}

fn Spans.new(take masks: List<u64>, repeats: [u64]) -> Spans {
  require repeats.size == masks.size

  var starts = List<Size>.filled(masks.size + 1, 0)
  for y, mask in masks {
    starts[y + 1] = starts[y] + (mask & ~repeats[y]).count_ones()
  }

  Spans { masks, starts }
}

// Returns the blocks that aren't repeats, in order, each as the `size` items that `store` makes of
// it.
inline fn Spans.keep<T: Plain, E>(
  self,
  repeats: [u64],
  window: Window,
  top: Int,
  fetch: pure fn(Int, edit [Pixel]) fails E,
  size: Size,
  blank: T,
  store: pure fn([Pixel], edit [T]),
) -> List<T> fails E {
  batch_count = @masks.size.ceil_div(batch_height)
  bounds = List.filled_by(batch_count + 1, k => @starts[min(k * batch_height, @masks.size)] * size)
  var kept = List.filled(bounds[batch_count], blank)
  parallel.parts(edit kept, bounds, (k, edit part) => {
    var line = [Pixel.transparent(); 64 * block_size], number = 0
    for y in k * batch_height..min((k + 1) * batch_height, @masks.size) {
      var bits = @masks[y] & ~repeats[y]
      if bits == 0 { continue }

      (start, end) =
        (bits.trailing_zeros() * block_size, min(bits.bit_width() * block_size, window.width))
      fetch(window.start_of(top + y) + start, edit line[start..end])
      while bits != 0 {
        store(line.chunk(bits.trailing_zeros(), block_size), edit part.chunk(number, size))
        number += 1
        bits &= bits - 1
      }
    }
  })

  kept
}

simd fn keep_colours(block: [Pixel], edit colours: [u8]) {
  require block.size == block_size, colours.size == colours_size

  for i in 0..block_size {
    colours[3 * i] = block[i].red()
    colours[3 * i + 1] = block[i].green()
    colours[3 * i + 2] = block[i].blue()
  }
}
