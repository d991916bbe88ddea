// An image whose rows are indexed into spans, so that drawing it only visits what can be seen.

import ./image { Image }
import ./pixel { Pixel }

// Rows are indexed in blocks of this many pixels, which is one AVX2 vector. Blending is exact for
// transparent and opaque pixels too, so a mixed block is simply blended. Lace then makes one long
// span, where an index of single pixels would make a span of every thread and hole.
const block_size = 8

type Cover = transparent | translucent | opaque

// The columns start..end of a row. Their pixels are in the sprite's list, from `offset` on.
type Span { start: Size, end: Size, offset: Size, is_opaque: Bool }

// A garment, ready to draw. Its transparent stretches have no span, and their pixels aren't kept.
pub type Sprite {
  pub readonly width: Size,
  pub readonly height: Size,
  rows: List<List<Span>>,
  pixels: List<Pixel>,
}
  claim every spans in @rows { all_fit(spans, @width, @pixels.size) }

// Indexes an image. The sprite has its own copy of the pixels that it needs.
pub fn Sprite.new(image: Image) -> Sprite {
  var sprite = Sprite { width: image.width, height: image.height, rows: [], pixels: [] }
  if image.width > 0 {
    for row in image.pixels.chunks(image.width) { sprite.add_row(row) }
  }

  sprite
}

fn Sprite.add_row(edit self, row: [Pixel]) {
  proved require row.size <= @width

  var spans = List<Span>(), previous = Cover.transparent
  for start in 0..row.size by block_size {
    invariant @pixels.size >= old @pixels.size and all_fit(spans, @width, @pixels.size)
    invariant if previous != :transparent {
      spans.last() is some(last) and last.end == min(start, row.size)
    }

    end = min(start + block_size, row.size)
    cover = cover_of(row[start..end])
    if cover != :transparent {
      if cover == previous {
        spans[spans.size - 1].end = end
      } else {
        spans.push(Span { start, end, offset: @pixels.size, is_opaque: cover == :opaque })
      }

      @pixels.extend(row[start..end])
    }

    previous = cover
  }

  @rows.push(spans)
}

fn cover_of(block: [Pixel]) -> Cover {
  if block.all(pixel => pixel.alpha() == 0) { return :transparent }
  if block.all(pixel => pixel.alpha() == 255) { :opaque } else { :translucent }
}

// Draws the sprite's row y over a line of the canvas, starting at column `left` of the line. Both
// numbers can be anything: whatever falls outside the sprite or the line is left out.
internal inline fn Sprite.draw_row(self, y: Int, left: Int, edit line: [Pixel]) {
  spans = @rows.get(y) else return

  // After this test, `left` is small enough to add to.
  if left <= -@width or left >= line.size { return }

  for span in spans {
    start = max(left + span.start, 0)
    end = min(left + span.end, line.size)
    if start >= end { continue }

    offset = span.offset + (start - (left + span.start))
    front = @pixels[offset..offset + (end - start)]
    if span.is_opaque {
      line[start..end].copy_from(front)
    } else {
      blend(front, edit line[start..end])
    }
  }
}

inline fn blend(front: [Pixel], edit back: [Pixel]) {
  require front.size == back.size

  for i in 0..back.size { back[i] = front[i].over(back[i]) }
}

// Whether each span is within the sprite's width, and has all of its pixels in the sprite's list.
spec fn all_fit(spans: [Span], width: Int, pixel_count: Int) -> Bool {
  every span in spans {
    span.start < span.end <= width and span.offset + (span.end - span.start) <= pixel_count
  }
}
