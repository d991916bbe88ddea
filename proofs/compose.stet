// How far composing has got, for the proofs of paperdoll.stet.

part of paperdoll

// The pixels before `end` that are in the column of tiles have been drawn, and no other has
// changed. They start at the canvas's row `top`.
spec fn is_composed(
  before: [Pixel],
  after: [Pixel],
  end: Int,
  width: Int,
  left: Int,
  top: Int,
  pieces: [Piece],
  background: Pixel,
) -> Bool {
  width > 0 and after.size == before.size and every i in 0..after.size {
    after[i]
      == if i < end and left <= column_of(i, width) < left + tile_width {
        stacked(pixels_at(pieces, column_of(i, width) - left, top + row_of(i, width)), background)
      } else {
        before[i]
      }
  }
}

proof fn one_more_line(
  first: [Pixel],
  before: [Pixel],
  after: [Pixel],
  line: [Pixel],
  row: Int,
  width: Int,
  left: Int,
  top: Int,
  pieces: [Piece],
  background: Pixel,
) {
  spec start = row * width + left
  spec across = min(width - left, tile_width)

  require 0 <= left < width, row >= 0, after.size == before.size, line.size == tile_width
  require is_composed(first, before, row * width, width, left, top, pieces, background)
  require every x in 0..across {
    line[x] == stacked(pixels_at(pieces, x, top + row), background)
  }

  require every i in 0..after.size {
    after[i] == if start <= i < start + across { line[i - start] } else { before[i] }
  }

  claim is_composed(first, after, (row + 1) * width, width, left, top, pieces, background)
}

// The canvas's columns before `end` are right.
spec fn shows_up_to(
  pixels: [Pixel],
  width: Int,
  end: Int,
  layers: [Layer],
  background: Pixel,
) -> Bool {
  width > 0 and every i in 0..pixels.size {
    if column_of(i, width) < end {
      pixels[i] == stacked(layers_at(layers, column_of(i, width), row_of(i, width)), background)
    }
  }
}

proof fn one_more_column(
  before: [Pixel],
  after: [Pixel],
  width: Int,
  height: Int,
  left: Int,
  pieces: [Piece],
  layers: [Layer],
  background: Pixel,
) {
  require after.size == width * height, depict(pieces, layers, left, height)
  require shows_up_to(before, width, left, layers, background)
  require is_composed(before, after, after.size, width, left, 0, pieces, background)
  claim shows_up_to(after, width, left + tile_width, layers, background)
}

proof fn shows_all(
  pixels: [Pixel],
  width: Int,
  height: Int,
  end: Int,
  layers: [Layer],
  background: Pixel,
) {
  require pixels.size == width * height,
    end >= width,
    shows_up_to(pixels, width, end, layers, background)
  claim every y in 0..height {
    every x in 0..width {
      pixels[y * width + x] == stacked(layers_at(layers, x, y), background)
    }
  }
}
