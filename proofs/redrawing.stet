// How far redrawing a column of tiles has got, for the proofs of stage.stet.

part of stage

spec fn byte_of(pixel: Pixel, channel: Int) -> u8 {
  match channel {
    0 => pixel.red()
    1 => pixel.green()
    2 => pixel.blue()
    else => pixel.alpha()
  }
}

// These blocks of a line have been written out, and no other byte has changed.
spec fn are_written(line: [Pixel], blocks: u64, before: [u8], after: [u8]) -> Bool {
  before.size == after.size and after.size <= 4 * line.size and every j in 0..after.size {
    after[j]
      == if has_bit(blocks, j / (4 * block_size)) { byte_of(line[j / 4], j % 4) } else { before[j] }
  }
}

// Byte number `at` of row y may go from `before` to `after`. One that's in the column either gets
// the new frame's value, or is left alone where nothing that has changed can be seen.
spec fn Column.allows(self, at: Int, y: Int, before: u8, after: u8, background: Pixel) -> Bool {
  opaque

  x = at / 4 - @left
  if not (0 <= x < tile_width) { return after == before }
  after == byte_of(stacked(pixels_at(@pieces, x, y), background), at % 4)
    or (after == before and is_untouched(@changed, @pieces[@in_front..], x, y))
}

// The bytes before `end` have been redrawn, and no other has changed. They start at row `top`.
spec fn Column.is_redrawn(
  self,
  before: [u8],
  after: [u8],
  end: Int,
  width: Int,
  top: Int,
  background: Pixel,
) -> Bool {
  width > 0 and after.size == before.size and every j in 0..after.size {
    if j < end {
      @allows(column_of(j, 4 * width), top + row_of(j, 4 * width), before[j], after[j], background)
    } else {
      after[j] == before[j]
    }
  }
}

proof fn one_more_line(
  column: Column,
  first: [u8],
  before: [u8],
  after: [u8],
  line: [Pixel],
  stale: u64,
  row: Int,
  width: Int,
  top: Int,
  background: Pixel,
) {
  spec start = 4 * (row * width + column.left)
  spec across = min(width - column.left, tile_width)

  require column.left < width,
    row >= 0,
    after.size == before.size,
    line.size == tile_width,
    start + 4 * across <= after.size
  require column.is_redrawn(first, before, row * (4 * width), width, top, background)
  require every x in 0..across {
    if has_column(stale, x) {
      line[x] == stacked(pixels_at(column.pieces, x, top + row), background)
    } else {
      is_untouched(column.changed, column.pieces[column.in_front..], x, top + row)
    }
  }

  require are_written(
    line,
    stale >> 1,
    before[start..start + 4 * across],
    after[start..start + 4 * across],
  )
  require every j in 0..after.size { start <= j < start + 4 * across or after[j] == before[j] }

  claim column.is_redrawn(first, after, (row + 1) * (4 * width), width, top, background)

  row_and_column(row, 4 * width)
}

// Nothing that has changed can be seen on row y.
spec fn Column.is_settled(self, width: Int, y: Int) -> Bool {
  every x in 0..min(width - @left, tile_width) {
    is_untouched(@changed, @pieces[@in_front..], x, y)
  }
}

proof fn skip_lines(
  column: Column,
  first: [u8],
  bytes: [u8],
  row: Int,
  end: Int,
  width: Int,
  top: Int,
  background: Pixel,
) {
  require 0 <= row <= end,
    column.is_redrawn(first, bytes, row * (4 * width), width, top, background)
  require every y in row..end { column.is_settled(width, top + y) }
  claim column.is_redrawn(first, bytes, end * (4 * width), width, top, background)
}

proof fn other_rows_are_untouched(column: Column, width: Int, height: Int, top: Int, bottom: Int) {
  require every piece in column.changed {
    top <= max(piece.top(), 0) and bottom >= min(piece.bottom(), height)
  }

  claim every y in 0..height { top <= y < bottom or column.is_settled(width, y) } by {
    if not (top <= y < bottom) {
      prove every x in 0..tile_width {
        is_untouched(column.changed, column.pieces[column.in_front..], x, y)
      } by {
        tile.row_is_untouched(column.changed, column.pieces[column.in_front..], x, y)
      }
    }
  }
}

proof fn rows_are_enough(
  column: Column,
  before: [u8],
  after: [u8],
  width: Int,
  height: Int,
  top: Int,
  bottom: Int,
  background: Pixel,
) {
  spec start = 4 * width * top
  spec end = 4 * width * bottom

  require width > 0,
    0 <= top <= bottom <= height,
    before.size == 4 * width * height,
    after.size == before.size
  require every y in 0..height { top <= y < bottom or column.is_settled(width, y) }
  require column.is_redrawn(
    before[start..end],
    after[start..end],
    end - start,
    width,
    top,
    background,
  )
  require every j in 0..after.size { start <= j < end or after[j] == before[j] }

  claim column.is_redrawn(before, after, after.size, width, 0, background)

  rows_of_band(start, end - start, 4 * width)
}
