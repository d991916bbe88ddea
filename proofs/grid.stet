// Where an item of a list is, when the list is rows of the same width.

pub spec fn column_of(i: Int, width: Int) -> Int {
  opaque

  require width > 0
  claim if i >= 0 { 0 <= result < width }

  i % width
}

pub spec fn row_of(i: Int, width: Int) -> Int {
  opaque

  require width > 0
  claim if i >= 0 { result >= 0 }

  i / width
}

pub proof fn row_and_column(row: Int, width: Int) {
  require width > 0, row >= 0
  claim every i in row * width..(row + 1) * width {
    row_of(i, width) == row and column_of(i, width) == i - row * width
  }
}

// A band that starts at the start of a row has the whole list's columns.
pub proof fn rows_of_band(start: Int, size: Int, width: Int) {
  require width > 0, start >= 0, start % width == 0
  claim every i in start..start + size {
    row_of(i, width) == start / width + row_of(i - start, width)
      and column_of(i, width) == column_of(i - start, width)
  }
}
