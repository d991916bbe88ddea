// How far a stage has got from one frame to the next, for the proofs of stage.stet.

part of stage

// Byte number `at` of a frame's row y.
spec fn frame_byte(props: [Prop], background: Pixel, at: Int, y: Int) -> u8 {
  opaque

  byte_of(stacked(placings_at(props, at / 4, y), background), at % 4)
}

// The stage's columns before `end` show the new props, and the others still show the last ones.
spec fn is_changed_up_to(
  bytes: [u8],
  width: Int,
  end: Int,
  last: [Prop],
  props: [Prop],
  background: Pixel,
) -> Bool {
  width > 0 and every j in 0..bytes.size {
    (at, y) = (column_of(j, 4 * width), row_of(j, 4 * width))
    bytes[j]
      == if at < 4 * end {
        frame_byte(props, background, at, y)
      } else {
        frame_byte(last, background, at, y)
      }
  }
}

proof fn byte_is_changed(
  column: Column,
  change: Change,
  last: [Prop],
  props: [Prop],
  height: Size,
  at: Int,
  y: Int,
  before: u8,
  after: u8,
  background: Pixel,
) {
  require at >= 0, 0 <= y < height, column.allows(at, y, before, after, background)
  require change.is_between(last, props), column.is_of(props, change, height)
  require at < 4 * column.left or before == frame_byte(last, background, at, y)
  claim after
    == if 4 * column.left <= at < 4 * (column.left + tile_width) {
      frame_byte(props, background, at, y)
    } else {
      before
    }

  x = at / 4 - column.left
  if 0 <= x < tile_width and is_untouched(column.changed, column.pieces[column.in_front..], x, y) {
    untouched_is_same(column, change, last, props, height, x, y, background)
  }
}

proof fn one_more_column(
  before: [u8],
  after: [u8],
  width: Int,
  height: Size,
  column: Column,
  change: Change,
  last: [Prop],
  props: [Prop],
  background: Pixel,
) {
  require after.size == 4 * width * height
  require change.is_between(last, props), column.is_of(props, change, height)
  require is_changed_up_to(before, width, column.left, last, props, background)
  require column.is_redrawn(before, after, after.size, width, 0, background)
  claim is_changed_up_to(after, width, column.left + tile_width, last, props, background)

  prove every j in 0..after.size {
    (at, y) = (column_of(j, 4 * width), row_of(j, 4 * width))
    after[j]
      == if 4 * column.left <= at < 4 * (column.left + tile_width) {
        frame_byte(props, background, at, y)
      } else {
        before[j]
      }
  } by {
    byte_is_changed(
      column,
      change,
      last,
      props,
      height,
      column_of(j, 4 * width),
      row_of(j, 4 * width),
      before[j],
      after[j],
      background,
    )
  }
}

proof fn finish_changing(
  bytes: [u8],
  width: Int,
  height: Int,
  end: Int,
  last: [Prop],
  props: [Prop],
  background: Pixel,
) {
  require bytes.size == 4 * width * height, end >= width
  require is_changed_up_to(bytes, width, end, last, props, background)
  claim every y in 0..height {
    every x in 0..width {
      has_pixel(bytes, y * width + x, stacked(placings_at(props, x, y), background))
    }
  } by {
    row_and_column(y, 4 * width)
  }
}

proof fn frame_is_premultiplied(
  bytes: [u8],
  width: Size,
  height: Size,
  props: [Prop],
  background: Pixel,
) {
  require bytes.size == 4 * width * height, shows(bytes, width, height, props, background)
  claim every i in 0..bytes.size / 4 { is_valid_at(bytes, i) } by {
    (x, y) = (i % width, i / width)
    prove has_pixel(bytes, y * width + x, stacked(placings_at(props, x, y), background))
  }
}

// The props that are off the stage would add nothing to it.
proof fn shows_the_rest(bytes: [u8], width: Size, height: Size, props: [Prop], background: Pixel) {
  spec on_stage = props.filter(prop => prop.is_on_stage(width, height))

  require shows(bytes, width, height, on_stage, background)

  claim every y in 0..height {
    every x in 0..width {
      has_pixel(bytes, y * width + x, stacked(placings_at(props, x, y), background))
    }
  } by {
    rest_is_unseen(props, width, height, x, y, background)
  }
}

proof fn rest_is_unseen(props: [Prop], width: Size, height: Size, x: Int, y: Int, back: Pixel) {
  spec on_stage = props.filter(prop => prop.is_on_stage(width, height))

  require 0 <= x < width, 0 <= y < height
  decreases props.size

  claim stacked(placings_at(props, x, y), back) == stacked(placings_at(on_stage, x, y), back)

  if props.last() is some(last) {
    behind = props[..props.size - 1]
    rest_is_unseen(behind, width, height, x, y, back)
    prove placings_at(props, x, y) == placings_at(behind, x, y) + placings_at([last], x, y)
    kept = behind.filter(prop => prop.is_on_stage(width, height))
    if not last.is_on_stage(width, height) { prove on_stage == kept }
  }
}
