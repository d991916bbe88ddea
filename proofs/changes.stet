// Why a pixel where no change can be seen is the same in both frames.

part of stage

// Wherever the listed props are all transparent, `before` and `after` look the same.
spec fn differ_only_by(listed: [Prop], before: [Prop], after: [Prop]) -> Bool {
  opaque

  every x: Int {
    every y: Int {
      not are_clear(placings_at(listed, x, y)) or look_alike(before, after, x, y)
    }
  }
}

spec fn look_alike(before: [Prop], after: [Prop], x: Int, y: Int) -> Bool {
  opaque

  every back: Pixel {
    stacked(placings_at(before, x, y), back) == stacked(placings_at(after, x, y), back)
  }
}

proof fn one_more_pair(listed: [Prop], before: [Prop], after: [Prop]) {
  spec i = before.size - 1
  spec j = after.size - 1

  require i >= 0, j >= 0, before[i] == after[j], differ_only_by(listed, before[..i], after[..j])

  claim differ_only_by(listed, before, after)

  prove every x: Int {
    every y: Int {
      not look_alike(before[..i], after[..j], x, y) or look_alike(before, after, x, y)
    }
  } by {
    if look_alike(before[..i], after[..j], x, y) {
      prove every back: Pixel {
        stacked(placings_at(before, x, y), back) == stacked(placings_at(after, x, y), back)
      } by {
        split_props(before, i, x, y, back)
        split_props(after, j, x, y, back)
      }
    }
  }
}

proof fn more_unpaired(listed: [Prop], before: [Prop], i: Int, after: [Prop], j: Int) {
  spec more = listed + before[i..] + after[j..]

  require 0 <= i <= before.size,
    0 <= j <= after.size,
    differ_only_by(listed, before[..i], after[..j])

  claim differ_only_by(more, before, after)

  prove every x: Int {
    every y: Int {
      not are_clear(placings_at(more, x, y)) or look_alike(before, after, x, y)
    }
  } by {
    if are_clear(placings_at(more, x, y)) {
      prove placings_at(more, x, y)
        == placings_at(listed, x, y)
          + placings_at(before[i..], x, y)
          + placings_at(after[j..], x, y)
      prove are_clear(placings_at(listed, x, y))
      prove look_alike(before[..i], after[..j], x, y)
      prove every back: Pixel {
        stacked(placings_at(before, x, y), back) == stacked(placings_at(after, x, y), back)
      } by {
        clear_in_front(before, i, x, y, back)
        clear_in_front(after, j, x, y, back)
      }
    }
  }
}

proof fn clear_in_front(props: [Prop], split: Int, x: Int, y: Int, back: Pixel) {
  require 0 <= split <= props.size, are_clear(placings_at(props[split..], x, y))
  claim stacked(placings_at(props, x, y), back) == stacked(placings_at(props[..split], x, y), back)

  split_props(props, split, x, y, back)
  unseen_stack(placings_at(props[split..], x, y), stacked(placings_at(props[..split], x, y), back))
}

spec fn Change.is_between(self, before: [Prop], after: [Prop]) -> Bool {
  if @same_in_front > min(before.size, after.size) { return false }

  (rest_before, rest_after) =
    (before[..before.size - @same_in_front], after[..after.size - @same_in_front])
  before[rest_before.size..] == after[rest_after.size..]
    and differ_only_by(@props, rest_before, rest_after)
}

spec fn Column.is_of(self, props: [Prop], change: Change, height: Int) -> Bool {
  change.same_in_front <= props.size
    and depict(@pieces, props, @left, height)
    and depict(@pieces[@in_front..], props[props.size - change.same_in_front..], @left, height)
    and depict(@changed, change.props, @left, height)
}

proof fn split_props(props: [Prop], split: Int, x: Int, y: Int, back: Pixel) {
  require 0 <= split <= props.size
  claim stacked(placings_at(props, x, y), back)
    == stacked(placings_at(props[split..], x, y), stacked(placings_at(props[..split], x, y), back))

  stack_joined(placings_at(props[..split], x, y), placings_at(props[split..], x, y), back)
}

proof fn depict_pixel(
  pieces: [Piece],
  props: [Prop],
  left: Int,
  height: Int,
  x: Int,
  y: Int,
  back: Pixel,
) {
  require depict(pieces, props, left, height), 0 <= x < tile_width, 0 <= y < height
  claim stacked(pixels_at(pieces, x, y), back) == stacked(placings_at(props, left + x, y), back)
}

proof fn depict_both(
  behind: [Piece],
  pieces: [Piece],
  props: [Prop],
  split: Int,
  left: Int,
  height: Int,
) {
  require 0 <= split <= props.size, behind.is_prefix_of(pieces)
  require depict(behind, props[..split], left, height)
  require depict(pieces[behind.size..], props[split..], left, height)
  claim depict(pieces, props, left, height)

  in_front = pieces[behind.size..]
  prove every y in 0..height {
    every x in 0..tile_width {
      every back: Pixel {
        stacked(pixels_at(pieces, x, y), back) == stacked(placings_at(props, left + x, y), back)
      }
    }
  } by {
    prove pixels_at(pieces, x, y) == pixels_at(behind, x, y) + pixels_at(in_front, x, y)
    stack_joined(pixels_at(behind, x, y), pixels_at(in_front, x, y), back)
    split_props(props, split, left + x, y, back)
  }
}

// Either the props that changed are all transparent at the pixel, and the others are stacked as
// they were, or it doesn't matter what's behind those in front.
proof fn untouched_is_same(
  column: Column,
  change: Change,
  before: [Prop],
  after: [Prop],
  height: Size,
  x: Int,
  y: Int,
  background: Pixel,
) {
  require 0 <= x < tile_width, 0 <= y < height
  require change.is_between(before, after), column.is_of(after, change, height)
  require is_untouched(column.changed, column.pieces[column.in_front..], x, y)
  claim stacked(placings_at(before, column.left + x, y), background)
    == stacked(placings_at(after, column.left + x, y), background)

  (at, in_front) = (column.left + x, column.pieces[column.in_front..])
  (rest_before, rest_after) =
    (before[..before.size - change.same_in_front], after[..after.size - change.same_in_front])
  (was, now) = (
    stacked(placings_at(rest_before, at, y), background),
    stacked(placings_at(rest_after, at, y), background),
  )
  split_props(before, rest_before.size, at, y, background)
  split_props(after, rest_after.size, at, y, background)
  if are_clear(pixels_at(column.changed, x, y)) {
    clear_stack(pixels_at(column.changed, x, y))

    // The changed pieces are clear here, so the props that they were cut from are too.
    clear_stack(placings_at(change.props, at, y))
    prove look_alike(rest_before, rest_after, at, y)
  } else {
    opaque_stack(pixels_at(in_front, x, y), was, now)
    depict_pixel(in_front, after[rest_after.size..], column.left, height, x, y, was)
    depict_pixel(in_front, after[rest_after.size..], column.left, height, x, y, now)
  }
}
