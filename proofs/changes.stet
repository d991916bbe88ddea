// Why a pixel where no change can be seen is the same in both frames.

part of stage

// Wherever the listed props are all transparent, `gone` and `come` look the same.
spec fn differ_only_by(listed: [Prop], gone: [Prop], come: [Prop]) -> Bool {
  opaque

  every x: Int {
    every y: Int {
      not are_clear(placings_at(listed, x, y)) or look_alike(gone, come, x, y)
    }
  }
}

spec fn look_alike(gone: [Prop], come: [Prop], x: Int, y: Int) -> Bool {
  opaque

  every back: Pixel {
    stacked(placings_at(gone, x, y), back) == stacked(placings_at(come, x, y), back)
  }
}

proof fn one_more_pair(listed: [Prop], gone: [Prop], come: [Prop]) {
  spec i = gone.size - 1
  spec j = come.size - 1

  require i >= 0, j >= 0, gone[i] == come[j], differ_only_by(listed, gone[..i], come[..j])

  claim differ_only_by(listed, gone, come)

  prove every x: Int {
    every y: Int {
      not look_alike(gone[..i], come[..j], x, y) or look_alike(gone, come, x, y)
    }
  } by {
    if look_alike(gone[..i], come[..j], x, y) {
      prove every back: Pixel {
        stacked(placings_at(gone, x, y), back) == stacked(placings_at(come, x, y), back)
      } by {
        split_props(gone, i, x, y, back)
        split_props(come, j, x, y, back)
      }
    }
  }
}

proof fn more_unpaired(listed: [Prop], gone: [Prop], i: Int, come: [Prop], j: Int) {
  spec more = listed + gone[i..] + come[j..]

  require 0 <= i <= gone.size, 0 <= j <= come.size, differ_only_by(listed, gone[..i], come[..j])

  claim differ_only_by(more, gone, come)

  prove every x: Int {
    every y: Int {
      not are_clear(placings_at(more, x, y)) or look_alike(gone, come, x, y)
    }
  } by {
    if are_clear(placings_at(more, x, y)) {
      prove placings_at(more, x, y)
        == placings_at(listed, x, y) + placings_at(gone[i..], x, y) + placings_at(come[j..], x, y)
      prove are_clear(placings_at(listed, x, y))
      prove look_alike(gone[..i], come[..j], x, y)
      prove every back: Pixel {
        stacked(placings_at(gone, x, y), back) == stacked(placings_at(come, x, y), back)
      } by {
        clear_in_front(gone, i, x, y, back)
        clear_in_front(come, j, x, y, back)
      }
    }
  }
}

proof fn clear_in_front(props: [Prop], split: Int, x: Int, y: Int, back: Pixel) {
  require 0 <= split <= props.size, are_clear(placings_at(props[split..], x, y))
  claim stacked(placings_at(props, x, y), back) == stacked(placings_at(props[..split], x, y), back)

  split_props(props, split, x, y, back)
  unseen_stack(placings_at(props[split..], x, y), stacked(placings_at(props[..split], x, y), back))
}

spec fn Change.is_between(self, before: [Prop], after: [Prop]) -> Bool {
  if @same_in_front > min(before.size, after.size) { return false }

  (gone, come) = (before[..before.size - @same_in_front], after[..after.size - @same_in_front])
  before[gone.size..] == after[come.size..] and differ_only_by(@props, gone, come)
}

spec fn Column.is_of(self, props: [Prop], change: Change, height: Int) -> Bool {
  change.same_in_front <= props.size
    and depict(@pieces, props, @left, height)
    and depict(@pieces[@in_front..], props[props.size - change.same_in_front..], @left, height)
    and depict(@changed, change.props, @left, height)
}

proof fn split_props(props: [Prop], split: Int, x: Int, y: Int, back: Pixel) {
  require 0 <= split <= props.size
  claim stacked(placings_at(props, x, y), back)
    == stacked(placings_at(props[split..], x, y), stacked(placings_at(props[..split], x, y), back))

  stack_joined(placings_at(props[..split], x, y), placings_at(props[split..], x, y), back)
}

proof fn depict_pixel(
  pieces: [Piece],
  props: [Prop],
  left: Int,
  height: Int,
  x: Int,
  y: Int,
  back: Pixel,
) {
  require depict(pieces, props, left, height), 0 <= x < tile_width, 0 <= y < height
  claim stacked(pixels_at(pieces, x, y), back) == stacked(placings_at(props, left + x, y), back)
}

proof fn depict_both(
  behind: [Piece],
  pieces: [Piece],
  props: [Prop],
  split: Int,
  left: Int,
  height: Int,
) {
  require 0 <= split <= props.size, behind.is_prefix_of(pieces)
  require depict(behind, props[..split], left, height)
  require depict(pieces[behind.size..], props[split..], left, height)
  claim depict(pieces, props, left, height)

  in_front = pieces[behind.size..]
  prove every y in 0..height {
    every x in 0..tile_width {
      every back: Pixel {
        stacked(pixels_at(pieces, x, y), back) == stacked(placings_at(props, left + x, y), back)
      }
    }
  } by {
    prove pixels_at(pieces, x, y) == pixels_at(behind, x, y) + pixels_at(in_front, x, y)
    stack_joined(pixels_at(behind, x, y), pixels_at(in_front, x, y), back)
    split_props(props, split, left + x, y, back)
  }
}

// Either the props that changed are all transparent at the pixel, and the others are stacked as
// they were, or it doesn't matter what's behind those in front.
proof fn untouched_is_same(
  column: Column,
  change: Change,
  before: [Prop],
  after: [Prop],
  height: Size,
  x: Int,
  y: Int,
  background: Pixel,
) {
  require 0 <= x < tile_width, 0 <= y < height
  require change.is_between(before, after), column.is_of(after, change, height)
  require is_untouched(column.changed, column.pieces[column.in_front..], x, y)
  claim stacked(placings_at(before, column.left + x, y), background)
    == stacked(placings_at(after, column.left + x, y), background)

  (at, in_front) = (column.left + x, column.pieces[column.in_front..])
  (gone, come) =
    (before[..before.size - change.same_in_front], after[..after.size - change.same_in_front])
  (was, now) =
    (stacked(placings_at(gone, at, y), background), stacked(placings_at(come, at, y), background))
  split_props(before, gone.size, at, y, background)
  split_props(after, come.size, at, y, background)
  if are_clear(pixels_at(column.changed, x, y)) {
    clear_stack(pixels_at(column.changed, x, y))

    // The changed pieces are clear here, so the props that they were cut from are too.
    clear_stack(placings_at(change.props, at, y))
    prove look_alike(gone, come, at, y)
  } else {
    opaque_stack(pixels_at(in_front, x, y), was, now)
    depict_pixel(in_front, after[come.size..], column.left, height, x, y, was)
    depict_pixel(in_front, after[come.size..], column.left, height, x, y, now)
  }
}
