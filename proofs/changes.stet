// Why a pixel where no change can be seen is the same in both frames.

part of stage

// Each of the first `end` props of `one` is at the same depth in `other`, or else is listed.
spec fn lists_all(listed: [Prop], one: [Prop], other: [Prop], end: Int) -> Bool {
  every depth in 0..min(end, one.size) {
    (depth < other.size and one[depth] == other[depth]) or listed.has(one[depth])
  }
}

spec fn Change.is_between(self, before: [Prop], after: [Prop]) -> Bool {
  if @same_in_front > min(before.size, after.size) { return false }

  (gone, come) = (before[..before.size - @same_in_front], after[..after.size - @same_in_front])
  before[gone.size..] == after[come.size..]
    and lists_all(@props, gone, come, gone.size)
    and lists_all(@props, come, gone, come.size)
}

// On the column of tiles that starts at `left`, the pieces are as good as the props.
spec fn depict(pieces: [Piece], props: [Prop], left: Int, height: Int) -> Bool {
  opaque

  every y in 0..height {
    every x in 0..tile_width {
      every back: Pixel {
        stacked(pixels_at(pieces, x, y), back) == stacked(props_at(props, left + x, y), back)
      }
    }
  }
}

spec fn Column.is_of(self, props: [Prop], change: Change, height: Int) -> Bool {
  change.same_in_front <= props.size
    and depict(@pieces, props, @left, height)
    and depict(@pieces[@in_front..], props[props.size - change.same_in_front..], @left, height)
    and depict(@changed, change.props, @left, height)
}

proof fn one_more_prop(
  before: [Piece],
  pieces: [Piece],
  props: [Prop],
  prop: Prop,
  left: Int,
  height: Int,
) {
  require depict(before, props, left, height), before.is_prefix_of(pieces)
  require tile.are_cut_from(
    pieces[before.size..],
    prop.sprite,
    prop.look,
    prop.x - left,
    prop.y,
    height,
    tile_width,
  )
  claim depict(pieces, props + [prop], left, height)

  prove pieces[..before.size] == before
  prove every y in 0..height {
    every x in 0..tile_width {
      every back: Pixel {
        stacked(pixels_at(pieces, x, y), back)
          == stacked(props_at(props + [prop], left + x, y), back)
      }
    }
  } by {
    tile.sprite_is_added(
      pieces,
      before.size,
      prop.sprite,
      prop.look,
      prop.x - left,
      prop.y,
      height,
      x,
      y,
      back,
    )
    prove props_at(props + [prop], left + x, y)
      == props_at(props, left + x, y) + [prop.look.at(prop.sprite, left + x - prop.x, y - prop.y)]
  }
}

proof fn split_props(props: [Prop], split: Int, x: Int, y: Int, back: Pixel) {
  require 0 <= split <= props.size
  claim stacked(props_at(props, x, y), back)
    == stacked(props_at(props[split..], x, y), stacked(props_at(props[..split], x, y), back))

  prove props_at(props, x, y) == props_at(props[..split], x, y) + props_at(props[split..], x, y)

  stack_joined(props_at(props[..split], x, y), props_at(props[split..], x, y), back)
}

proof fn depict_pixel(
  pieces: [Piece],
  props: [Prop],
  left: Int,
  height: Int,
  x: Int,
  y: Int,
  back: Pixel,
) {
  require depict(pieces, props, left, height), 0 <= x < tile_width, 0 <= y < height
  claim stacked(pixels_at(pieces, x, y), back) == stacked(props_at(props, left + x, y), back)
}

proof fn depict_both(
  behind: [Piece],
  pieces: [Piece],
  props: [Prop],
  split: Int,
  left: Int,
  height: Int,
) {
  require 0 <= split <= props.size, behind.is_prefix_of(pieces)
  require depict(behind, props[..split], left, height)
  require depict(pieces[behind.size..], props[split..], left, height)
  claim depict(pieces, props, left, height)

  in_front = pieces[behind.size..]
  prove every y in 0..height {
    every x in 0..tile_width {
      every back: Pixel {
        stacked(pixels_at(pieces, x, y), back) == stacked(props_at(props, left + x, y), back)
      }
    }
  } by {
    prove pixels_at(pieces, x, y) == pixels_at(behind, x, y) + pixels_at(in_front, x, y)
    stack_joined(pixels_at(behind, x, y), pixels_at(in_front, x, y), back)
    split_props(props, split, left + x, y, back)
  }
}

proof fn unlisted_are_kept(listed: [Prop], one: [Prop], other: [Prop], x: Int, y: Int) {
  require lists_all(listed, one, other, one.size), are_clear(props_at(listed, x, y))
  claim is_kept_in(props_at(one, x, y), props_at(other, x, y))
}

// Either the props that changed are all transparent at the pixel, and the others are stacked as
// they were, or it doesn't matter what's behind those in front.
proof fn untouched_is_same(
  column: Column,
  change: Change,
  before: [Prop],
  after: [Prop],
  height: Int,
  x: Int,
  y: Int,
  background: Pixel,
) {
  require 0 <= x < tile_width, 0 <= y < height
  require change.is_between(before, after), column.is_of(after, change, height)
  require is_untouched(column.changed, column.pieces[column.in_front..], x, y)
  claim stacked(props_at(before, column.left + x, y), background)
    == stacked(props_at(after, column.left + x, y), background)

  (at, in_front) = (column.left + x, column.pieces[column.in_front..])
  (gone, come) =
    (before[..before.size - change.same_in_front], after[..after.size - change.same_in_front])
  (was, now) =
    (stacked(props_at(gone, at, y), background), stacked(props_at(come, at, y), background))
  split_props(before, gone.size, at, y, background)
  split_props(after, come.size, at, y, background)
  if are_clear(pixels_at(column.changed, x, y)) {
    clear_stack(pixels_at(column.changed, x, y))

    // The changed pieces are clear here, so the props that they were cut from are too.
    clear_stack(props_at(change.props, at, y))

    // So nothing that can be seen has gone...
    unlisted_are_kept(change.props, gone, come, at, y)

    // ...and nothing that can be seen has come.
    unlisted_are_kept(change.props, come, gone, at, y)
    alike_stacks(props_at(gone, at, y), props_at(come, at, y), background)
  } else {
    opaque_stack(pixels_at(in_front, x, y), was, now)
    depict_pixel(in_front, after[come.size..], column.left, height, x, y, was)
    depict_pixel(in_front, after[come.size..], column.left, height, x, y, now)
  }
}
