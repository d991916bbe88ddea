// Finds which props have changed from one frame to the next.

part of stage

// What differs between two frames. A pixel that none of `props` touches has the same layers on it
// in both, in the same order. So does one that's hidden by the `same_in_front` that both end with.
type Change { props: List<Prop>, same_in_front: Size }

// Goes through both frames from back to front, and lists each prop that it doesn't pair up.
fn Change.between(before: [Prop], after: [Prop], width: Size, height: Size) -> Change {
  claim result.is_between(before, after)

  same_in_front = after.common_suffix(before).size
  (gone, come) = (before[..before.size - same_in_front], after[..after.size - same_in_front])
  var props = List<Prop>(), i: Size = 0, j: Size = 0
  while i < gone.size or j < come.size {
    // Behind these depths, the frames differ only where a listed prop can be seen.
    invariant i <= gone.size and j <= come.size and differ_only_by(props, gone[..i], come[..j])
    decreases gone.size - i + come.size - j

    if are_paired(gone, i, come, j) {
      proof one_more_pair(props, gone[..i + 1], come[..j + 1])
      i += 1
      j += 1
    } else {
      (went, came) = count_unpaired(gone[i..], come[j..], width, height)
      proof more_unpaired(props, gone[..i + went], i, come[..j + came], j)
      props.extend(gone[i..i + went])
      props.extend(come[j..j + came])
      i += went
      j += came
    }
  }

  Change { props, same_in_front }
}

fn are_paired(gone: [Prop], i: Size, come: [Prop], j: Size) -> Bool {
  claim result == (i < gone.size and j < come.size and gone[i] == come[j])

  if i >= gone.size or j >= come.size { return false }
  (was, now) = (gone[i], come[j])

  // The sprites come last, since equal ones that were loaded separately are read to the end. So is
  // a sprite that both share, in JavaScript, or if it's compared as `was.sprite == now.sprite`.
  was.x == now.x and was.y == now.y and was.look == now.look and was == now
}

// Given two lists whose first props differ, says how many to pass over in each, on the way to the
// next pair. Any answer gives the right frame, and a good one leaves little to redraw.
fn count_unpaired(gone: [Prop], come: [Prop], width: Size, height: Size) -> (Size, Size) {
  require gone.size + come.size > 0
  claim result.0 <= gone.size and result.1 <= come.size and result.0 + result.1 > 0

  (i, j) = nearest_pair(gone, come)

  // Two pairs that cross can't both be kept, as when neighbours change places. These depths cover
  // a garment that has moved, with one other change beside it.
  for k in 0..=2 {
    for l in 0..=2 {
      crosses = (k < i and l > j) or (k > i and l < j)
      if not (crosses and are_paired(gone, k, come, l)) { continue }
      if is_smaller(gone[..k] + come[..l], gone[..i] + come[..j], width, height) { return (k, l) }
    }
  }

  (i, j)
}

// Returns the depths of a pair, or the lists' sizes if it finds none. Trying every two depths would
// take quadratic time when many props have changed.
fn nearest_pair(gone: [Prop], come: [Prop]) -> (Size, Size) {
  require gone.size + come.size > 0
  claim result.0 <= gone.size and result.1 <= come.size and result.0 + result.1 > 0

  (lost, gained) = (max(gone.size - come.size, 0), max(come.size - gone.size, 0))
  for count in 1..max(gone.size, come.size) {
    for (i, j) in [
      (count, 0),  // Some props have left this depth...
      (0, count),  // ...or have come to it.
      (count, count - 1),  // Some have changed where they are, and one has left...
      (count - 1, count),  // ...or one has come...
      (count, count),  // ...or none has...
      (count - 1 + lost, count - 1 + gained),  // ...or all that the frame loses or gains.
    ] {
      if i + j > 0 and are_paired(gone, i, come, j) { return (i, j) }
    }
  }

  (gone.size, come.size)
}

// Whether some props lie on fewer of a stage's blocks than others do. The limit is raised bit by
// bit, so that the time follows the smaller ones.
fn is_smaller(props: [Prop], others: [Prop], width: Size, height: Size) -> Bool {
  for bits in 8..56 by 4 {
    limit = 1 << bits
    count = count_blocks(props, width, height, limit)
    other_count = count_blocks(others, width, height, limit)
    if min(count, other_count) < limit { return count < other_count }
  }

  false
}

// Counts the blocks of a stage that props lie on, but stops at the limit.
fn count_blocks(props: [Prop], width: Size, height: Size, limit: Size) -> Size {
  var count: Size = 0
  for left in 0..width by tile_width {
    var pieces = List<Piece>()
    add_all(edit pieces, props, left, height)
    (top, bottom) = rows_of(pieces, height)
    for y in top..bottom by tile_height {
      masks = tile.visibly_touched(pieces, [], y, tile.blocks_within(width - left, bottom - y))
      for mask in masks {
        if count + mask.count_ones() >= limit { return limit }
        count += mask.count_ones()
      }
    }
  }

  count
}
