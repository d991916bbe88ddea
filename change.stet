// Finds which props have changed from one frame to the next.

part of stage

// What differs between two frames. A pixel that none of `props` touches has the same layers on it
// in both, in the same order. So does one that's hidden by the `same_in_front` that both end with.
type Change { props: List<Prop>, same_in_front: Size }

// Goes through both frames from back to front, and lists each prop that it doesn't pair up.
fn Change.between(before: [Prop], after: [Prop], width: Size, height: Size) -> Change {
  claim result.is_between(before, after)

  same_in_front = after.common_suffix(before).size
  (gone, come) = (before[..before.size - same_in_front], after[..after.size - same_in_front])
  var props = List<Prop>(), i: Size = 0, j: Size = 0
  while i < gone.size or j < come.size {
    // Behind these depths, the frames differ only where a listed prop can be seen.
    invariant i <= gone.size and j <= come.size and differ_only_by(props, gone[..i], come[..j])
    decreases gone.size - i + come.size - j

    if are_paired(gone, i, come, j) {
      proof one_more_pair(props, gone[..i + 1], come[..j + 1])
      i += 1
      j += 1
    } else {
      (went, came) = count_unpaired(gone[i..], come[j..], width, height)
      proof more_unpaired(props, gone[..i + went], i, come[..j + came], j)
      props.extend(gone[i..i + went])
      props.extend(come[j..j + came])
      i += went
      j += came
    }
  }

  Change { props, same_in_front }
}

fn are_paired(gone: [Prop], i: Size, come: [Prop], j: Size) -> Bool {
  claim result == (i < gone.size and j < come.size and gone[i] == come[j])

  if i >= gone.size or j >= come.size { return false }
  (was, now) = (gone[i], come[j])

  // The sprites come last, since equal ones that were loaded separately are read to the end. So is
  // a sprite that both share, in JavaScript, or if it's compared as `was.sprite == now.sprite`.
  was.x == now.x and was.y == now.y and was.look == now.look and was == now
}

// Given two lists whose first props differ, says how many to pass over in each, on the way to the
// next pair. Any answer gives the right frame, and a good one leaves little to redraw.
fn count_unpaired(gone: [Prop], come: [Prop], width: Size, height: Size) -> (Size, Size) {
  require gone.size + come.size > 0
  claim result.0 <= gone.size and result.1 <= come.size and result.0 + result.1 > 0

  // When neighbours change places, either can be taken as the one that moved.
  if are_paired(gone, 0, come, 1) and are_paired(gone, 1, come, 0) {
    return if gone[0].is_smaller(come[0], width, height) { (1, 0) } else { (0, 1) }
  }

  // Trying every two depths would take quadratic time when many props have changed.
  (lost, gained) = (max(gone.size - come.size, 0), max(come.size - gone.size, 0))
  for count in 1..max(gone.size, come.size) {
    for (i, j) in [
      (count, 0),                              // Some props have left this depth...
      (0, count),                              // ...or have come to it.
      (count, count),                          // Some have changed where they are...
      (count + 1, count),                      // ...and one has left too...
      (count, count + 1),                      // ...or come...
      (count - 1 + lost, count - 1 + gained),  // ...or all that the frame loses or gains.
    ] {
      if i + j == 0 or not are_paired(gone, i, come, j) { continue }

      // What's left after those that changed in place may be neighbours that changed places.
      in_place = min(i, j)
      return if in_place > 0 { (in_place, in_place) } else { (i, j) }
    }
  }

  (gone.size, come.size)
}

// Whether a prop lies on no more of a stage's blocks than another does. The limit is raised bit by
// bit, so that the time follows the smaller one.
fn Prop.is_smaller(self, other: Prop, width: Size, height: Size) -> Bool {
  for bits in 8..56 by 4 {
    limit = 1 << bits
    (own, others) = (@count_blocks(width, height, limit), other.count_blocks(width, height, limit))
    if min(own, others) < limit { return own <= others }
  }

  true
}

// Counts the blocks of a stage that a prop lies on, but stops at the limit.
fn Prop.count_blocks(self, width: Size, height: Size, limit: Size) -> Size {
  var count: Size = 0
  for left in 0..width by tile_width {
    var pieces = List<Piece>()
    tile.add_pieces(edit pieces, @sprite, @look, @x, @y, left, height)
    (top, bottom) = rows_of(pieces, height)
    for y in top..bottom by tile_height {
      masks = tile.visibly_touched(pieces, [], y, tile.blocks_within(width - left, bottom - y))
      for mask in masks {
        if count + mask.count_ones() >= limit { return limit }
        count += mask.count_ones()
      }
    }
  }

  count
}
