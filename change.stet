// Finds which props have changed from one frame to the next.
//
// A prop that's in both frames, with the same sprite, place and look, can make a pair. The pairs
// have to keep their order, and whatever isn't in one is redrawn. Any choice of pairs gives the
// right frame, so the choice only decides the time.
//
// Finding the best pairs would take too long, so they're taken one at a time, from back to front.
// Unless some props are exactly alike, each of these is sure to be cheap. It redraws no more blocks
// than the props that changed lie on:
// - Any number keep their place in the order, and are dragged, given a new look or replaced.
// - Any number are taken off. One that leaves the stage counts as taken off.
// - Any number are put on.
// - One goes to any other place in the order.
//
// A frame that mixes those, or that reorders several props, may redraw still ones too.

part of stage

// What differs between two frames. A pixel that none of `props` touches has the same layers on it
// in both, in the same order. So does one that's hidden by the `same_in_front` that both end with.
type Change { props: List<Prop>, same_in_front: Size }

// How many props are left unpaired in the frame before and the frame after, to get to a pair.
type Skip { before: Size, after: Size }

fn Change.between(before: [Prop], after: [Prop], width: Size, height: Size) -> Change {
  claim result.is_between(before, after)

  same_in_front = after.common_suffix(before).size
  props = unpaired(
    before[..before.size - same_in_front],
    after[..after.size - same_in_front],
    width,
    height,
  )

  Change { props, same_in_front }
}

// Goes through both frames from back to front, and lists each prop that it doesn't pair up.
fn unpaired(before: [Prop], after: [Prop], width: Size, height: Size) -> List<Prop> {
  claim differ_only_by(result, before, after)

  var props = List<Prop>(), i: Size = 0, j: Size = 0
  while i < before.size or j < after.size {
    // Behind these depths, the frames differ only where a listed prop can be seen.
    invariant i <= before.size
      and j <= after.size
      and differ_only_by(props, before[..i], after[..j])
    decreases before.size - i + after.size - j

    if are_paired(before, i, after, j) {
      proof one_more_pair(props, before[..i + 1], after[..j + 1])
      i += 1
      j += 1
    } else {
      skip = choose_skip(before[i..], after[j..], width, height)
      proof more_unpaired(props, before[..i + skip.before], i, after[..j + skip.after], j)
      props.extend(before[i..i + skip.before])
      props.extend(after[j..j + skip.after])
      i += skip.before
      j += skip.after
    }
  }

  props
}

fn are_paired(before: [Prop], i: Size, after: [Prop], j: Size) -> Bool {
  claim result == (i < before.size and j < after.size and before[i] == after[j])

  if i >= before.size or j >= after.size { return false }
  (was, now) = (before[i], after[j])

  // The sprites come last, since equal ones that were loaded separately are read to the end. So is
  // a sprite that both share, in JavaScript, or if it's compared as `was.sprite == now.sprite`.
  was.x == now.x and was.y == now.y and was.look == now.look and was == now
}

// Chooses the next pair of two lists whose first props differ. That's the nearest one, unless it
// would rule out another that leaves less to redraw.
fn choose_skip(before: [Prop], after: [Prop], width: Size, height: Size) -> Skip {
  require before.size + after.size > 0
  claim result.before <= before.size and result.after <= after.size
  claim result.before + result.after > 0

  nearest = nearest_skip(before, after)
  for rival in short_skips {
    if not (rival.crosses(nearest) and rival.reaches_pair(before, after)) { continue }

    (props, nearest_props) = (rival.props(before, after), nearest.props(before, after))
    if has_fewer_blocks(props, nearest_props, width, height) { return rival }
  }

  nearest
}

// When two neighbours change places, either could be the one that moved. These skips of up to two
// props reach the pair that the nearest rules out, even if a third prop beside them has changed.
const short_skips = [(0, 1), (0, 2), (1, 0), (1, 1), (1, 2), (2, 0), (2, 1), (2, 2)].map(
  ((before, after)) => Skip { before, after }
)

// Tries longer and longer skips of the usual shapes, and skips everything if none reaches a pair.
// Trying every shape would take quadratic time when many props have changed.
fn nearest_skip(before: [Prop], after: [Prop]) -> Skip {
  require before.size + after.size > 0
  claim result.before <= before.size and result.after <= after.size
  claim result.before + result.after > 0

  (lost, gained) = (max(before.size - after.size, 0), max(after.size - before.size, 0))
  for count in 1..max(before.size, after.size) {
    for skip in [
      // Some props were taken off here, or some were put on.
      Skip { before: count, after: 0 },
      Skip { before: 0, after: count },

      // Some changed in place, with one more taken off, one more put on, or neither.
      Skip { before: count, after: count - 1 },
      Skip { before: count - 1, after: count },
      Skip { before: count, after: count },

      // Some changed in place, and all that the frame has lost or gained were next to them.
      Skip { before: count - 1 + lost, after: count - 1 + gained },
    ] {
      if skip.reaches_pair(before, after) { return skip }
    }
  }

  Skip { before: before.size, after: after.size }
}

fn Skip.reaches_pair(self, before: [Prop], after: [Prop]) -> Bool {
  @before + @after > 0 and are_paired(before, @before, after, @after)
}

// Whether their pairs are in one order before and the other after, so that only one can be kept.
fn Skip.crosses(self, other: Skip) -> Bool {
  (@before < other.before and @after > other.after)
    or (@before > other.before and @after < other.after)
}

// The props that it leaves to be redrawn.
fn Skip.props(self, before: [Prop], after: [Prop]) -> List<Prop> {
  require @before <= before.size, @after <= after.size

  before[..@before] + after[..@after]
}

// Counting all of a veil's blocks would take far longer than redrawing a bead. So both counts stop
// at a limit, which is raised until one of them is under it, and the time follows the smaller one.
// The first limit is about a small garment's blocks. Each is 16 times the last, so that little is
// counted twice, and the eleventh is more than any stage has.
const count_limits = List<Size>.filled_by(11, n => 256 * 16.pow(n))

// Whether some props lie on fewer of a stage's blocks than others do.
fn has_fewer_blocks(props: [Prop], others: [Prop], width: Size, height: Size) -> Bool {
  for limit in count_limits {
    count = count_blocks(props, width, height, limit)
    other_count = count_blocks(others, width, height, limit)
    if min(count, other_count) < limit { return count < other_count }
  }

  false
}

// Counts the blocks of a stage that props lie on, but stops at the limit.
fn count_blocks(props: [Prop], width: Size, height: Size, limit: Size) -> Size {
  var count: Size = 0
  for left in 0..width by tile_width {
    var pieces = List<Piece>()
    add_all(edit pieces, props, left, height)
    (top, bottom) = rows_of(pieces, height)
    for y in top..bottom by tile_height {
      masks = tile.visibly_touched(pieces, [], y, tile.blocks_within(width - left, bottom - y))
      for mask in masks {
        if count + mask.count_ones() >= limit { return limit }
        count += mask.count_ones()
      }
    }
  }

  count
}
