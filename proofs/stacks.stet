// Facts about a stack of pixels.

import ../pixel { Pixel, stacked }

pub spec fn are_clear(fronts: [Pixel]) -> Bool {
  every front in fronts { front.alpha() == 0 }
}

pub spec fn has_opaque(fronts: [Pixel]) -> Bool {
  any front in fronts { front.alpha() == 255 }
}

pub proof fn stack_joined(back: [Pixel], front: [Pixel], background: Pixel) {
  decreases front.size
  claim stacked(back + front, background) == stacked(front, stacked(back, background))

  if front.size > 0 { stack_joined(back, front[..front.size - 1], background) }
}

// A stack leaves a transparent background transparent just when all of it is.
pub proof fn clear_stack(fronts: [Pixel]) {
  decreases fronts.size
  claim are_clear(fronts) == (stacked(fronts, Pixel.transparent()).alpha() == 0)

  if fronts.size > 0 { clear_stack(fronts[..fronts.size - 1]) }
}

// One opaque pixel hides the background.
pub proof fn opaque_stack(fronts: [Pixel], one: Pixel, other: Pixel) {
  require has_opaque(fronts)
  decreases fronts.size
  claim stacked(fronts, one) == stacked(fronts, other)

  if fronts[fronts.size - 1].alpha() != 255 { opaque_stack(fronts[..fronts.size - 1], one, other) }
}

// Transparent pixels leave the background as it is.
pub proof fn unseen_stack(fronts: [Pixel], background: Pixel) {
  require are_clear(fronts)
  decreases fronts.size
  claim stacked(fronts, background) == background

  if fronts.size > 0 { unseen_stack(fronts[..fronts.size - 1], background) }
}
