// Facts about a stack of pixels.

import ../pixel { Pixel, stacked }

pub spec fn are_clear(fronts: [Pixel]) -> Bool {
  every front in fronts { front.alpha() == 0 }
}

pub spec fn has_opaque(fronts: [Pixel]) -> Bool {
  any front in fronts { front.alpha() == 255 }
}

pub proof fn stack_joined(back: [Pixel], front: [Pixel], background: Pixel) {
  decreases front.size
  claim stacked(back + front, background) == stacked(front, stacked(back, background))

  if front.size > 0 { stack_joined(back, front[..front.size - 1], background) }
}
