// Facts about a stack of pixels.

import ../pixel { Pixel, stacked }

pub proof fn stack_joined(back: [Pixel], front: [Pixel], background: Pixel) {
  decreases front.size
  claim stacked(back + front, background) == stacked(front, stacked(back, background))

  if front.size > 0 { stack_joined(back, front[..front.size - 1], background) }
}
