// A highlight can't make a pixel darker, or change how much is hidden. A stage and `compose` each
// claim that their pixels are the ones that these lemmas speak of.

import ../look { Look }
import ../pixel { Pixel, blended, stacked }
import ../placing { Placing, placings_at }
import ../sprite { Sprite }

// No colour of `lit` is darker than `dim`'s, and it hides just as much.
spec fn is_no_darker(lit: Pixel, dim: Pixel) -> Bool {
  lit.red() >= dim.red()
    and lit.green() >= dim.green()
    and lit.blue() >= dim.blue()
    and lit.alpha() == dim.alpha()
}

// The looks are the same, except that `lit` may have more highlight.
spec fn is_turned_up(lit: Look, dim: Look) -> Bool {
  lit.highlight >= dim.highlight and Look { ..lit, highlight: dim.highlight } == dim
}

pub proof fn garment_is_no_darker(sprite: Sprite, lit: Look, dim: Look, x: Int, y: Int) {
  require is_turned_up(lit, dim)
  claim is_no_darker(lit.at(sprite, x, y), dim.at(sprite, x, y))

  pixel = sprite.at(if dim.is_mirrored { sprite.width - 1 - x } else { x }, y)
  dyed = pixel.times(Pixel.opaque(dim.dye[0], dim.dye[1], dim.dye[2]))
  scaling_keeps_order(dyed.lit(lit.highlight), dyed.lit(dim.highlight), Pixel.white(dim.opacity))
}

// Any of the highlights may be turned up, on any background, on a stage or in a single picture.
pub proof fn frame_is_no_darker<P: Placing>(lit: [P], dim: [P], background: Pixel, x: Int, y: Int) {
  require lit.size == dim.size
  require every i, placing in lit {
    (parts, dim_parts) = (placing.parts(), dim[i].parts())
    identical(parts.sprite, dim_parts.sprite)
      and (parts.x, parts.y) == (dim_parts.x, dim_parts.y)
      and is_turned_up(parts.look, dim_parts.look)
  }

  claim is_no_darker(
    stacked(placings_at(lit, x, y), background),
    stacked(placings_at(dim, x, y), background),
  )

  prove every i, placing in lit { is_no_darker(placing.at(x, y), dim[i].at(x, y)) } by {
    (parts, dim_look) = (placing.parts(), dim[i].parts().look)
    garment_is_no_darker(parts.sprite, parts.look, dim_look, x - parts.x, y - parts.y)
  }

  stack_is_no_darker(placings_at(lit, x, y), placings_at(dim, x, y), background)
}

proof fn stack_is_no_darker(lit: [Pixel], dim: [Pixel], background: Pixel) {
  require lit.size == dim.size, every i, front in lit { is_no_darker(front, dim[i]) }
  decreases lit.size
  claim is_no_darker(stacked(lit, background), stacked(dim, background))

  if lit.size > 0 {
    last = lit.size - 1
    stack_is_no_darker(lit[..last], dim[..last], background)
    blend_is_no_darker(
      lit[last],
      dim[last],
      stacked(lit[..last], background),
      stacked(dim[..last], background),
    )
  }
}

proof fn blend_is_no_darker(lit: Pixel, dim: Pixel, lit_back: Pixel, dim_back: Pixel) {
  require is_no_darker(lit, dim), is_no_darker(lit_back, dim_back)
  claim is_no_darker(blended(lit, lit_back), blended(dim, dim_back))

  scaling_keeps_order(lit_back, dim_back, Pixel.white(255 - dim.alpha()))
}

proof fn scaling_keeps_order(lit: Pixel, dim: Pixel, factor: Pixel) {
  require is_no_darker(lit, dim)
  claim is_no_darker(lit.times(factor), dim.times(factor))
}
