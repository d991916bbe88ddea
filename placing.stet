// A garment as it's placed in a frame: its sprite, where it is, and what look it has.
//
// A game gives Layers to `compose` and Props to a stage. They differ only in how they hold the
// sprite, so the code and the proofs that follow from a placing are written once, for a Placing.

import ./look { Look }
import ./pixel { Pixel }
import ./sprite { Sprite }

// A sprite with its top left corner at x and y, which may be anywhere on or off the canvas. A layer
// borrows its sprite, so it costs nothing to make new ones for each frame.
pub data Layer { sprite: read Sprite, x: Int = 0, y: Int = 0, look: Look = Look {} }

// A layer that shares its sprite, so that a stage can keep it until the next frame, and can tell at
// once that it's the same one, except in JavaScript.
pub data Prop { sprite: Frozen<Sprite>, x: Int = 0, y: Int = 0, look: Look = Look {} }

internal fn Prop.is_on_stage(self, width: Size, height: Size) -> Bool {
  -@sprite.width < @x < width and -@sprite.height < @y < height
}

// The code draws `as_layer`, and the claims speak of `at`. Each type writes both from its own
// fields, so that they can't share a slip, and has to prove that they agree.
internal trait Placing {
  as_layer(self) -> Layer uses nothing
    claim never panics
    claim terminates

  // The pixel that it has at the canvas's x and y.
  spec at(self, x: Int, y: Int) -> Pixel
    claim result == layer_at(@as_layer(), x, y)
}

spec fn layer_at(layer: Layer, x: Int, y: Int) -> Pixel {
  layer.look.at(layer.sprite, x - layer.x, y - layer.y)
}

pub Layer is Placing {
  fn as_layer(self) -> Layer { self }
  spec fn at(self, x: Int, y: Int) -> Pixel { layer_at(self, x, y) }
}

pub Prop is Placing {
  fn as_layer(self) -> Layer { Layer { sprite: @sprite, x: @x, y: @y, look: @look } }
  spec fn at(self, x: Int, y: Int) -> Pixel { @look.at(@sprite, x - @x, y - @y) }
}

// The pixel that each placing has at the canvas's x and y.
internal spec fn placings_at<P: Placing>(placings: [P], x: Int, y: Int) -> [Pixel] {
  placings.map(placing => placing.at(x, y))
}
