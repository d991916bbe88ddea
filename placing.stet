// A garment as it's placed in a frame: its sprite, where it is, and what look it has.
//
// A game gives Layers to `compose` and Props to a stage. They differ only in how they hold the
// sprite, so the code and the proofs that follow from a placing are written once, for a Placing.

import ./look { Look }
import ./pixel { Pixel }
import ./sprite { Sprite }

// The fields that a Layer and a Prop both have.
internal data Parts { sprite: read Sprite, x: Int, y: Int, look: Look }

// The code draws `parts`, and the claims speak of `at`. Each type writes both from its own fields,
// so that they can't share a slip, and has to prove that they agree.
internal trait Placing {
  parts(self) -> Parts uses nothing
    claim never panics
    claim terminates

  // The pixel that it has at the canvas's x and y.
  spec at(self, x: Int, y: Int) -> Pixel
    claim result == @parts().at(x, y)
}

spec fn Parts.at(self, x: Int, y: Int) -> Pixel { @look.at(@sprite, x - @x, y - @y) }

// The pixel that each placing has at the canvas's x and y.
internal spec fn placings_at<P: Placing>(placings: [P], x: Int, y: Int) -> [Pixel] {
  placings.map(placing => placing.at(x, y))
}
