// Times `compose` on thirty layers of a million pixels, as the demo's hat is dragged. It fails if
// a scene doesn't take "seconds", as the spec asks.
//
//     pictures [looks]
//
// With `looks`, every layer has all four parts of a look.

import paperdoll { Image, Look, Sprite }
import ../demo/wardrobe { side }
import ./outfits { layers_of }

const frames = 300

// This leaves room for a slow and busy machine.
const time_limit = 30s

const full_look = Look { dye: [250, 200, 150], highlight: 20, opacity: 200, is_mirrored: true }

data TooSlow { scene: Text, milliseconds: Int }

fn main() {
  has_looks = Env.args().any(arg => arg == "looks")
  time("the doll", wardrobe.paint_all(image => image), has_looks)
  time("thirty veils", outfits.veils(), has_looks)
}

fn time(scene: Str, images: [Image], has_looks: Bool) {
  outfit = images.map(image => Frozen.of(Sprite.new(image)))
  var canvas = Image.new(side, side)
  start = Clock.monotonic()
  for frame in 0..frames {
    var props = wardrobe.props_at(frame, outfit)
    if has_looks {
      for edit prop in props { prop.look = full_look }
    }

    paperdoll.compose(edit canvas, layers_of(props))
  }

  elapsed = Clock.monotonic() - start
  Console.print("{scene}: {frames} frames in {elapsed.ms()} ms")
  if elapsed > time_limit { fail TooSlow { scene, milliseconds: elapsed.ms() } }
}
