// Drags a hat round a paper doll for 300 frames, says how long that took, and saves the last frame.

import io
import paperdoll { Sprite, Stage }
import ./bmp
import ./wardrobe { side }

const frames = 300

fn main() {
  // Indexing is done once, when the garments are loaded.
  outfit = wardrobe.paint_all(image => Frozen.of(Sprite.new(image)))

  // Keep one stage for the whole game. It redraws only where the hat was, and where it is now.
  var stage = Stage.new(side, side)
  start = Clock.monotonic()
  for frame in 1..=frames { stage.draw(wardrobe.props_at(frame, outfit)) }

  elapsed = Clock.monotonic() - start

  io.save("doll.bmp", bmp.encode(side, side, stage.rgba()))
  Console.print(
    "Drew {frames} frames of {outfit.size} layers in {elapsed.ms()} ms, and saved doll.bmp."
  )
}
