// Drags a hat round a paper doll for 300 frames, says how long that took, and saves the last frame.

import io
import paperdoll { Image, Sprite }
import ./bmp
import ./wardrobe

const frames = 300

fn main() {
  // Indexing is done once, when the garments are loaded.
  outfit = wardrobe.paint_all(image => Sprite.new(image))

  // The one canvas is used for every frame.
  var canvas = Image.new(wardrobe.side, wardrobe.side)
  start = Clock.monotonic()
  for frame in 1..=frames {
    paperdoll.compose(edit canvas, wardrobe.layers_at(frame, outfit))
  }

  elapsed = Clock.monotonic() - start

  io.save("doll.bmp", bmp.encode(canvas))
  Console.print(
    "Drew {frames} frames of {outfit.size} layers in {elapsed.ms()} ms, and saved doll.bmp."
  )
}
