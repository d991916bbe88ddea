// Times a long session of a dressing game. Painting the wardrobe isn't counted.
//
//     session FRAMES [check]
//
// With `check`, the digest covers every byte of every frame, and otherwise only a few.

import paperdoll { Image, Layer, Sprite }
import xxh
import ./game { Player, side }

data BadArguments {}

fn main() {
  args = Env.args()
  frames = args.first()?.to_int() else fail BadArguments {}
  is_checked = args.size > 1

  var wardrobe = List<Sprite>(), rgba = List.filled(4 * side * side, u8(0)), loading = 0s
  for garment in 0..game.garment_count {
    game.paint(garment, edit rgba)
    start = Clock.monotonic()
    wardrobe.push(Sprite.new(Image.from_rgba(side, side, rgba)))
    loading += Clock.monotonic() - start
  }

  rgba = []

  var player = Player.new(), canvas = Image.new(side, side), digest: u64 = 0
  start = Clock.monotonic()
  for frame in 0..frames {
    player.play(frame)
    var layers = List<Layer>()
    for worn in player.outfit {
      layers.push(Layer { sprite: wardrobe[worn.garment], x: worn.x, y: worn.y })
    }

    paperdoll.compose(edit canvas, layers)
    digest = show(canvas.to_rgba(), digest, is_checked)
  }

  drawing = Clock.monotonic() - start
  Log.line("loaded in {loading.ms()} ms, and drew {frames} frames in {drawing.ms()} ms")
  Console.print(digest.hex(16))
}

// Stands in for the screen.
fn show(frame: [u8], digest: u64, is_checked: Bool) -> u64 {
  at = Int(digest % u64(frame.size - 64))
  xxh.xxh64(if is_checked { frame } else { frame[at..at + 64] }, digest)
}
