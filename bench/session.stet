// Times a long session of a dressing game. Painting the wardrobe isn't counted.
//
//     session FRAMES [looks | picker | pulse] [compose] [check]
//
// With `compose`, each frame is drawn whole on an Image, and not on a Stage. With `check`, the
// digest covers every byte of every frame, and otherwise only a few. game.stet says what `looks`,
// `picker` and `pulse` do.

import paperdoll { Image, Layer, Prop, Sprite, Stage }
import xxh
import ./game { Mode, Player, side }

data BadArguments {}

fn main() {
  args = Env.args()
  frames = args.first()?.to_int() else fail BadArguments {}
  mode = Mode.all.first_where(mode => args.any(arg => arg == mode.name)) else :plain
  is_checked = args.any(arg => arg == "check")

  (wardrobe, loading) = load_wardrobe()
  start = Clock.monotonic()
  digest = if args.any(arg => arg == "compose") {
    play_by_composing(wardrobe, mode, frames, is_checked)
  } else {
    play_on_stage(wardrobe, mode, frames, is_checked)
  }

  drawing = Clock.monotonic() - start
  Log.line("loaded in {loading.ms()} ms, and drew {frames} frames in {drawing.ms()} ms")
  Console.print(digest.hex(16))
}

fn load_wardrobe() -> (List<Frozen<Sprite>>, Duration) {
  var wardrobe = List<Frozen<Sprite>>(), rgba = List.filled(4 * side * side, u8(0)), loading = 0s
  for garment in 0..game.garment_count {
    game.paint(garment, edit rgba)
    start = Clock.monotonic()
    wardrobe.push(Frozen.of(Sprite.from_rgba(side, side, rgba)))
    loading += Clock.monotonic() - start
  }

  (wardrobe, loading)
}

fn play_on_stage(wardrobe: [Frozen<Sprite>], mode: Mode, frames: Int, is_checked: Bool) -> u64 {
  var player = Player.new(mode), stage = Stage.new(side, side), digest: u64 = 0
  for frame in 0..frames {
    player.play(frame)
    stage.draw(player.outfit.map(worn => Prop {
      sprite: wardrobe[worn.garment],
      x: worn.x,
      y: worn.y,
      look: worn.look,
    }))

    digest = show(stage.rgba(), digest, is_checked)
  }

  digest
}

fn play_by_composing(wardrobe: [Frozen<Sprite>], mode: Mode, frames: Int, is_checked: Bool) -> u64 {
  var player = Player.new(mode), canvas = Image.new(side, side), digest: u64 = 0
  for frame in 0..frames {
    player.play(frame)
    var layers = List<Layer>()
    for worn in player.outfit {
      layers.push(Layer { sprite: wardrobe[worn.garment], x: worn.x, y: worn.y, look: worn.look })
    }

    paperdoll.compose(edit canvas, layers)
    digest = show(canvas.to_rgba(), digest, is_checked)
  }

  digest
}

// Stands in for the screen.
fn show(frame: [u8], digest: u64, is_checked: Bool) -> u64 {
  at = Int(digest % u64(frame.size - 64))
  xxh.xxh64(if is_checked { frame } else { frame[at..at + 64] }, digest)
}
