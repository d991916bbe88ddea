// Compares the built code, with its real vector instructions, with the plain version. Its scenes
// are of the size that the spec speaks of.

import paperdoll { Image, Layer, Look, Pixel, Prop, Sprite, Stage }
import ../demo/wardrobe { side }
import ../test/plain
import ./game { Mode, Player }
import ./outfits { layers_of }

const session_frames = 300

data Mismatch { scene: Text }

fn main() {
  check_every_blend()
  check_every_tint()
  check_scene("the doll", wardrobe.paint_all(image => image))
  check_scene("thirty veils", outfits.veils())
  for mode in Mode.all { check_session(mode) }
}

// Blends every valid colour and alpha over every value of a channel, in each colour's place.
fn check_every_blend() {
  back = Image.filled_by(256, 256, (x, _) => Pixel.from_straight(255, 255, 255, u8(x)))
  var canvas = Image.new(256, 256)
  for alpha in 0..=255 {
    front = Image.filled_by(256, 256, (_, y) => {
      level = y % (alpha + 1)
      Pixel.of(u8(level), u8(alpha - level), u8(level), u8(alpha))
        else panic("level is at most alpha")
    })

    sprites = [Sprite.new(back), Sprite.new(front)]
    layers = [Layer { sprite: sprites[0] }, Layer { sprite: sprites[1] }]
    paperdoll.compose(edit canvas, layers)
    compare("alpha {alpha}", canvas, [copy back, front], layers)
  }
}

// Dyes, highlights and fades every value of each channel by every factor, in opaque blocks and in
// mixed ones. The last row has every alpha, with room below it for a highlight.
fn check_every_tint() {
  cloth = Image.filled_by(256, 3, (x, y) => {
    if y == 0 {
      Pixel.from_straight(u8(x), u8(255 - x), u8(x) *% 3)
    } else if y == 1 {
      Pixel.from_straight(255, 255, 255, u8(x))
    } else {
      Pixel.from_straight(0, 100, 200, u8(x))
    }
  })

  sprite = Sprite.new(cloth)
  var canvas = Image.new(256, 3)
  for factor in 0..=255 {
    dye = [u8(factor), u8(255 - factor), u8(factor) *% 7]
    for look in [
      Look { dye },
      Look { opacity: u8(factor) },
      Look { dye, opacity: dye[2], is_mirrored: true },
      Look { highlight: u8(factor) },
      Look { dye, opacity: dye[2], is_mirrored: true, highlight: u8(factor) *% 11 },
    ] {
      layers = [Layer { sprite, look }]
      paperdoll.compose(edit canvas, layers)
      compare("{look}", canvas, [copy cloth], layers)
    }
  }
}

// Compares frames of the hat's drag in which it's home or over an edge.
fn check_scene(scene: Str, images: [Image]) {
  outfit = images.map(image => Frozen.of(Sprite.new(image)))
  var canvas = Image.new(side, side)
  for frame in [0, 6, 26, 41, 77] {
    props = wardrobe.props_at(frame, outfit)
    layers = layers_of(props)
    paperdoll.compose(edit canvas, layers)
    compare("{scene}, frame {frame}", canvas, images, layers)
  }
}

// Plays the start of the long session on a stage, and compares a frame now and then. What a stage
// draws wrongly stays wrong, so these also show a slip in an earlier frame.
fn check_session(mode: Mode) {
  var rgba = List.filled(4 * side * side, u8(0))
  garments = List.filled_by(game.garment_count, garment => {
    game.paint(garment, edit rgba)
    Frozen.of(Sprite.from_rgba(side, side, rgba))
  })

  var player = Player.new(mode), stage = Stage.new(side, side)
  for frame in 0..session_frames {
    player.play(frame)
    stage.draw(player.outfit.map(worn => Prop {
      sprite: garments[worn.garment],
      x: worn.x,
      y: worn.y,
      look: worn.look,
    }))

    if frame % 100 != 60 { continue }

    sheets = player.outfit.map(worn => {
      game.paint(worn.garment, edit rgba)
      plain.Sheet {
        width: side,
        height: side,
        rgba,
        x: worn.x,
        y: worn.y,
        look: plain_look(worn.look),
      }
    })

    if stage.rgba() != plain.compose(side, side, [0, 0, 0, 0], sheets) {
      fail Mismatch { scene: "the {mode.name} session, frame {frame}" }
    }
  }
}

fn compare(scene: Str, canvas: Image, images: [Image], layers: [Layer]) {
  sheets = List.filled_by(images.size, i => plain.Sheet {
    width: images[i].width,
    height: images[i].height,
    rgba: images[i].to_rgba(),
    x: layers[i].x,
    y: layers[i].y,
    look: plain_look(layers[i].look),
  })

  expected = plain.compose(canvas.width, canvas.height, [0, 0, 0, 0], sheets)
  if canvas.to_rgba() != expected { fail Mismatch { scene } }
}

fn plain_look(look: Look) -> plain.Look {
  plain.Look {
    dye: look.dye,
    opacity: look.opacity,
    is_mirrored: look.is_mirrored,
    highlight: look.highlight,
  }
}
