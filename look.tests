import ./image { Image }
import ./paperdoll { Layer, compose }
import ./stage { Prop, Stage }

type Rgba = [u8; 4]

const red: Rgba = [255, 0, 0, 255]
const blue: Rgba = [0, 0, 255, 255]
const clear: Rgba = [0, 0, 0, 0]

fn garment(width: Size, pixels: [Rgba]) -> Frozen<Sprite> {
  Frozen.of(Sprite.from_rgba(width, pixels.size / width, pixels.flat_map(pixel => pixel)))
}

fn stage_of(width: Size, height: Size, background: Rgba = clear) -> Stage {
  Stage.new(width, height, Image.from_rgba(1, 1, background).pixels[0])
}

// Draws the stage's next frame, and the same as a single picture.
fn check(edit stage: Stage, props: [Prop], expected: [Rgba], background: Rgba = clear) {
  stage.draw(props)
  expect stage.rgba() == expected.flat_map(pixel => pixel)

  var canvas = Image.new(stage.width, stage.height), layers = List<Layer>()
  for prop in props {
    layers.push(Layer { sprite: prop.sprite, x: prop.x, y: prop.y, look: prop.look })
  }

  compose(edit canvas, layers, Image.from_rgba(1, 1, background).pixels[0])
  expect canvas.to_rgba() == stage.rgba()
}

test "a dye multiplies each colour, and leaves the alpha" {
  sprite = garment(2, [[200, 100, 50, 255], [90, 90, 90, 90]])
  var stage = stage_of(2, 1)
  look = Look { dye: [255, 128, 0] }
  check(edit stage, [Prop { sprite, look }], [[200, 50, 0, 255], [90, 45, 0, 90]])
}

test "the dye is rounded first, and then the opacity" {
  sprite = garment(1, [[150, 100, 50, 200]])
  dyed = Look { dye: [230, 120, 40] }
  faded = Look { ..dyed, opacity: 180 }
  paper: Rgba = [255, 255, 255, 255]
  var stage = stage_of(1, 1), on_paper = stage_of(1, 1, paper)
  check(edit stage, [Prop { sprite, look: dyed }], [[135, 47, 8, 200]])

  // Fading first would give 96, 33, 5 and 141.
  check(edit stage, [Prop { sprite, look: faded }], [[95, 33, 6, 141]])
  check(edit on_paper, [Prop { sprite, look: faded }], [[209, 147, 120, 255]], paper)
}

test "what's behind a solid garment shows once it's faded at all" {
  (back, front) = (garment(64, List.filled(64 * 8, blue)), garment(64, List.filled(64 * 8, red)))
  frames: List<(u8, Rgba)> = [
    (255, red),
    (254, [254, 0, 1, 255]),
    (128, [128, 0, 127, 255]),
    (0, blue),
  ]
  var stage = stage_of(64, 8)
  for (opacity, expected) in frames {
    props = [Prop { sprite: back }, Prop { sprite: front, look: Look { opacity } }]
    check(edit stage, props, List.filled(64 * 8, expected))
  }
}

test "a change behind a faded garment is drawn" {
  screen = Prop { sprite: garment(64, List.filled(64, red)), look: Look { opacity: 254 } }
  var stage = stage_of(64, 1)
  check(edit stage, [screen], List.filled(64, [254, 0, 0, 254]))
  behind = Prop { sprite: garment(64, List.filled(64, blue)) }
  check(edit stage, [behind, screen], List.filled(64, [254, 0, 1, 255]))
}
