import ./helpers { Rgba, pixel_from }
import ./image { Image }
import ./paperdoll { Layer, compose }
import ./stage { Prop, Stage }
import ./tile { tile_width }

const red: Rgba = [255, 0, 0, 255]
const green: Rgba = [0, 255, 0, 255]
const blue: Rgba = [0, 0, 255, 255]
const paper: Rgba = [255, 255, 255, 255]
const clear: Rgba = [0, 0, 0, 0]

const mirrored = Look { is_mirrored: true }

fn garment(width: Size, pixels: [Rgba]) -> Frozen<Sprite> {
  Frozen.of(Sprite.from_rgba(width, pixels.size / width, pixels.flat_map(pixel => pixel)))
}

// Draws the stage's next frame, and the same as a single picture.
fn check(edit stage: Stage, props: [Prop], expected: [Rgba], background: Rgba = clear) {
  stage.draw(props)
  expect stage.rgba() == expected.flat_map(pixel => pixel)

  var canvas = Image.new(stage.width, stage.height), layers = List<Layer>()
  for prop in props {
    layers.push(Layer { sprite: prop.sprite, x: prop.x, y: prop.y, look: prop.look })
  }

  compose(edit canvas, layers, pixel_from(background))
  expect canvas.to_rgba() == stage.rgba()
}

test "a dye multiplies each colour, and leaves the alpha" {
  sprite = garment(2, [[200, 100, 50, 255], [90, 90, 90, 90]])
  var stage = Stage.new(2, 1)
  look = Look { dye: [255, 128, 0] }
  check(edit stage, [Prop { sprite, look }], [[200, 50, 0, 255], [90, 45, 0, 90]])
}

test "the dye is rounded first, and then the opacity" {
  sprite = garment(1, [[150, 100, 50, 200]])
  dyed = Look { dye: [230, 120, 40] }
  faded = Look { ..dyed, opacity: 180 }
  var stage = Stage.new(1, 1), on_paper = Stage.new(1, 1, pixel_from(paper))
  check(edit stage, [Prop { sprite, look: dyed }], [[135, 47, 8, 200]])

  // Fading first would give 96, 33, 5 and 141.
  check(edit stage, [Prop { sprite, look: faded }], [[95, 33, 6, 141]])
  check(edit on_paper, [Prop { sprite, look: faded }], [[209, 147, 120, 255]], paper)
}

test "what's behind a solid garment shows once it's faded at all" {
  (back, front) = (garment(64, List.filled(64 * 8, blue)), garment(64, List.filled(64 * 8, red)))
  frames: List<(u8, Rgba)> = [
    (255, red),
    (254, [254, 0, 1, 255]),
    (128, [128, 0, 127, 255]),
    (0, blue),
  ]
  var stage = Stage.new(64, 8)
  for (opacity, expected) in frames {
    props = [Prop { sprite: back }, Prop { sprite: front, look: Look { opacity } }]
    check(edit stage, props, List.filled(64 * 8, expected))
  }
}

test "each garment is faded on its own" {
  look = Look { opacity: 128 }
  props = [red, blue].map(colour => Prop { sprite: garment(1, [colour]), look })
  var stage = Stage.new(1, 1)
  check(edit stage, props, [[64, 0, 128, 192]])
}

test "a change behind a faded garment is drawn" {
  screen = Prop { sprite: garment(64, List.filled(64, red)), look: Look { opacity: 254 } }
  var stage = Stage.new(64, 1)
  check(edit stage, [screen], List.filled(64, [254, 0, 0, 254]))
  behind = Prop { sprite: garment(64, List.filled(64, blue)) }
  check(edit stage, [behind, screen], List.filled(64, [254, 0, 1, 255]))
}

test "mirroring flips the empty margins too, and comes before clipping" {
  sprite = garment(3, [red, green, clear])
  var stage = Stage.new(3, 1)
  for (x, expected) in [
    (0, [clear, green, red]),
    (-1, [green, red, clear]),
    (Int.min_value(), [clear, clear, clear]),
    (1, [clear, clear, green]),
    (Int.max_value(), [clear, clear, clear]),
  ] {
    check(edit stage, [Prop { sprite, x, look: mirrored }], expected)
  }
}

// An opaque row whose pixels say which column they're from.
fn ruler(width: Size) -> List<Rgba> {
  List.filled_by(width, c => [u8(c % 256), u8(c / 256), 0, 255])
}

test "a garment that's wider than a strip is mirrored as a whole" {
  pixels = ruler(1030)
  var stage = Stage.new(1030, 1)
  prop = Prop { sprite: garment(1030, pixels), x: -3, look: mirrored }
  check(edit stage, [prop], pixels.reversed()[3..] + [clear, clear, clear])
  expect [0, 18, 19, 1026].flat_map(x => copy stage.rgba()[4 * x..4 * x + 4])
    == [2, 4, 0, 255, 240, 3, 0, 255, 239, 3, 0, 255, 0, 0, 0, 255]
}

test "a mirrored garment is whole, however its strips lie on the columns of tiles" {
  width = each(1, 16, tile_width - 1, tile_width, tile_width + 1, 2 * tile_width + 5)
  pixels = ruler(width)
  (sprite, flipped) = (garment(width, pixels), pixels.reversed())
  var stage = Stage.new(2 * tile_width + 3, 1)
  for x in [
    -width,
    1 - width,
    -tile_width,
    -17,
    0,
    1,
    tile_width - 1,
    tile_width,
    2 * tile_width + 2,
  ] {
    expected = List.filled_by(stage.width, at => flipped.get(at - x) else clear)
    check(edit stage, [Prop { sprite, x, look: mirrored }], expected)
  }
}

test "each change of look is shown, though nothing moves" {
  sprite = garment(2, [paper, clear])
  dyed = Look { dye: [255, 0, 0] }
  faded = Look { ..dyed, opacity: 128 }
  purple: Rgba = [128, 0, 127, 255]
  var stage = Stage.new(2, 1, pixel_from(blue))
  for (look, expected) in [
    (Look {}, [paper, blue]),
    (dyed, [red, blue]),
    (faded, [purple, blue]),
    (Look { ..faded, is_mirrored: true }, [blue, purple]),
    (Look { ..faded, is_mirrored: true, opacity: 0 }, [blue, blue]),
    (Look {}, [paper, blue]),
  ] {
    check(edit stage, [Prop { sprite, look }], expected, blue)
  }
}

test "one garment may be placed twice, with a look for each" {
  sprite = garment(2, [paper, [100, 100, 100, 100]])
  behind = Prop { sprite, look: Look { dye: [255, 0, 0] } }
  in_front = Prop { sprite, x: 1, look: Look { dye: [0, 0, 255], is_mirrored: true } }
  var stage = Stage.new(3, 1)
  check(edit stage, [behind, in_front], [red, [61, 0, 100, 161], blue])
}

test "a highlight is added to each colour" {
  sprite = garment(2, [[100, 50, 0, 255], [0, 0, 0, 255]])
  var stage = Stage.new(2, 1)
  look = Look { highlight: 40 }
  check(edit stage, [Prop { sprite, look }], [[140, 90, 40, 255], [40, 40, 40, 255]])
}

test "a sum above 255 becomes 255" {
  sprite = garment(1, [[250, 249, 10, 255]])
  frames: List<(u8, Rgba)> = [(5, [255, 254, 15, 255]), (6, [255, 255, 16, 255]), (255, paper)]
  var stage = Stage.new(1, 1)
  for (highlight, expected) in frames {
    check(edit stage, [Prop { sprite, look: Look { highlight } }], [expected])
  }
}

test "a highlight comes after the dye, and before the opacity" {
  sprite = garment(1, [[200, 100, 50, 255]])
  lit = Look { dye: [255, 128, 0], highlight: 30 }
  faded = Look { ..lit, opacity: 128 }
  var stage = Stage.new(1, 1), on_blue = Stage.new(1, 1, pixel_from(blue))
  check(edit stage, [Prop { sprite, look: lit }], [[230, 80, 30, 255]])
  check(edit stage, [Prop { sprite, look: faded }], [[115, 40, 15, 128]])
  check(edit on_blue, [Prop { sprite, look: faded }], [[115, 40, 142, 255]], blue)
  check(edit stage, [Prop { sprite, look: Look { ..lit, dye: [0, 0, 0] } }], [[30, 30, 30, 255]])
}

test "a veil gets the whole highlight, and keeps its alpha" {
  prop = Prop { sprite: garment(1, [[40, 20, 10, 128]]), look: Look { highlight: 30 } }
  var stage = Stage.new(1, 1), on_blue = Stage.new(1, 1, pixel_from(blue))
  check(edit stage, [prop], [[70, 50, 40, 128]])
  check(edit on_blue, [prop], [[70, 50, 167, 255]], blue)
}

test "a highlight takes no colour above its alpha, so an empty pixel stays empty" {
  sprite = garment(4, [[100, 50, 0, 128], [88, 87, 89, 128], [0, 0, 0, 1], clear])
  prop = Prop { sprite, look: Look { highlight: 40 } }
  var stage = Stage.new(4, 1), on_paper = Stage.new(4, 1, pixel_from(paper))
  check(edit stage, [prop], [[128, 90, 40, 128], [128, 127, 128, 128], [1, 1, 1, 1], clear])

  // The first red would otherwise come to 140 + 127, and carry into the green.
  check(edit on_paper, [prop], [[255, 217, 167, 255], [255, 254, 255, 255], paper, paper], paper)
}

test "each change of highlight is shown, and none is left once it's off" {
  cloth: Rgba = [10, 20, 30, 255]
  sprite = garment(64, List.filled(64 * 8, cloth))
  frames: List<(Look, Rgba)> = [
    (Look {}, cloth),
    (Look { highlight: 60 }, [70, 80, 90, 255]),
    (Look { highlight: 61 }, [71, 81, 91, 255]),
    (Look { highlight: 61, opacity: 0 }, blue),
    (Look {}, cloth),
  ]
  var stage = Stage.new(64, 8, pixel_from(blue))
  for (look, expected) in frames {
    check(edit stage, [Prop { sprite, look }], List.filled(64 * 8, expected), blue)
  }
}

test "a highlight goes with mirroring, and lights only its own placing" {
  sprite = garment(2, [red, green])
  in_front = Prop { sprite, x: 1, look: Look { is_mirrored: true, highlight: 100 } }
  var stage = Stage.new(4, 1, pixel_from(blue))
  expected: List<Rgba> = [red, [100, 255, 100, 255], [255, 100, 100, 255], blue]
  check(edit stage, [Prop { sprite }, in_front], expected, blue)
}
