import random
import ./test/plain

const red = Pixel.from_straight(255, 0, 0)
const blue = Pixel.from_straight(0, 0, 255)

fn patch(width: Size, height: Size, colour: Pixel) -> Sprite {
  Sprite.new(Image.filled_by(width, height, (_, _) => colour))
}

// Shows an image's rows, with a letter for each pixel.
fn sketch(canvas: Image) -> Text {
  letters =
    canvas.pixels.map(found => if found == red { "R" } else if found == blue { "B" } else { "." })
  letters.chunks(canvas.width).map(row => row.join("")).join(" ")
}

test "later layers are in front" {
  (coat, scarf) = (patch(2, 1, red), patch(2, 1, blue))
  var canvas = Image.new(4, 1)
  compose(edit canvas, [Layer { sprite: coat }, Layer { sprite: scarf, x: 1 }])
  expect sketch(canvas) == "RBB."
  compose(edit canvas, [Layer { sprite: scarf, x: 1 }, Layer { sprite: coat }])
  expect sketch(canvas) == "RRB."
}

test "a dragged hat leaves no trail, and doesn't wrap round an edge" {
  hat = patch(2, 2, red)
  var canvas = Image.new(3, 3)
  for (x, y, expected) in [
    (-1, -1, "R.. ... ..."),
    (2, -1, "..R ... ..."),
    (2, 2, "... ... ..R"),
    (-1, 1, "... R.. R.."),
    (3, 0, "... ... ..."),
  ] {
    compose(edit canvas, [Layer { sprite: hat, x, y }])
    expect sketch(canvas) == expected
  }
}

test "a layer carries on from one band into the next, and into a short last one" {
  height = 2 * band_height + each(-1, 0, 1)
  top = band_height + each(-2, -1, 0, 1)
  ribbon = Image.filled_by(2, height, (_, y) => Pixel.from_straight(u8(y), 0, 0))
  sprite = Sprite.new(ribbon)
  var canvas = Image.new(2, height)
  compose(edit canvas, [Layer { sprite, y: top }], blue)
  for y in 0..height {
    expect canvas.get(1, y) == (ribbon.get(1, y - top) else blue)
  }
}

test "a layer can be as far away as a number can say" {
  far = [Int.min_value(), Int.min_value() + 1, -(1 << 32), 1 << 32, Int.max_value()]
  hat = patch(9, 9, red)
  var canvas = Image.new(2, 2)
  for distance in far {
    for (x, y) in [(distance, 0), (0, distance), (distance, distance)] {
      compose(edit canvas, [Layer { sprite: hat, x, y }], blue)
      expect sketch(canvas) == "BB BB"
    }
  }
}

test "a canvas or a sprite may have no pixels" {
  (width, height) = each((0, 0), (0, 1 << 50), (1 << 50, 0))
  var empty = Image.new(width, height), canvas = Image.new(1, 1)
  (hat, nothing) = (patch(1, 1, red), Sprite.new(empty))
  compose(edit empty, [Layer { sprite: hat }])
  compose(edit canvas, [Layer { sprite: nothing, x: -1, y: -1 }], blue)
  expect empty.pixels.is_empty() and sketch(canvas) == "B"
}

fn random_rgba(edit rng: random.Rng, alpha: Int) -> [u8; 4] {
  [u8(rng.below(alpha + 1)), u8(rng.below(alpha + 1)), u8(rng.below(alpha + 1)), u8(alpha)]
}

// Evenly random pixels would never make a span to skip or copy, so these come in stretches. The
// sheet can be larger than the canvas, hang over any edge, or just miss it.
fn random_sheet(edit rng: random.Rng, canvas: Image) -> plain.Sheet {
  (width, height) = (rng.below(100), rng.below(canvas.height + 6))
  var rgba = List<u8>()
  while rgba.size < 4 * width * height {
    kind = rng.below(4)
    for _ in 0..=rng.below(40) {
      alpha = [0, 255, rng.below(256), [0, 1, 254, 255][rng.below(4)]][kind]
      rgba.extend(random_rgba(edit rng, alpha))
    }
  }

  rgba.truncate(4 * width * height)
  x = rng.below(canvas.width + width + 3) - width - 1
  y = rng.below(canvas.height + height + 3) - height - 1
  plain.Sheet { width, height, rgba, x, y }
}

test "every frame equals the plain version's" (seed: Int) {
  var rng = random.new(seed)

  // A wide canvas has many spans, and a tall one has several bands.
  (max_width, max_height) = if rng.below(2) == 0 { (90, 6) } else { (6, 3 * band_height) }
  var canvas = Image.new(1 + rng.below(max_width), 1 + rng.below(max_height))

  // The second frame is drawn on what the first one left.
  for _ in 0..2 {
    sheets = List.filled_by(rng.below(12), _ => random_sheet(edit rng, canvas))
    sprites =
      sheets.map(sheet => Sprite.new(Image.from_rgba(sheet.width, sheet.height, sheet.rgba)))
    var layers = List<Layer>()
    for i, sheet in sheets {
      layers.push(Layer { sprite: sprites[i], x: sheet.x, y: sheet.y })
    }

    background = random_rgba(edit rng, rng.below(256))
    compose(edit canvas, layers, Image.from_rgba(1, 1, background).pixels[0])
    expect canvas.to_rgba() == plain.compose(canvas.width, canvas.height, background, sheets)
  }
}
