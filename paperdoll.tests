import random
import ./helpers { blue, patch, pixel_from, red, sketch }
import ./scenes { look_of, random_large_size, random_rgba, random_sheet, random_size }
import ./test/plain

test "later layers are in front" {
  (coat, scarf) = (patch(2, 1, red), patch(2, 1, blue))
  var canvas = Image.new(4, 1)
  compose(edit canvas, [Layer { sprite: coat }, Layer { sprite: scarf, x: 1 }])
  expect sketch(canvas.to_rgba(), canvas.width) == "RBB."
  compose(edit canvas, [Layer { sprite: scarf, x: 1 }, Layer { sprite: coat }])
  expect sketch(canvas.to_rgba(), canvas.width) == "RRB."
}

test "a dragged hat leaves no trail, and doesn't wrap round an edge" {
  hat = patch(2, 2, red)
  var canvas = Image.new(3, 3)
  for (x, y, expected) in [
    (-1, -1, "R.. ... ..."),
    (2, -1, "..R ... ..."),
    (2, 2, "... ... ..R"),
    (-1, 1, "... R.. R.."),
    (3, 0, "... ... ..."),
  ] {
    compose(edit canvas, [Layer { sprite: hat, x, y }])
    expect sketch(canvas.to_rgba(), canvas.width) == expected
  }
}

test "a layer carries on from one band into the next, and into a short last one" {
  height = 2 * band_height + each(-1, 0, 1)
  top = band_height + each(-2, -1, 0, 1)
  ribbon = Image.filled_by(2, height, (_, y) => Pixel.from_straight(u8(y), 0, 0))
  sprite = Sprite.new(ribbon)
  var canvas = Image.new(2, height)
  compose(edit canvas, [Layer { sprite, y: top }], blue)
  for y in 0..height {
    expect canvas.get(1, y) == (ribbon.get(1, y - top) else blue)
  }
}

test "a layer can be as far away as a number can say" {
  far = [Int.min_value(), Int.min_value() + 1, -(1 << 32), 1 << 32, Int.max_value()]
  hat = patch(9, 9, red)
  var canvas = Image.new(2, 2)
  for distance in far {
    for (x, y) in [(distance, 0), (0, distance), (distance, distance)] {
      compose(edit canvas, [Layer { sprite: hat, x, y }], blue)
      expect sketch(canvas.to_rgba(), canvas.width) == "BB BB"
    }
  }
}

test "a canvas or a sprite may have no pixels" {
  (width, height) = each((0, 0), (0, 1 << 50), (1 << 50, 0))
  var empty = Image.new(width, height), canvas = Image.new(1, 1)
  (hat, nothing) = (patch(1, 1, red), Sprite.new(empty))
  compose(edit empty, [Layer { sprite: hat }])
  compose(edit canvas, [Layer { sprite: nothing, x: -1, y: -1 }], blue)
  expect empty.pixels.is_empty() and sketch(canvas.to_rgba(), canvas.width) == "B"
}

test "a layer that's wider than a strip is whole, wherever it lies on the columns of tiles" {
  x = each(-tile_width - 1, -tile_width, 1 - tile_width, -17, 0, 1, tile_width - 1, tile_width)
  sash = Image.filled_by(2 * tile_width + 5, 1, (at, _) => {
    Pixel.from_straight(u8.wrap(at), u8(at / 256), 0, if at % 200 < 150 { 255 } else { 99 })
  })

  sprite = Sprite.new(sash)
  var canvas = Image.new(2 * tile_width + 3, 1)
  compose(edit canvas, [Layer { sprite, x }], blue)
  for at, found in canvas.pixels {
    expect found == (sash.get(at - x, 0) else Pixel.transparent()).over(blue)
  }
}

test "an opaque layer hides just what's behind it, at any offset within a block" {
  (back, front) = (patch(80, 1, red), patch(48, 1, blue))
  (back_x, front_x) = (each(0, -5), each(0..=17))
  var canvas = Image.new(70, 1)
  compose(edit canvas, [Layer { sprite: back, x: back_x }, Layer { sprite: front, x: front_x }])
  expect sketch(canvas.to_rgba(), canvas.width)
    == "R".repeat(front_x) + "B".repeat(48) + "R".repeat(22 - front_x)
}

test "every frame equals the plain version's" (seed: Int) {
  var rng = random.new(seed)
  (width, height) = random_size(edit rng)
  check_frames(edit rng, width, height)
}

test "every frame of several columns and several bands equals the plain version's" (seed: Int) {
  set_time_limit(120s)
  var rng = random.new(seed)
  (width, height) = random_large_size(edit rng)
  check_frames(edit rng, width, height)
}

fn check_frames(edit rng: random.Rng, width: Size, height: Size) {
  var canvas = Image.new(width, height)

  // The second frame is drawn on what the first one left.
  for _ in 0..2 {
    sheets = List.filled_by(rng.below(12), _ => random_sheet(edit rng, width, height))
    sprites =
      sheets.map(sheet => Sprite.new(Image.from_rgba(sheet.width, sheet.height, sheet.rgba)))
    var layers = List<Layer>()
    for i, sheet in sheets {
      layers.push(Layer { sprite: sprites[i], x: sheet.x, y: sheet.y, look: look_of(sheet) })
    }

    background = random_rgba(edit rng, rng.below(256))
    compose(edit canvas, layers, pixel_from(background))
    expect canvas.to_rgba() == plain.compose(canvas.width, canvas.height, background, sheets)
  }
}
