import random
import ./helpers { grey }
import ./scenes { random_sheet, random_size }

// Makes a sprite of one row, from stretches that each have an alpha and a length.
fn ribbon(stretches: [(u8, Size)]) -> Sprite {
  pixels = stretches.flat_map(((alpha, length)) => List.filled(length, grey(alpha)))
  Sprite.new(Image.filled_by(pixels.size, 1, (x, _) => pixels[x]))
}

// The opaque and the mixed blocks of the first row.
fn Sprite.outline(self) -> (u64, u64) {
  strip = @strips[0]
  (strip.opaque.masks[-strip.top], strip.mixed.masks[-strip.top])
}

fn Sprite.kept_blocks(self) -> Int { @strips.sum(strip => strip.colours.size + strip.pixels.size) }

test "empty stretches are left out, and opaque ones are marked for copying" {
  sprite = ribbon([(0, 32), (90, 32), (255, 48), (0, 16), (255, 19)])
  expect sprite.outline() == (0b01_0111_0000, 0b10_0000_1100)
  expect sprite.kept_blocks() == 4
}

test "a block that repeats the one on its left is kept once, and any other is kept" {
  stripes = Image.filled_by(64, 2, (x, y) => grey(if x == 40 and y == 1 { 8 } else { 9 }))
  sprite = Sprite.new(stripes)
  expect sprite.strips[0].repeats.filter(mask => mask != 0) == [0b1110, 0b0010]
  expect sprite.kept_blocks() == 1 + 3
}

test "a block with one pixel that's nearly transparent or nearly opaque is blended" {
  expect ribbon([(0, 15), (1, 1), (255, 15), (254, 1)]).outline() == (0, 0b11)
}

test "an opaque pixel is kept as three bytes" {
  sprite = Sprite.new(Image.filled_by(16, 1, (x, _) => Pixel.from_straight(u8(x), 20, 30)))
  expect sprite.strips[0].colours[0][..] == List.filled_by(48, i => [u8(i / 3), 20, 30][i % 3])
}

test "lace is one span" {
  lace = Image.filled_by(64, 1, (x, _) => grey(if x % 2 == 0 { 0 } else { 255 }))
  expect Sprite.new(lace).outline() == (0, 0b1111)
}

test "an empty image keeps no pixels" { expect Sprite.new(Image.new(40, 3)).kept_blocks() == 0 }

test "the rows far above and below a garment aren't indexed" {
  belt = Sprite.new(Image.filled_by(3, 100, (_, y) => grey(if y == 50 { 9 } else { 0 })))
  expect belt.strips[0].top == 47 and belt.strips[0].mixed.masks.size == 7
}

test "an image with no width or no height takes no time, whatever its other side" {
  (width, height) = each((0, 1 << 50), (1 << 50, 0))
  expect Sprite.new(Image.new(width, height)).strips.is_empty()
}

test "bytes make the sprite that their image would" (seed: Int) {
  var rng = random.new(seed)
  (width, height) = random_size(edit rng)
  sheet = random_sheet(edit rng, width, height)
  expect Sprite.from_rgba(sheet.width, sheet.height, sheet.rgba)
    == Sprite.new(Image.from_rgba(sheet.width, sheet.height, sheet.rgba))
}

test "bytes are refused at their first fault, even where they'd be skipped as empty" {
  width = strip_width + 2
  var bytes = List.filled(4 * width * 2, u8(0))
  channel = each(0..3)
  for (x, y) in [(width - 1, 1), (0, 1), (width - 1, 0), (7, 0)] {
    bytes[4 * (y * width + x) + channel] = 1
    expect Sprite.from_rgba(width, 2, bytes) fails :not_premultiplied(at_x, at_y)
      and (at_x, at_y) == (x, y)
  }
}
