// Straight bytes, as a PNG or a web canvas has them, on their way in and out.

import random
import ./image { Image }
import ./look { Look }
import ./scenes { random_sheet, random_size }
import ./sprite { Sprite }
import ./stage { Prop, Stage }
import ./test/plain

fn stage_showing(sprite: Sprite, background: Pixel = Pixel.transparent()) -> Stage {
  var stage = Stage.new(sprite.width, sprite.height, background)
  stage.draw([Prop { sprite: Frozen.of(sprite) }])
  stage
}

test "a PNG's see-through pixel is drawn as the artist sees it" {
  grey = Pixel.from_straight(128, 128, 128)
  expect stage_showing(Sprite.from_straight_rgba(1, 1, [100, 50, 0, 128]), grey).rgba()
    == [114, 89, 64, 255]
}

test "straight bytes are premultiplied only if I say that they're straight" {
  bytes: List<u8> = [100, 50, 0, 128, 255, 255, 255, 0, 200, 100, 50, 255, 255, 128, 1, 1]
  expected: List<u8> = [50, 25, 0, 128, 0, 0, 0, 0, 200, 100, 50, 255, 1, 1, 0, 1]
  expect Image.from_straight_rgba(4, 1, bytes).to_rgba() == expected
  expect stage_showing(Sprite.from_straight_rgba(4, 1, bytes)).rgba() == expected

  expect Image.from_rgba(4, 1, bytes) fails :not_premultiplied(1, 0)
  expect Sprite.from_rgba(4, 1, bytes) fails :not_premultiplied(1, 0)
}

fn check_loading(width: Size, height: Size, bytes: [u8]) {
  expected = plain.premultiplied(bytes)
  expect Image.from_straight_rgba(width, height, bytes).to_rgba() == expected
  expect stage_showing(Sprite.from_straight_rgba(width, height, bytes)).rgba() == expected
}

test "every straight colour at every alpha loads as the plain version's" {
  pixels = List.filled_by(256 * 256, i => [u8.wrap(i), ~u8.wrap(i), u8.wrap(3 * i), u8(i / 256)])
  check_loading(256, 256, pixels.flat_map(pixel => pixel.list()))
}

// Dark ones could pass for premultiplied, so a loader that guessed would get them wrong.
test "any straight bytes load as the plain version's" (seed: Int, is_dark: Bool) {
  var rng = random.new(seed)
  (width, height) = random_size(edit rng)
  check_loading(width, height, List.filled_by(4 * width * height, i => {
    u8(
      if not is_dark {
        rng.below(256)
      } else if i % 4 == 3 {
        rng.between(99, 255)
      } else {
        rng.below(100)
      }
    )
  }))
}

test "a frame is saved as straight bytes, and is the same afterward" {
  frame: List<u8> = [128, 128, 128, 128, 50, 25, 0, 128, 1, 0, 2, 2, 0, 0, 0, 0, 200, 100, 50, 255]
  saved: List<u8> = [
    255, 255, 255, 128, 100, 50, 0, 128, 128, 0, 255, 2, 0, 0, 0, 0, 200, 100, 50, 255,
  ]
  (stage, image) = (stage_showing(Sprite.from_rgba(5, 1, frame)), Image.from_rgba(5, 1, frame))
  expect stage.to_straight_rgba() == saved and image.to_straight_rgba() == saved
  expect stage.rgba() == frame and image.to_rgba() == frame
  expect Image.from_straight_rgba(5, 1, saved).to_rgba() == frame
}

test "a PNG's pixel is loaded, given a look and saved" {
  sprite = Frozen.of(Sprite.from_straight_rgba(1, 1, [200, 100, 50, 128]))
  var stage = Stage.new(1, 1)
  stage.draw([Prop { sprite, look: Look { dye: [255, 128, 0], highlight: 10, opacity: 200 } }])
  expect stage.rgba() == [86, 27, 8, 100] and stage.to_straight_rgba() == [219, 69, 20, 100]
}

fn check_saving(width: Size, height: Size, frame: [u8]) {
  saved = Image.from_rgba(width, height, frame).to_straight_rgba()
  expect saved == plain.straightened(frame)
  expect stage_showing(Sprite.from_rgba(width, height, frame)).to_straight_rgba() == saved
  expect Image.from_straight_rgba(width, height, saved).to_rgba() == frame
  expect stage_showing(Sprite.from_straight_rgba(width, height, saved)).rgba() == frame
}

test "every colour at every alpha is saved as the plain version's, and loads back" {
  pixels = List.filled_by(256 * 256, i => {
    (alpha, level) = (i / 256, min(i % 256, i / 256))
    [u8(level), u8(alpha - level), u8((level + 1) % (alpha + 1)), u8(alpha)]
  })

  check_saving(256, 256, pixels.flat_map(pixel => pixel.list()))
}

test "any frame is saved as the plain version's, and loads back" (seed: Int) {
  var rng = random.new(seed)
  (width, height) = random_size(edit rng)
  sheet = random_sheet(edit rng, width, height)
  check_saving(sheet.width, sheet.height, sheet.rgba)
}
