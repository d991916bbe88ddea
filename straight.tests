// Straight bytes, as a PNG or a web canvas has them, on their way in and out.

import ./image { Image }
import ./paperdoll { Layer, compose }
import ./pixel { Pixel }
import ./sprite { Sprite }
import ./stage { Prop, Stage }

// These are the only loaders that there are.
fn image_of_png(width: Int, height: Int, bytes: [u8]) -> Image {
  Image.from_rgba(width, height, bytes)
}

fn sprite_of_png(width: Int, height: Int, bytes: [u8]) -> Sprite {
  Sprite.from_rgba(width, height, bytes)
}

// A stage that shows just this garment.
fn stage_of(sprite: Sprite, background: Pixel = Pixel.transparent()) -> Stage {
  var stage = Stage.new(sprite.width, sprite.height, background)
  stage.draw([Prop { sprite: Frozen.of(sprite) }])
  stage
}

test "a PNG's see-through pixel is drawn as the artist sees it" {
  grey = Pixel.from_straight(128, 128, 128)
  expect stage_of(sprite_of_png(1, 1, [100, 50, 0, 128]), grey).rgba() == [114, 89, 64, 255]
}

test "straight bytes are premultiplied only if I say that they're straight" {
  bytes: List<u8> = [100, 50, 0, 128, 255, 255, 255, 0, 200, 100, 50, 255, 255, 128, 1, 1]
  expected: List<u8> = [50, 25, 0, 128, 0, 0, 0, 0, 200, 100, 50, 255, 1, 1, 0, 1]
  expect image_of_png(4, 1, bytes).to_rgba() == expected
  expect stage_of(sprite_of_png(4, 1, bytes)).rgba() == expected

  expect Image.from_rgba(4, 1, bytes) fails :not_premultiplied(1, 0)
  expect Sprite.from_rgba(4, 1, bytes) fails :not_premultiplied(1, 0)
}
