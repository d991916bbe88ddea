// The sizes that raw bytes may have, which are the same for all four loaders.

import ./image { Image }
import ./sprite { Sprite }

fn check_wrong_size(width: Int, height: Int, bytes: [u8]) {
  expect Sprite.from_rgba(width, height, bytes) fails :wrong_size
  expect Image.from_rgba(width, height, bytes) fails :wrong_size
  expect Sprite.from_straight_rgba(width, height, bytes) fails :wrong_size
  expect Image.from_straight_rgba(width, height, bytes) fails :wrong_size
}

test "too few or too many bytes are refused" {
  check_wrong_size(2, 1, List.filled(each(0, 4, 7, 9, 12), u8(0)))
}

test "a size that would overflow is refused" {
  side = each(1 << 31, 1 << 32)
  check_wrong_size(side, side, [])
}

test "a width or a height that's negative or above 2^56 is refused" {
  (width, height, count) = each((-1, -1, 4), (-1, 0, 0), (0, (1 << 56) + 1, 0))
  check_wrong_size(width, height, List.filled(count, u8(0)))
}

test "bytes with a wrong size and a bad colour are refused for their size" {
  bytes: List<u8> = [9, 0, 0, 0, 0, 0, 0, 0]
  check_wrong_size(1, 1, bytes)
  expect "{BadImage.wrong_size}"
    == "the image doesn't have four bytes for each pixel of its width and height"
}

test "a size with no pixels is accepted, up to the largest" {
  (width, height) = each((0, 5), (0, 1 << 56), (1 << 56, 0))
  (sprite, image) = (Sprite.from_rgba(width, height, []), Image.from_rgba(width, height, []))
  expect (sprite.width, sprite.height) == (width, height)
  expect (image.width, image.height) == (width, height)
  expect Sprite.from_straight_rgba(width, height, []) == sprite
  expect Image.from_straight_rgba(width, height, []) == image
}
