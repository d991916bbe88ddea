// The rules for raw red, green, blue and alpha bytes, which images, sprites and stages share.

import ./pixel { Pixel }

pub type BadImage = wrong_size | not_premultiplied(x: Size, y: Size)

pub BadImage is Shown {
  fn text(self) -> Text {
    match self {
      :wrong_size => "the image doesn't have four bytes for each pixel of its width and height"
      :not_premultiplied(x, y) => "the pixel at x = {x}, y = {y} has a colour above its alpha"
    }
  }
}

// Bytes are converted this many pixels at a time, on the idle cores.
internal const chunk_size = 16 * 1024

internal fn is_right_size(width: Int, height: Int, bytes: [u8]) -> Bool {
  Size.of(width) is not none
    and Size.of(height) is not none
    and bytes.size % 4 == 0
    and width.checked_mul(height) == bytes.size / 4
}

// Returns whether every pixel was valid. It doesn't stop at a bad one, so that it's a vector loop.
internal simd fn read_pixels(bytes: [u8], edit pixels: [Pixel]) -> Bool {
  require bytes.size == 4 * pixels.size
  claim every i, pixel in pixels { pixel == pixel_of(bytes, i) }
  claim result == every i, pixel in pixels { pixel.to_word() == bytes.load_le32(4 * i) }

  var lost: u32 = 0
  for i in 0..pixels.size {
    word = bytes.load_le32(4 * i)
    pixel = Pixel.of_word(word) else Pixel.transparent()
    pixels[i] = pixel
    lost |= pixel.to_word() ^ word
  }

  lost == 0
}

// What read_pixels makes of the bytes' pixel number i. One that isn't valid is transparent.
internal spec fn pixel_of(bytes: [u8], i: Int) -> Pixel {
  if not (0 <= i < bytes.size / 4) { return Pixel.transparent() }
  Pixel.of_word(bytes.load_le32(4 * i)) else Pixel.transparent()
}

// No colour of the bytes' pixel number i is above its alpha.
internal spec fn is_valid_at(bytes: [u8], i: Int) -> Bool {
  0 <= i < bytes.size / 4
    and bytes[4 * i] <= bytes[4 * i + 3]
    and bytes[4 * i + 1] <= bytes[4 * i + 3]
    and bytes[4 * i + 2] <= bytes[4 * i + 3]
}

internal spec fn is_premultiplied(bytes: [u8]) -> Bool {
  every i in 0..bytes.size / 4 { is_valid_at(bytes, i) }
}

internal spec fn is_first_invalid(bytes: [u8], at: Int) -> Bool {
  at < bytes.size / 4 and not is_valid_at(bytes, at) and every i in 0..at { is_valid_at(bytes, i) }
}

// An image can have this width and height, and there are four bytes for each of its pixels.
internal spec fn has_size(bytes: [u8], width: Int, height: Int) -> Bool {
  0 <= width <= 1 << 56 and 0 <= height <= 1 << 56 and bytes.size == 4 * width * height
}

// The problem is the size if that's wrong, and otherwise the first pixel that isn't valid.
internal spec fn is_first_fault(problem: BadImage, width: Int, height: Int, bytes: [u8]) -> Bool {
  match problem {
    :wrong_size => not has_size(bytes, width, height)
    :not_premultiplied(x, y) =>
      has_size(bytes, width, height) and x < width and is_first_invalid(bytes, y * width + x)
  }
}

// The bytes' pixel number i is this one.
internal spec fn has_pixel(bytes: [u8], i: Int, pixel: Pixel) -> Bool {
  0 <= i < bytes.size / 4
    and bytes[4 * i] == pixel.red()
    and bytes[4 * i + 1] == pixel.green()
    and bytes[4 * i + 2] == pixel.blue()
    and bytes[4 * i + 3] == pixel.alpha()
}

internal spec fn are_bytes_of(bytes: [u8], pixels: [Pixel]) -> Bool {
  bytes.size == 4 * pixels.size and every i, pixel in pixels { has_pixel(bytes, i, pixel) }
}
