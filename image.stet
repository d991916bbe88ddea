// A rectangle of pixels, and the way in and out for raw bytes.

import ./pixel { Pixel }

// The pixels run left to right, and then top to bottom. They can be changed freely, since there's
// no way to make a Pixel that isn't validly premultiplied.
pub type Image { pub readonly width: Size, pub readonly height: Size, pub pixels: List<Pixel> }
  where pixels.size == width * height

pub type BadImage = wrong_size | not_premultiplied(x: Size, y: Size)

pub BadImage is Shown {
  fn text(self) -> Text {
    match self {
      :wrong_size => "the image doesn't have four bytes for each pixel of its width and height"
      :not_premultiplied(x, y) => "the pixel at x = {x}, y = {y} has a colour above its alpha"
    }
  }
}

// Makes a transparent image.
pub fn Image.new(width: Size, height: Size) -> Image {
  require width * height <= Size.max_items()

  Image { width, height, pixels: List.filled(width * height, Pixel.transparent()) }
}

// Makes an image by asking for the pixel at each x and y.
pub fn Image.filled_by(width: Size, height: Size, pixel_at: fn(Int, Int) -> Pixel) -> Image {
  require width * height <= Size.max_items()

  pixels = List.filled_by(width * height, i => pixel_at(i % width, i / width))
  Image { width, height, pixels }
}

// Reads premultiplied red, green, blue and alpha bytes, with no padding between the rows.
pub fn Image.from_rgba(width: Size, height: Size, bytes: [u8]) -> Image fails BadImage {
  claim succeeds == (bytes.size == 4 * width * height and is_premultiplied(bytes))
  claim if succeeds { result.width == width and result.height == height }
  claim if succeeds { are_bytes_of(bytes, result.pixels) }

  count = bytes.size / 4
  if bytes.size % 4 != 0 or width.checked_mul(height) != count { fail :wrong_size }

  var pixels = List<Pixel>()
  pixels.reserve(count)
  for i in 0..count {
    at = 4 * i
    pixel = Pixel.of(bytes[at], bytes[at + 1], bytes[at + 2], bytes[at + 3])
      else fail :not_premultiplied(i % width, i / width)
    pixels.push(pixel)
  }

  Image { width, height, pixels }
}

// Returns the bytes that from_rgba reads. They're still premultiplied.
pub fn Image.to_rgba(self) -> List<u8> {
  claim are_bytes_of(result, @pixels)

  var bytes = List.filled(4 * @pixels.size, u8(0))
  for i, pixel in @pixels { bytes[4 * i..4 * i + 4].copy_from(pixel.rgba()) }
  bytes
}

// Returns none for a point outside the image.
pub fn Image.get(self, x: Int, y: Int) -> Pixel? {
  if 0 <= x < @width and 0 <= y < @height { @pixels[y * @width + x] } else { none }
}

spec fn is_premultiplied(bytes: [u8]) -> Bool {
  every i in 0..bytes.size / 4 {
    bytes[4 * i] <= bytes[4 * i + 3]
      and bytes[4 * i + 1] <= bytes[4 * i + 3]
      and bytes[4 * i + 2] <= bytes[4 * i + 3]
  }
}

spec fn are_bytes_of(bytes: [u8], pixels: [Pixel]) -> Bool {
  bytes.size == 4 * pixels.size and every i, pixel in pixels {
    bytes[4 * i] == pixel.red()
      and bytes[4 * i + 1] == pixel.green()
      and bytes[4 * i + 2] == pixel.blue()
      and bytes[4 * i + 3] == pixel.alpha()
  }
}
