// A rectangle of pixels, and the way in and out for raw bytes.

import parallel
import ./pixel { Pixel }
import ./rgba {
  BadImage, are_bytes_of, chunk_size, has_size, is_first_fault, is_first_invalid, is_premultiplied,
  is_right_size, read_pixels,
}
import ./straight { is_straightened, premultiplied, straight_pixel_of, straightened }

// The pixels run left to right, and then top to bottom. They can be changed freely, since there's
// no way to make a Pixel that isn't validly premultiplied.
pub type Image { pub readonly width: Size, pub readonly height: Size, pub pixels: List<Pixel> }
  where pixels.size == width * height

// Makes a transparent image.
pub fn Image.new(width: Size, height: Size) -> Image {
  require width * height <= Size.max_items()
  claim never panics
  claim result.width == width and result.height == height
  claim every pixel in result.pixels { pixel.rgba() == [0, 0, 0, 0] }

  Image { width, height, pixels: List.filled(width * height, Pixel.transparent()) }
}

// Makes an image by asking for the pixel at each x and y.
pub fn Image.filled_by(width: Size, height: Size, pixel_at: fn(Int, Int) -> Pixel) -> Image {
  require width * height <= Size.max_items()
  claim result.width == width and result.height == height
  claim every y in 0..height {
    every x in 0..width { result.get(x, y) == pixel_at(x, y) }
  }

  pixels = List.filled_by(width * height, i => pixel_at(i % width, i / width))
  Image { width, height, pixels }
}

// Reads premultiplied red, green, blue and alpha bytes, with no padding between the rows. The
// width and the height may be anything that a file says.
pub fn Image.from_rgba(width: Int, height: Int, bytes: [u8]) -> Image fails BadImage {
  claim never panics
  claim succeeds == (has_size(bytes, width, height) and is_premultiplied(bytes))
  claim if fails problem { is_first_fault(problem, width, height, bytes) }
  claim if succeeds { result.width == width and result.height == height }
  claim if succeeds { are_bytes_of(bytes, result.pixels) }

  // The slow way is only for finding a fault, and can't hide a slip in the fast one.
  claim if succeeds { read_slowly never called }

  if not is_right_size(width, height, bytes) { fail :wrong_size }

  var pixels = List.filled(bytes.size / 4, Pixel.transparent())
  var is_valid = List.filled(pixels.size.ceil_div(chunk_size), false)
  parallel.each_index(is_valid.size, k => {
    invariant every i in 0..min(k * chunk_size, pixels.size) {
      if is_valid[i / chunk_size] { pixels[i].to_word() == bytes.load_le32(4 * i) }
    }

    invariant if is_premultiplied(bytes) {
      every done in 0..k { is_valid[done] }
    }

    edit chunk = pixels.chunk_up_to(k, chunk_size)
    start = 4 * k * chunk_size
    is_valid[k] = read_pixels(bytes[start..start + 4 * chunk.size], edit chunk)
  })

  if is_valid.has(false) { read_slowly(width, bytes, edit pixels) }
  Image { width, height, pixels }
}

// Reads a pixel at a time, to find the first that has a colour above its alpha.
fn read_slowly(width: Size, bytes: [u8], edit pixels: [Pixel]) fails BadImage {
  require width > 0, bytes.size == 4 * pixels.size
  claim succeeds == is_premultiplied(bytes)
  claim if fails problem {
    problem is :not_premultiplied(x, y) and x < width and is_first_invalid(bytes, y * width + x)
  }

  claim if succeeds { are_bytes_of(bytes, pixels) }

  for i in 0..pixels.size {
    at = 4 * i
    pixels[i] = Pixel.of(bytes[at], bytes[at + 1], bytes[at + 2], bytes[at + 3])
      else fail :not_premultiplied(i % width, i / width)
  }
}

// Reads bytes with straight alpha, as a PNG has them, and multiplies each colour by its alpha.
pub fn Image.from_straight_rgba(width: Int, height: Int, bytes: [u8]) -> Image fails BadImage {
  claim never panics
  claim succeeds == has_size(bytes, width, height)
  claim if fails problem { problem == :wrong_size }
  claim if succeeds { result.width == width and result.height == height }
  claim if succeeds {
    every i, pixel in result.pixels { pixel == straight_pixel_of(bytes, i) }
  }

  if not is_right_size(width, height, bytes) { fail :wrong_size }

  Image { width, height, pixels: premultiplied(bytes) }
}

// Returns the bytes that from_rgba reads. They're still premultiplied.
pub fn Image.to_rgba(self) -> List<u8> {
  claim are_bytes_of(result, @pixels)

  var bytes = List.filled(4 * @pixels.size, u8(0))
  bytes.parallel_chunks(4 * chunk_size, (start, edit chunk) => {
    write_pixels(@pixels[start / 4..(start + chunk.size) / 4], edit chunk)
  })

  bytes
}

simd fn write_pixels(pixels: [Pixel], edit bytes: [u8]) {
  require bytes.size == 4 * pixels.size

  for i, pixel in pixels { bytes.store_le32(4 * i, pixel.to_word()) }
}

// Returns bytes with straight alpha, for a PNG or a web canvas. from_straight_rgba reads them back
// exactly.
pub fn Image.to_straight_rgba(self) -> List<u8> {
  claim is_straightened(result, @to_rgba())

  straightened(@to_rgba())
}

// Returns none for a point outside the image.
pub fn Image.get(self, x: Int, y: Int) -> Pixel? {
  claim never panics
  claim (result is not none) == (0 <= x < @width and 0 <= y < @height)
  claim if result is some(pixel) { pixel == @pixels[y * @width + x] }

  if 0 <= x < @width and 0 <= y < @height { @pixels[y * @width + x] } else { none }
}
