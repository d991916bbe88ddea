// Converts to and from straight bytes, as a PNG or a web canvas has them. Their colours haven't
// been multiplied by their alpha.

import ./pixel { Pixel }
import ./rgba { chunk_size, is_premultiplied }

// What straight bytes' pixel number i is once it's premultiplied.
internal spec fn straight_pixel_of(bytes: [u8], i: Int) -> Pixel {
  opaque

  if not (0 <= i < bytes.size / 4) { return Pixel.transparent() }
  Pixel.from_straight(bytes[4 * i], bytes[4 * i + 1], bytes[4 * i + 2], bytes[4 * i + 3])
}

internal fn premultiplied(straight: [u8]) -> List<Pixel> {
  claim result.size == straight.size / 4
  claim every i, pixel in result { pixel == straight_pixel_of(straight, i) }

  var pixels = List.filled(straight.size / 4, Pixel.transparent())
  pixels.parallel_chunks(chunk_size, (start, edit chunk) => {
    read_straight_pixels(straight, start, edit chunk)
  })

  pixels
}

simd fn read_straight_pixels(bytes: [u8], start: Size, edit pixels: [Pixel]) {
  require 4 * (start + pixels.size) <= bytes.size
  claim every i, pixel in pixels { pixel == straight_pixel_of(bytes, start + i) }

  for i in 0..pixels.size {
    at = 4 * (start + i)
    pixels[i] = Pixel.from_straight(bytes[at], bytes[at + 1], bytes[at + 2], bytes[at + 3])
  }
}

// The whole number nearest to 255 * colour / alpha, with a half going up. It's 0 for an empty
// pixel.
internal spec fn unscaled(colour: Int, alpha: Int) -> Int {
  opaque

  if alpha <= 0 { 0 } else { (2 * 255 * colour + alpha) / (2 * alpha) }
}

// The four bytes from `at` on are the premultiplied bytes' pixel number i, made straight.
internal spec fn is_straight_at(straight: [u8], at: Int, rgba: [u8], i: Int) -> Bool {
  0 <= at <= straight.size - 4
    and 0 <= i < rgba.size / 4
    and straight[at] == unscaled(rgba[4 * i], rgba[4 * i + 3])
    and straight[at + 1] == unscaled(rgba[4 * i + 1], rgba[4 * i + 3])
    and straight[at + 2] == unscaled(rgba[4 * i + 2], rgba[4 * i + 3])
    and straight[at + 3] == rgba[4 * i + 3]
}

internal spec fn is_straightened(straight: [u8], rgba: [u8]) -> Bool {
  straight.size == rgba.size
    and every i in 0..rgba.size / 4 { is_straight_at(straight, 4 * i, rgba, i) }
}

internal fn straightened(rgba: [u8]) -> List<u8> {
  proved require rgba.size % 4 == 0, is_premultiplied(rgba)
  claim is_straightened(result, rgba)

  var straight = List.filled(rgba.size, u8(0))
  straight.parallel_chunks(4 * chunk_size, (start, edit chunk) => {
    straighten(rgba, start / 4, edit chunk)
  })

  straight
}

// Fills a chunk with the pixels from number `first` on.
fn straighten(rgba: [u8], first: Size, edit chunk: [u8]) {
  require 4 * first + chunk.size <= rgba.size
  proved require is_premultiplied(rgba)
  claim every i in 0..chunk.size / 4 { is_straight_at(chunk, 4 * i, rgba, first + i) }

  for i in 0..chunk.size / 4 {
    at = 4 * (first + i)
    alpha = rgba[at + 3]
    chunk[4 * i] = unscale(rgba[at], alpha)
    chunk[4 * i + 1] = unscale(rgba[at + 1], alpha)
    chunk[4 * i + 2] = unscale(rgba[at + 2], alpha)
    chunk[4 * i + 3] = alpha
  }
}

inline fn unscale(colour: u8, alpha: u8) -> u8 {
  proved require colour <= alpha
  claim result == unscaled(colour, alpha)

  // Most of a frame is empty or opaque, and needs no division.
  if alpha == 0 or alpha == 255 { return colour }
  u8((255 * u32(colour) + u32(alpha) / 2) / u32(alpha))
}
