// Turns premultiplied bytes into straight ones, as a PNG or a web canvas has them.

import ./image { chunk_size, is_premultiplied }

// The whole number nearest to 255 * colour / alpha, with a half going up. It's 0 for an empty
// pixel.
internal spec fn unscaled(colour: Int, alpha: Int) -> Int {
  opaque

  if alpha <= 0 { 0 } else { (2 * 255 * colour + alpha) / (2 * alpha) }
}

// The four bytes from `at` on are the premultiplied bytes' pixel number i, made straight.
internal spec fn is_straight_at(straight: [u8], at: Int, rgba: [u8], i: Int) -> Bool {
  0 <= at <= straight.size - 4
    and 0 <= i < rgba.size / 4
    and straight[at] == unscaled(rgba[4 * i], rgba[4 * i + 3])
    and straight[at + 1] == unscaled(rgba[4 * i + 1], rgba[4 * i + 3])
    and straight[at + 2] == unscaled(rgba[4 * i + 2], rgba[4 * i + 3])
    and straight[at + 3] == rgba[4 * i + 3]
}

internal spec fn is_straightened(straight: [u8], rgba: [u8]) -> Bool {
  straight.size == rgba.size
    and every i in 0..rgba.size / 4 { is_straight_at(straight, 4 * i, rgba, i) }
}

internal fn straightened(rgba: [u8]) -> List<u8> {
  proved require rgba.size % 4 == 0, is_premultiplied(rgba)
  claim is_straightened(result, rgba)

  var straight = List.filled(rgba.size, u8(0))
  straight.parallel_chunks(4 * chunk_size, (start, edit chunk) => {
    straighten(rgba, start / 4, edit chunk)
  })

  straight
}

// Fills a chunk with the pixels from number `first` on.
fn straighten(rgba: [u8], first: Size, edit chunk: [u8]) {
  require 4 * first + chunk.size <= rgba.size
  proved require is_premultiplied(rgba)
  claim every i in 0..chunk.size / 4 { is_straight_at(chunk, 4 * i, rgba, first + i) }

  for i in 0..chunk.size / 4 {
    at = 4 * (first + i)
    alpha = rgba[at + 3]
    chunk[4 * i] = unscale(rgba[at], alpha)
    chunk[4 * i + 1] = unscale(rgba[at + 1], alpha)
    chunk[4 * i + 2] = unscale(rgba[at + 2], alpha)
    chunk[4 * i + 3] = alpha
  }
}

inline fn unscale(colour: u8, alpha: u8) -> u8 {
  proved require colour <= alpha
  claim result == unscaled(colour, alpha)

  // Most of a frame is empty or opaque, and needs no division.
  if alpha == 0 or alpha == 255 { return colour }
  u8((255 * u32(colour) + u32(alpha) / 2) / u32(alpha))
}
