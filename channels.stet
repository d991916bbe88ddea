// A block of pixels with a 16-bit lane for each channel, which is how a look is applied.
//
// A dye gives each channel a factor of its own, so two can't share a multiplication as they do in
// pixel.stet. A block stays spread out from its dye to its blend, and is packed once at the end.
//
// The compiler only keeps arrays of plain numbers in vectors, so no local array here holds Pixels.

import ./pixel { Pixel, blended, scaled }
import ./sprite { Colours, block_size, opaque_pixel }

type Words = [u32; block_size]
type Lanes = [u16; 2 * block_size]

// Pixel i has lanes 2 * i and 2 * i + 1 of each.
internal type Channels { red_blue: Lanes, green_alpha: Lanes }

internal inline fn Channels.of_pixels(pixels: [Pixel], is_mirrored: Bool) -> Channels {
  proved require pixels.size == block_size

  var words = [u32(0); block_size]
  for i in 0..block_size { words[i] = pixels[i].to_word() }
  Channels.of_words(words, is_mirrored)
}

internal inline fn Channels.of_colours(colours: Colours, is_mirrored: Bool) -> Channels {
  var bytes = [u8(0); 64], words = [u32(0); block_size]
  for i in 0..3 * block_size { bytes[i] = colours[i] }
  for i in 0..block_size {
    words[i] = Pixel.opaque(bytes[3 * i], bytes[3 * i + 1], bytes[3 * i + 2]).to_word()
  }

  Channels.of_words(words, is_mirrored)
}

inline fn Channels.of_words(words: Words, is_mirrored: Bool) -> Channels {
  var turned = words
  if is_mirrored {
    for i in 0..block_size { turned[i] = words[block_size - 1 - i] }
  }

  halves = halves_of(turned)
  var red_blue = [u16(0); 2 * block_size], green_alpha = [u16(0); 2 * block_size]
  for i in 0..2 * block_size { red_blue[i] = halves[i] & 0xff }
  for i in 0..2 * block_size { green_alpha[i] = halves[i] >> 8 }
  Channels { red_blue, green_alpha }
}

// This takes no instructions. It's the same vector, seen as narrower lanes.
inline fn halves_of(words: Words) -> Lanes {
  var halves = [u16(0); 2 * block_size]
  for i in 0..2 * block_size { halves[i] = u16.wrap(words[i / 2] >> (16 * (i % 2))) }
  halves
}

// Multiplies each channel by the same channel of `factor`, over 255.
internal inline fn Channels.times(self, factor: Pixel) -> Channels {
  var words = [u32(0); block_size]
  for i in 0..block_size { words[i] = factor.to_word() }
  factors = Channels.of_words(words, false)
  Channels {
    red_blue: multiply(@red_blue, factors.red_blue),
    green_alpha: multiply(@green_alpha, factors.green_alpha),
  }
}

// Returns what's seen when these pixels are in front of others.
internal inline fn Channels.over(self, back: [Pixel]) -> Channels {
  proved require back.size == block_size

  behind = Channels.of_pixels(back, false)
  var clear = [u16(0); 2 * block_size]
  for i in 0..2 * block_size { clear[i] = @green_alpha[i | 1] ^ 255 }
  var red_blue = multiply(behind.red_blue, clear), green_alpha = multiply(behind.green_alpha, clear)
  for i in 0..2 * block_size { red_blue[i] = red_blue[i] +% @red_blue[i] }
  for i in 0..2 * block_size { green_alpha[i] = green_alpha[i] +% @green_alpha[i] }
  Channels { red_blue, green_alpha }
}

inline fn multiply(channels: Lanes, factors: Lanes) -> Lanes {
  var products = [u16(0); 2 * block_size]
  for i in 0..2 * block_size { products[i] = scale_lane(channels[i], factors[i]) }
  products
}

// This is divide_pair's division. Its two shifts are the high half of one multiplication.
inline fn scale_lane(channel: u16, factor: u16) -> u16 {
  u16.wrap((u32(channel *% factor +% 128) * 257) >> 16)
}

internal inline fn Channels.store(self, edit pixels: [Pixel]) {
  proved require pixels.size == block_size

  var halves = [u16(0); 2 * block_size]
  for i in 0..2 * block_size { halves[i] = @red_blue[i] | (@green_alpha[i] <<% 8) }
  for i in 0..block_size {
    pixels[i] = Pixel.of_valid_word(u32(halves[2 * i]) | (u32(halves[2 * i + 1]) << 16))
  }
}
