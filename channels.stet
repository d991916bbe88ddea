// A block of pixels with a 16-bit lane for each channel, which is how a look is applied.
//
// A dye gives each channel a factor of its own, so two can't share a multiplication as they do in
// pixel.stet. A block stays spread out from its dye to its blend, and is packed once at the end.
//
// The compiler only keeps arrays of plain numbers in vectors, so no local array here holds Pixels.

import ./pixel { Pixel, blended, scaled }
import ./sprite { Colours, block_size, opaque_pixel }

type Words = [u32; block_size]
type Lanes = [u16; 2 * block_size]

// Pixel i has lanes 2 * i and 2 * i + 1 of each.
internal type Channels { red_blue: Lanes, green_alpha: Lanes }

// Whether pixel number i is this one.
internal spec fn Channels.has(self, i: Int, pixel: Pixel) -> Bool {
  0 <= i < block_size
    and @red_blue[2 * i] == pixel.red()
    and @green_alpha[2 * i] == pixel.green()
    and @red_blue[2 * i + 1] == pixel.blue()
    and @green_alpha[2 * i + 1] == pixel.alpha()
}

// Pixel number i. It's transparent if its lanes aren't a valid pixel's.
internal spec fn Channels.at(self, i: Int) -> Pixel {
  opaque

  require 0 <= i < block_size
  claim if @is_valid_at(i) { @has(i, result) }

  Pixel.of(
    u8.wrap(@red_blue[2 * i]),
    u8.wrap(@green_alpha[2 * i]),
    u8.wrap(@red_blue[2 * i + 1]),
    u8.wrap(@green_alpha[2 * i + 1]),
  ) else Pixel.transparent()
}

// A `proved require` names these, so they read only the lanes. See `padding` in sprite.stet.
internal spec fn Channels.is_valid(self) -> Bool {
  opaque

  every i in 0..block_size { @is_valid_at(i) }
}

internal spec fn Channels.is_opaque(self) -> Bool {
  every i in 0..block_size { @green_alpha[2 * i + 1] == 255 }
}

spec fn Channels.is_valid_at(self, i: Int) -> Bool {
  0 <= i < block_size
    and @red_blue[2 * i] <= @green_alpha[2 * i + 1]
    and @green_alpha[2 * i] <= @green_alpha[2 * i + 1]
    and @red_blue[2 * i + 1] <= @green_alpha[2 * i + 1]
    and @green_alpha[2 * i + 1] <= 255
}

// Where a block's pixel number i comes from.
internal spec fn source_of(i: Int, is_mirrored: Bool) -> Int {
  if is_mirrored { block_size - 1 - i } else { i }
}

proof fn has_just(channels: Channels, i: Int, pixel: Pixel) {
  require channels.has(i, pixel)
  claim channels.is_valid_at(i) and channels.at(i) == pixel
}

internal inline fn Channels.of_pixels(pixels: [Pixel], is_mirrored: Bool) -> Channels {
  proved require pixels.size == block_size
  claim result.is_valid()
  claim every i in 0..block_size { result.at(i) == pixels[source_of(i, is_mirrored)] }

  var words = [u32(0); block_size]
  for i in 0..block_size { words[i] = pixels[i].to_word() }
  Channels.of_words(words, is_mirrored)
}

internal inline fn Channels.of_colours(colours: Colours, is_mirrored: Bool) -> Channels {
  claim result.is_valid() and result.is_opaque()
  claim every i in 0..block_size {
    result.at(i) == opaque_pixel(colours, source_of(i, is_mirrored))
  }

  // The 48 bytes are padded to a whole AVX-512 vector, which one shuffle then spreads into words.
  // Read straight from `colours`, each block takes three more vector instructions.
  var bytes = [u8(0); 64], words = [u32(0); block_size]
  for i in 0..3 * block_size { bytes[i] = colours[i] }
  for i in 0..block_size {
    words[i] = Pixel.opaque(bytes[3 * i], bytes[3 * i + 1], bytes[3 * i + 2]).to_word()
  }

  Channels.of_words(words, is_mirrored)
}

inline fn Channels.of_words(words: Words, is_mirrored: Bool) -> Channels {
  claim every i in 0..block_size {
    word = words[source_of(i, is_mirrored)]
    result.red_blue[2 * i] == u8.wrap(word)
      and result.green_alpha[2 * i] == u8.wrap(word >> 8)
      and result.red_blue[2 * i + 1] == u8.wrap(word >> 16)
      and result.green_alpha[2 * i + 1] == word >> 24
  }

  var turned = words
  if is_mirrored {
    for i in 0..block_size { turned[i] = words[block_size - 1 - i] }
  }

  halves = halves_of(turned)
  var red_blue = [u16(0); 2 * block_size], green_alpha = [u16(0); 2 * block_size]
  for i in 0..2 * block_size { red_blue[i] = halves[i] & 0xff }
  for i in 0..2 * block_size { green_alpha[i] = halves[i] >> 8 }
  Channels { red_blue, green_alpha }
}

// This takes no instructions. It's the same vector, seen as narrower lanes.
inline fn halves_of(words: Words) -> Lanes {
  claim every i in 0..block_size {
    result[2 * i] == u16.wrap(words[i]) and result[2 * i + 1] == words[i] >> 16
  }

  var halves = [u16(0); 2 * block_size]
  for i in 0..2 * block_size { halves[i] = u16.wrap(words[i / 2] >> (16 * (i % 2))) }
  halves
}

// Multiplies each channel by the same channel of `factor`, over 255.
internal inline fn Channels.times(self, factor: Pixel) -> Channels {
  proved require @is_valid()
  claim result.is_valid() and every i in 0..block_size { result.at(i) == @at(i).times(factor) }

  var words = [u32(0); block_size]
  for i in 0..block_size { words[i] = factor.to_word() }
  factors = Channels.of_words(words, false)
  products = Channels {
    red_blue: multiply(@red_blue, factors.red_blue),
    green_alpha: multiply(@green_alpha, factors.green_alpha),
  }

  prove every i in 0..block_size {
    products.is_valid_at(i) and products.at(i) == @at(i).times(factor)
  } by {
    prove @has(i, @at(i)) and factors.has(i, factor)
  }

  products
}

// Adds the highlight to each colour, up to the pixel's alpha.
internal inline fn Channels.lit(self, highlight: u8) -> Channels {
  proved require @is_valid()
  claim result.is_valid() and every i in 0..block_size { result.at(i) == @at(i).lit(highlight) }

  var alphas = [u16(0); 2 * block_size]
  for i in 0..2 * block_size { alphas[i] = @green_alpha[i | 1] }

  // An alpha is its own limit, so it stays as it is.
  Channels {
    red_blue: raise(@red_blue, highlight, alphas),
    green_alpha: raise(@green_alpha, highlight, alphas),
  }
}

// Returns what's seen when these pixels are in front of others.
internal inline fn Channels.over(self, back: [Pixel]) -> Channels {
  proved require back.size == block_size, @is_valid()
  claim result.is_valid() and every i in 0..block_size { result.at(i) == blended(@at(i), back[i]) }

  behind = Channels.of_pixels(back, false)
  clear = @clearness()
  seen = Channels {
    red_blue: add(@red_blue, multiply(behind.red_blue, clear)),
    green_alpha: add(@green_alpha, multiply(behind.green_alpha, clear)),
  }

  prove every i in 0..block_size {
    seen.is_valid_at(i) and seen.at(i) == blended(@at(i), back[i])
  } by {
    prove @has(i, @at(i)) and behind.has(i, back[i])
    prove clear[2 * i] == 255 - @at(i).alpha() and clear[2 * i + 1] == 255 - @at(i).alpha()
    prove blended(@at(i), back[i]) == @at(i).over(back[i])
    has_just(seen, i, @at(i).over(back[i]))
  }

  seen
}

// Puts 255 - alpha in both of each pixel's lanes.
inline fn Channels.clearness(self) -> Lanes {
  claim every i in 0..block_size {
    if @green_alpha[2 * i + 1] <= 255 {
      result[2 * i] == 255 - @green_alpha[2 * i + 1] and result[2 * i + 1] == result[2 * i]
    }
  }

  var clear = [u16(0); 2 * block_size]
  for i in 0..2 * block_size { clear[i] = @green_alpha[i | 1] ^ 255 }
  clear
}

inline fn add(a: Lanes, b: Lanes) -> Lanes {
  claim every i in 0..2 * block_size {
    if a[i] <= 255 and b[i] <= 255 { result[i] == a[i] + b[i] }
  }

  // `+%` keeps an overflow test out of the vector loop.
  var sums = [u16(0); 2 * block_size]
  for i in 0..2 * block_size { sums[i] = a[i] +% b[i] }
  sums
}

inline fn raise(channels: Lanes, amount: u8, limits: Lanes) -> Lanes {
  claim every i in 0..2 * block_size {
    if channels[i] <= 255 { result[i] == min(channels[i] + amount, limits[i]) }
  }

  var raised = [u16(0); 2 * block_size]
  for i in 0..2 * block_size { raised[i] = min(channels[i] +% u16(amount), limits[i]) }
  raised
}

inline fn multiply(channels: Lanes, factors: Lanes) -> Lanes {
  claim every i in 0..2 * block_size {
    if channels[i] <= 255 and factors[i] <= 255 { result[i] == scaled(channels[i], factors[i]) }
  }

  var products = [u16(0); 2 * block_size]
  for i in 0..2 * block_size { products[i] = scale_lane(channels[i], factors[i]) }
  products
}

// This is divide_pair's division. Its two shifts are the high half of one multiplication.
inline fn scale_lane(channel: u16, factor: u16) -> u16 {
  claim if channel <= 255 and factor <= 255 { result == scaled(channel, factor) }

  u16.wrap((u32(channel *% factor +% 128) * 257) >> 16)
}

internal inline fn Channels.store(self, edit pixels: [Pixel]) {
  proved require pixels.size == block_size, @is_valid()
  claim every i in 0..block_size { pixels[i] == @at(i) }

  var halves = [u16(0); 2 * block_size]
  for i in 0..2 * block_size { halves[i] = @red_blue[i] | (@green_alpha[i] <<% 8) }
  for i in 0..block_size {
    pixels[i] = Pixel.of_valid_word(u32(halves[2 * i]) | (u32(halves[2 * i + 1]) << 16))
  }
}
