// A premultiplied pixel in one word, and the arithmetic that blends two of them.

// Red is the low byte, followed by green, blue and alpha. The field is private so that every pixel
// is made in this module, which has to prove the claim.
pub type Pixel { word: u32 }
  claim @red() <= @alpha() and @green() <= @alpha() and @blue() <= @alpha()

pub Pixel is Equal

// Two channels in one word, at bits 0 and 16. The empty byte above each has room for its product.
const pair_mask: u32 = 0x00ff_00ff

// A byte that's kept as wide as a pixel, so that vector code has no lanes to rearrange.
type Factor = u32 where it <= 255

pub fn Pixel.transparent() -> Pixel {
  claim result.rgba() == [0, 0, 0, 0]

  Pixel { word: 0 }
}

// Takes channels that are already premultiplied. Returns none if a colour exceeds the alpha.
pub fn Pixel.of(red: u8, green: u8, blue: u8, alpha: u8) -> Pixel? {
  claim (result is none) == (red > alpha or green > alpha or blue > alpha)
  claim if result is some(pixel) { pixel.rgba() == [red, green, blue, alpha] }

  if max(red, max(green, blue)) > alpha { return none }
  Pixel { word: pack(red, green, blue, alpha) }
}

internal inline fn Pixel.opaque(red: u8, green: u8, blue: u8) -> Pixel {
  Pixel { word: pack(red, green, blue, 0) | 0xff00_0000 }
}

// White at this opacity, which has the same value in all four channels.
internal inline fn Pixel.white(opacity: u8) -> Pixel {
  claim result.rgba() == [opacity, opacity, opacity, opacity]

  Pixel { word: u32(opacity) * 0x0101_0101 }
}

// The same as `of`, for four bytes that were loaded together. It suits a vector loop.
internal inline fn Pixel.of_word(word: u32) -> Pixel? {
  brightest = max(word & 0xff, max((word >> 8) & 0xff, (word >> 16) & 0xff))
  if brightest > word >> 24 { none } else { Pixel { word } }
}

internal inline fn Pixel.of_valid_word(word: u32) -> Pixel {
  proved require word & 0xff <= word >> 24
  proved require (word >> 8) & 0xff <= word >> 24
  proved require (word >> 16) & 0xff <= word >> 24

  Pixel { word }
}

// Takes a colour as a paint program or a PNG gives it, and multiplies it by its alpha.
pub fn Pixel.from_straight(red: u8, green: u8, blue: u8, alpha: u8 = 255) -> Pixel {
  claim result.red() == scaled(red, alpha)
  claim result.green() == scaled(green, alpha)
  claim result.blue() == scaled(blue, alpha)
  claim result.alpha() == alpha

  Pixel { word: scale(pack(red, green, blue, 255), alpha) }
}

pub fn Pixel.red(self) -> u8 { u8.wrap(@word) }
pub fn Pixel.green(self) -> u8 { u8.wrap(@word >> 8) }
pub fn Pixel.blue(self) -> u8 { u8.wrap(@word >> 16) }
pub fn Pixel.alpha(self) -> u8 { u8(@word >> 24) }
pub fn Pixel.rgba(self) -> [u8; 4] { [@red(), @green(), @blue(), @alpha()] }
internal fn Pixel.to_word(self) -> u32 { @word }

// Returns what's seen when this pixel is in front of another.
pub inline fn Pixel.over(self, back: Pixel) -> Pixel {
  claim result.red() == @red() + scaled(back.red(), 255 - @alpha())
  claim result.green() == @green() + scaled(back.green(), 255 - @alpha())
  claim result.blue() == @blue() + scaled(back.blue(), 255 - @alpha())
  claim result.alpha() == @alpha() + scaled(back.alpha(), 255 - @alpha())

  // These two are why a transparent stretch can be skipped, and an opaque one copied.
  claim if @alpha() == 0 { result == back }
  claim if @alpha() == 255 { result == self }

  // No garment makes a hole in what's behind it.
  claim result.alpha() >= back.alpha()

  // A channel is at most alpha, and gains at most 255 - alpha, so none of the four sums carries.
  Pixel { word: add_bytes(@word, scale(back.word, 255 - (@word >> 24))) }
}

// Adds each of a word's four bytes to another's. None of the sums may carry. Written inside
// `over`, this makes a proof so long that a game can't repeat it (slow/importer.sh).
inline fn add_bytes(a: u32, b: u32) -> u32 {
  proved require Int(u8.wrap(a)) + u8.wrap(b) <= 255
  proved require Int(u8.wrap(a >> 8)) + u8.wrap(b >> 8) <= 255
  proved require Int(u8.wrap(a >> 16)) + u8.wrap(b >> 16) <= 255
  proved require (a >> 24) + (b >> 24) <= 255
  claim u8.wrap(result) == u8.wrap(a) + u8.wrap(b)
  claim u8.wrap(result >> 8) == u8.wrap(a >> 8) + u8.wrap(b >> 8)
  claim u8.wrap(result >> 16) == u8.wrap(a >> 16) + u8.wrap(b >> 16)
  claim result >> 24 == (a >> 24) + (b >> 24)

  // `+%` keeps an overflow test out of the callers' vector loops.
  a +% b
}

fn pack(red: u8, green: u8, blue: u8, alpha: u8) -> u32 {
  u32(red) | (u32(green) << 8) | (u32(blue) << 16) | (u32(alpha) << 24)
}

// Multiplies each of a word's four bytes by factor / 255.
inline fn scale(word: u32, factor: Factor) -> u32 {
  claim u8.wrap(result) == scaled(u8.wrap(word), factor)
  claim u8.wrap(result >> 8) == scaled(u8.wrap(word >> 8), factor)
  claim u8.wrap(result >> 16) == scaled(u8.wrap(word >> 16), factor)
  claim result >> 24 == scaled(word >> 24, factor)

  red_blue = scale_pair(word & pair_mask, factor)
  green_alpha = scale_pair((word >> 8) & pair_mask, factor)

  // The two share no bits, but `|` compiles to byte shuffles, which are slower.
  (red_blue >> 8) +% green_alpha
}

// Scales two channels with one multiplication. Each result is a byte higher than its channel was.
inline fn scale_pair(pair: u32, factor: Factor) -> u32 {
  proved require pair & pair_mask == pair
  claim result & pair_mask == 0
  claim u8.wrap(result >> 8) == scaled(pair & 0xffff, factor)
  claim result >> 24 == scaled(pair >> 16, factor)

  products = pair * factor
  spec low = Int(pair & 0xffff)
  spec high = Int(pair >> 16)
  prove low <= 255 and high <= 255 and pair == high * 0x1_0000 + low

  // The one product holds both channels' products.
  prove products == (high * factor) * 0x1_0000 + low * factor

  // The low one is too small to reach the high.
  prove products & 0xffff == low * factor
  divide_pair(products)
}

// Divides each half of a word by 255. For a product p of two bytes, and t = p + 128,
// (t + t / 256) / 256 is exactly p / 255, rounded. No step reaches 2^16, so the halves stay apart.
// The last division is left to the caller: each quotient is the upper byte of its half.
inline fn divide_pair(products: u32) -> u32 {
  proved require products & 0xffff <= 255 * 255 and products >> 16 <= 255 * 255
  claim result & pair_mask == 0
  claim u8.wrap(result >> 8) == rounded(products & 0xffff)
  claim result >> 24 == rounded(products >> 16)

  biased = products + 0x0080_0080
  (biased + ((biased >> 8) & pair_mask)) & ~pair_mask
}

// Blends pixels onto a background, one at a time. The first is at the back.
pub spec fn stacked(fronts: [Pixel], background: Pixel) -> Pixel {
  front = fronts.last() else return background
  blended(front, stacked(fronts[..fronts.size - 1], background))
}

// This is `over`, whose claims give each channel. A proof about layers needs only these three
// facts.
pub spec fn blended(front: Pixel, back: Pixel) -> Pixel {
  opaque

  claim if front.alpha() == 0 { result == back }
  claim if front.alpha() == 255 { result == front }
  claim result.alpha() >= max(front.alpha(), back.alpha())

  front.over(back)
}

// Multiplies each channel by the same channel of `factor`, over 255.
internal spec fn Pixel.times(self, factor: Pixel) -> Pixel {
  opaque

  claim result.red() == scaled(@red(), factor.red())
  claim result.green() == scaled(@green(), factor.green())
  claim result.blue() == scaled(@blue(), factor.blue())
  claim result.alpha() == scaled(@alpha(), factor.alpha())

  Pixel {
    word: pack(
      u8(scaled(@red(), factor.red())),
      u8(scaled(@green(), factor.green())),
      u8(scaled(@blue(), factor.blue())),
      u8(scaled(@alpha(), factor.alpha())),
    ),
  }
}

// Adds the highlight to each colour, up to the alpha, which is as white as the pixel can be.
internal spec fn Pixel.lit(self, highlight: u8) -> Pixel {
  opaque

  claim result.red() == min(@red() + highlight, @alpha())
  claim result.green() == min(@green() + highlight, @alpha())
  claim result.blue() == min(@blue() + highlight, @alpha())
  claim result.alpha() == @alpha()

  Pixel {
    word: pack(
      u8(min(@red() + highlight, @alpha())),
      u8(min(@green() + highlight, @alpha())),
      u8(min(@blue() + highlight, @alpha())),
      @alpha(),
    ),
  }
}

internal spec fn scaled(channel: Int, factor: Int) -> Int { rounded(channel * factor) }

// The whole number nearest to product / 255. There are no ties, since 255 is odd.
spec fn rounded(product: Int) -> Int { (2 * product + 255) / 510 }
