// Makes a sprite of one row, from stretches that each have an alpha and a length.
fn strip(stretches: [(u8, Size)]) -> Sprite {
  pixels = stretches.flat_map(((alpha, length)) => List.filled(length, grey(alpha)))
  Sprite.new(Image.filled_by(pixels.size, 1, (x, _) => pixels[x]))
}

fn grey(alpha: u8) -> Pixel { Pixel.from_straight(100, 100, 100, alpha) }

fn Sprite.outline(self) -> List<(Int, Int, Bool)> {
  @rows[0].map(span => (Int(span.start), Int(span.end), span.is_opaque))
}

test "empty stretches are left out, and opaque ones are marked for copying" {
  sprite = strip([(0, 16), (90, 16), (255, 24), (0, 8), (255, 11)])
  expect sprite.outline() == [(16, 32, false), (32, 56, true), (64, 75, true)]
  expect sprite.pixels.size == 16 + 24 + 11
}

test "a block with one pixel that's nearly transparent or nearly opaque is blended" {
  expect strip([(0, 7), (1, 1), (255, 7), (254, 1)]).outline() == [(0, 16, false)]
}

test "lace is one span" {
  lace = Image.filled_by(64, 1, (x, _) => grey(if x % 2 == 0 { 0 } else { 255 }))
  expect Sprite.new(lace).outline() == [(0, 64, false)]
}

test "an empty image keeps no pixels" { expect Sprite.new(Image.new(40, 3)).pixels.is_empty() }

test "an image with no width takes no time, whatever its height" {
  expect Sprite.new(Image.new(0, 1 << 50)).rows.is_empty()
}

test "a row is clipped at both ends of the line" {
  var line = List.filled(12, grey(0))
  strip([(255, 8), (0, 8), (90, 8)]).draw_row(0, -6, edit line)
  expect line.map(pixel => pixel.alpha()) == [255, 255, 0, 0, 0, 0, 0, 0, 0, 0, 90, 90]
}
