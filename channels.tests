// Sixteen different pixels, of which the first is the one that's worked by hand.
fn block_of(first: Pixel) -> List<Pixel> {
  List.filled_by(block_size, i => if i == 0 {
    first
  } else {
    Pixel.from_straight(9, 99, 199, u8(17 * i))
  })
}

fn Channels.pixels(self) -> List<Pixel> {
  var pixels = List.filled(block_size, Pixel.transparent())
  @store(edit pixels)
  pixels
}

test "a dye scales each colour by its own value, and leaves the alpha" {
  cloth = block_of(try Pixel.of(150, 100, 50, 200))
  channels = Channels.of_pixels(cloth, false)

  // These are 135.29, 47.06 and 7.84.
  expect channels.times(Pixel.opaque(230, 120, 40)).pixels()[0].rgba() == [135, 47, 8, 200]
  expect channels.times(Pixel.opaque(255, 255, 255)).pixels() == cloth
}

test "an opacity scales all four channels" {
  cloth = block_of(try Pixel.of(135, 47, 8, 200))
  channels = Channels.of_pixels(cloth, false)

  // These are 95.29, 33.18, 5.65 and 141.18.
  expect channels.times(Pixel.white(180)).pixels()[0].rgba() == [95, 33, 6, 141]
  expect channels.times(Pixel.white(255)).pixels() == cloth
  expect channels.times(Pixel.white(0)).pixels().all(pixel => pixel == Pixel.transparent())
}

test "a highlight raises each colour as far as its own pixel's alpha, and leaves the alpha" {
  cloth = block_of(try Pixel.of(150, 100, 50, 200))
  channels = Channels.of_pixels(cloth, false)
  expect channels.lit(60).pixels()[0].rgba() == [200, 160, 110, 200]
  expect channels.lit(0).pixels() == cloth
  expect channels.lit(255).pixels() == cloth.map(pixel => Pixel.white(pixel.alpha()))
}

test "a block is mirrored by whole pixels" {
  cloth = block_of(Pixel.transparent())
  expect Channels.of_pixels(cloth, true).pixels() == cloth.reversed()
}

test "a block blends as its pixels do" (red: u8, green: u8, blue: u8, alpha: u8) {
  front = block_of(Pixel.from_straight(red, green, blue, alpha))
  back = front.reversed()
  expect Channels.of_pixels(front, false).over(back).pixels()
    == List.filled_by(block_size, i => front[i].over(back[i]))
}
