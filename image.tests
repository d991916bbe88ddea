test "bytes are read by rows, as red, green, blue and alpha" {
  bytes: List<u8> = [1, 2, 3, 4, 0, 0, 0, 0, 5, 6, 7, 8, 255, 254, 253, 255]
  image = Image.from_rgba(2, 2, bytes)
  expect image.get(0, 1) == Pixel.of(5, 6, 7, 8)
  expect image.to_rgba() == bytes
}

test "a colour above its alpha is refused, and the failure says where" {
  var bytes = List.filled(4 * 3 * 2, u8(9))
  bytes[4 * 5 + each(0..3)] = 10
  expect Image.from_rgba(3, 2, bytes) fails :not_premultiplied(2, 1)
  expect "{BadImage.not_premultiplied(2, 1)}"
    == "the pixel at x = 2, y = 1 has a colour above its alpha"
}

// Paint programs often leave white in the empty parts of an image with straight alpha.
test "a colour with no alpha is refused" {
  expect Image.from_rgba(1, 1, [255, 255, 255, 0]) fails :not_premultiplied(0, 0)
}

test "an image may have no pixels" {
  expect Image.from_rgba(0, 5, []).to_rgba() == []
  expect Image.new(5, 0).get(0, 0) is none
}

test "get finds what filled_by put there, and nothing outside" {
  image = Image.filled_by(3, 2, (x, y) => Pixel.from_straight(u8(x), u8(y), 0))
  expect image.get(2, 1) == Pixel.of(2, 1, 0, 255)
  for (x, y) in [(-1, 1), (3, 0), (0, -1), (0, 2)] { expect image.get(x, y) is none }
}

test "an image of several chunks keeps its bytes, and is refused at its first fault" {
  height = 2 * chunk_size / 100 + 2
  var bytes = List.filled_by(4 * 100 * height, i => if i % 4 == 3 { u8(255) } else { u8(i % 251) })
  expect Image.from_rgba(100, height, bytes).to_rgba() == bytes

  for i in [100 * height - 1, chunk_size, chunk_size - 1] {
    bytes[4 * i..4 * i + 4].copy_from([0, 8, 0, 7])
    expect Image.from_rgba(100, height, bytes) fails :not_premultiplied(x, y) and y * 100 + x == i
  }
}
