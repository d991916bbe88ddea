test "a half-transparent red over an opaque blue, worked by hand" {
  veil = try Pixel.of(100, 0, 0, 128)
  dress = try Pixel.of(10, 20, 255, 255)

  // The dress is scaled by 127 / 255, to 4.98, 9.96, 127 and 127.
  expect veil.over(dress).rgba() == [105, 10, 127, 255]
}

test "a quotient rounds to the nearer side, however close to a half it is" {
  expect Pixel.from_straight(127, 128, 255, 1).rgba() == [0, 1, 1, 1]
  expect Pixel.from_straight(127, 128, 255, 254).rgba() == [127, 127, 254, 254]
}

test "a colour above its alpha is refused" {
  expect Pixel.of(9, 9, 9, 9) is not none
  expect Pixel.of(10, 9, 9, 9) is none
  expect Pixel.of(9, 10, 9, 9) is none
  expect Pixel.of(9, 9, 10, 9) is none
}

test "white over white fills every channel, and carries into none" {
  white = Pixel.from_straight(255, 255, 255)
  for alpha in 0..=255 {
    expect Pixel.from_straight(255, 255, 255, u8(alpha)).over(white) == white
  }
}

test "a word is read as its four bytes would be" (red: u8, green: u8, blue: u8, alpha: u8) {
  expect Pixel.of_word(pack(red, green, blue, alpha)) == Pixel.of(red, green, blue, alpha)
}
