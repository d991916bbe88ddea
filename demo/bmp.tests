import paperdoll { Pixel }

test "the header gives the sizes, and the pixels follow with blue first" {
  file = encode(Image.filled_by(1, 2, (_, y) => Pixel.from_straight(1, 2, u8(y))))
  expect file.le32(2) == 62 and file.le32(18) == 1 and file.le32(22) == 0xffff_fffe
  expect file[header_size..] == [0, 2, 1, 0, 1, 2, 1, 0]
}
