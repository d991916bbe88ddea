test "the header gives the sizes, and the pixels follow with blue first" {
  file = encode(1, 2, [1, 2, 0, 255, 1, 2, 1, 255])
  expect file.le32(2) == 62 and file.le32(18) == 1 and file.le32(22) == 0xffff_fffe
  expect file[header_size..] == [0, 2, 1, 0, 1, 2, 1, 0]
}
