import paperdoll { Image }

const header_size = 54

// Encodes an image as a BMP file. It has no alpha, so the image appears as if it were over black.
pub fn encode(image: Image) -> List<u8> {
  var file = copy "BM".bytes
  for field in [header_size + 4 * image.pixels.size, 0, header_size, 40, image.width] {
    file.put_le32(u32(field))
  }

  file.put_le32(u32.wrap(-image.height))  // A negative height puts the top row first.
  file.put_le16(1)                        // There's one plane.
  file.put_le16(32)                       // This is the number of bits in a pixel.
  file.grow_to(header_size, 0)
  for pixel in image.pixels { file.extend([pixel.blue(), pixel.green(), pixel.red(), 0]) }
  file
}
