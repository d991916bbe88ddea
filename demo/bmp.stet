const header_size = 54

// Encodes premultiplied bytes as a BMP file. It has no alpha, so they appear as if over black.
pub fn encode(width: Size, height: Size, rgba: [u8]) -> List<u8> {
  require rgba.size == 4 * width * height

  var file = copy "BM".bytes
  for field in [header_size + rgba.size, 0, header_size, 40, width] { file.put_le32(u32(field)) }

  file.put_le32(u32.wrap(-height))  // A negative height puts the top row first.
  file.put_le16(1)                  // There's one plane.
  file.put_le16(32)                 // This is the number of bits in a pixel.
  file.grow_to(header_size, 0)
  for pixel in rgba.chunks(4) { file.extend([pixel[2], pixel[1], pixel[0], 0]) }
  file
}
