// The slow and obvious compositor that the real one is compared with. It works on bytes, one
// channel at a time, with a true division. Keep it apart from the package's code, so that the two
// can't share a mistake.

// Premultiplied red, green, blue and alpha bytes, with their top left corner at x and y.
pub data Sheet { width: Int, height: Int, rgba: List<u8>, x: Int, y: Int }

pub fn compose(width: Int, height: Int, background: [u8; 4], sheets: [Sheet]) -> List<u8> {
  var canvas = background.repeat(width * height)
  for sheet in sheets {
    for row in 0..sheet.height {
      for column in 0..sheet.width {
        x = i128(sheet.x) + column
        y = i128(sheet.y) + row
        if not (0 <= x < width and 0 <= y < height) { continue }

        source = 4 * (row * sheet.width + column)
        target = 4 * (Int(y) * width + Int(x))
        alpha = sheet.rgba[source + 3]
        for k in 0..4 {
          canvas[target + k] = blend(sheet.rgba[source + k], alpha, canvas[target + k])
        }
      }
    }
  }

  canvas
}

pub fn blend(front: u8, front_alpha: u8, back: u8) -> u8 {
  product = Int(back) * (255 - Int(front_alpha))
  is_nearer_above = 2 * (product % 255) > 255
  u8(Int(front) + product / 255 + Int(is_nearer_above))
}
