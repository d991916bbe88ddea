// The slow and obvious compositor that the real one is compared with. It works on bytes, one
// channel at a time, with a true division. Keep it apart from the package's code, so that the two
// can't share a mistake.

// Premultiplied red, green, blue and alpha bytes, with their top left corner at x and y.
pub data Sheet { width: Int, height: Int, rgba: List<u8>, x: Int, y: Int, look: Look = Look {} }

pub data Look {
  dye: [u8; 3] = [255, 255, 255],
  opacity: u8 = 255,
  is_mirrored: Bool = false,
  highlight: u8 = 0,
}

pub fn compose(width: Int, height: Int, background: [u8; 4], sheets: [Sheet]) -> List<u8> {
  var canvas = background.repeat(width * height)
  for sheet in sheets {
    rgba = reworked(sheet)
    for row in 0..sheet.height {
      for column in 0..sheet.width {
        x = i128(sheet.x) + column
        y = i128(sheet.y) + row
        if not (0 <= x < width and 0 <= y < height) { continue }

        source = 4 * (row * sheet.width + column)
        target = 4 * (Int(y) * width + Int(x))
        alpha = rgba[source + 3]
        for k in 0..4 {
          canvas[target + k] = blend(rgba[source + k], alpha, canvas[target + k])
        }
      }
    }
  }

  canvas
}

// Makes a copy of a sheet's bytes that has its look.
pub fn reworked(sheet: Sheet) -> List<u8> {
  var rgba = copy sheet.rgba
  for i in 0..sheet.width * sheet.height {
    (row, column) = (i / sheet.width, i % sheet.width)
    shown_at = if sheet.look.is_mirrored { sheet.width - 1 - column } else { column }
    for k in 0..4 {
      rgba[4 * (row * sheet.width + shown_at) + k] = sheet.rgba[4 * i + k]
    }
  }

  for i in 0..sheet.width * sheet.height {
    for k in 0..3 {
      rgba[4 * i + k] = multiply(rgba[4 * i + k], sheet.look.dye[k])
    }

    // A sum above 255 becomes 255, and no colour may exceed its alpha.
    for k in 0..3 {
      sum = u8.of(Int(rgba[4 * i + k]) + sheet.look.highlight) else 255
      rgba[4 * i + k] = if sum > rgba[4 * i + 3] { rgba[4 * i + 3] } else { sum }
    }

    for k in 0..4 {
      rgba[4 * i + k] = multiply(rgba[4 * i + k], sheet.look.opacity)
    }
  }

  rgba
}

// Multiplies each colour of straight bytes by its alpha.
pub fn premultiplied(straight: [u8]) -> List<u8> {
  require straight.size % 4 == 0

  straight.chunks(4).list().flat_map(pixel => [
    multiply(pixel[0], pixel[3]),
    multiply(pixel[1], pixel[3]),
    multiply(pixel[2], pixel[3]),
    pixel[3],
  ])
}

// Divides each colour of premultiplied bytes by its alpha.
pub fn straightened(rgba: [u8]) -> List<u8> {
  require rgba.size % 4 == 0
  require every i, byte in rgba { byte <= rgba[i / 4 * 4 + 3] }

  rgba.chunks(4).list().flat_map(pixel => [
    divide(pixel[0], pixel[3]),
    divide(pixel[1], pixel[3]),
    divide(pixel[2], pixel[3]),
    pixel[3],
  ])
}

pub fn blend(front: u8, front_alpha: u8, back: u8) -> u8 {
  front + multiply(back, 255 - front_alpha)
}

fn multiply(channel: u8, factor: u8) -> u8 {
  product = Int(channel) * Int(factor)
  is_nearer_above = 2 * (product % 255) > 255
  u8(product / 255 + Int(is_nearer_above))
}

fn divide(colour: u8, alpha: u8) -> u8 {
  if alpha == 0 { return 0 }

  product = Int(colour) * 255
  is_half_or_more = 2 * (product % alpha) >= alpha
  u8(product / alpha + Int(is_half_or_more))
}
