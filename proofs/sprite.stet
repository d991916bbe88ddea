// What each stage of indexing has found, for the proofs of sprite.stet.

part of sprite

spec fn Source.at(self, i: Int) -> Pixel {
  match self {
    :pixels(pixels) => pixels.get(i) else Pixel.transparent()
    :bytes(bytes) => pixel_of(bytes, i)
  }
}

spec fn Source.is_valid(self, i: Int) -> Bool {
  match self {
    :pixels(_) => true
    :bytes(bytes) =>
      0 <= i < bytes.size / 4 and pixel_of(bytes, i).to_word() == bytes.load_le32(4 * i)
  }
}

// A window is transparent all round.
spec fn Window.at(self, x: Int, y: Int) -> Pixel {
  if not (0 <= x < @width and 0 <= y < @height) { return Pixel.transparent() }
  @source.at(y * @image_width + @left + x)
}

spec fn Window.line(self, y: Int) -> [Pixel] {
  opaque

  claim result.size == 64 * block_size
  claim every x in 0..64 * block_size { result[x] == @at(x, y) }

  range_list(0, 64 * block_size).map(x => @at(x, y))
}

spec fn Window.is_scanned(self, y: Int, row: Row) -> Bool {
  opaque

  row.describes(@line(y), @width.ceil_div(block_size))
    and (not row.is_valid
      or every x in 0..@width { @source.is_valid(y * @image_width + @left + x) })
}

spec fn is_opaque_block(line: [Pixel], k: Int) -> Bool {
  opaque

  require 0 <= k < 64, line.size == 64 * block_size

  every x in k * block_size..(k + 1) * block_size { line[x].alpha() == 255 }
}

spec fn is_empty_block(line: [Pixel], k: Int) -> Bool {
  opaque

  require 0 <= k < 64, line.size == 64 * block_size

  every x in k * block_size..(k + 1) * block_size { line[x] == Pixel.transparent() }
}

spec fn is_repeated_block(line: [Pixel], k: Int) -> Bool {
  opaque

  require 0 < k < 64, line.size == 64 * block_size

  every x in k * block_size..(k + 1) * block_size { line[x] == line[x - block_size] }
}

// The row's masks are right for the line's first `count` blocks, and have no others.
spec fn Row.describes(self, line: [Pixel], count: Int) -> Bool {
  require line.size == 64 * block_size

  every k in 0..64 {
    has_bit(@opaque, k) == (k < count and is_opaque_block(line, k))
      and has_bit(@mixed, k)
        == (k < count and not is_empty_block(line, k) and not is_opaque_block(line, k))
      and (not has_bit(@repeats, k)
        or (0 < k < count and not is_empty_block(line, k) and is_repeated_block(line, k)))
  }
}
