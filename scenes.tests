// Random scenes, for comparing frames with the plain version's.

import random
import ./look { Look }
import ./sprite { Sprite }
import ./stage { Prop }
import ./test/plain
import ./tile { band_height, tile_width }

// A wide canvas has many spans, a tall one has several bands, and a very wide one has two columns
// of tiles.
pub fn random_size(edit rng: random.Rng) -> (Size, Size) {
  match rng.below(5) {
    0 | 1 => (1 + rng.below(90), 1 + rng.below(10))
    2 | 3 => (1 + rng.below(6), 1 + rng.below(96))
    else => (990 + rng.below(60), 1)
  }
}

// Has two or three columns of tiles, and two or three bands. The last of each may be full, or have
// just a pixel.
pub fn random_large_size(edit rng: random.Rng) -> (Size, Size) {
  columns = rng.between(2, 3)
  last_column = [1, 1 + rng.below(40), 1 + rng.below(tile_width), tile_width][rng.below(4)]
  ((columns - 1) * tile_width + last_column, band_height + 1 + rng.below(band_height + 4))
}

pub fn random_rgba(edit rng: random.Rng, alpha: Int) -> [u8; 4] {
  [u8(rng.below(alpha + 1)), u8(rng.below(alpha + 1)), u8(rng.below(alpha + 1)), u8(alpha)]
}

// Evenly random pixels would never make a span to skip, copy or repeat, so these come in stretches.
// The sheet can be larger than the canvas, hang over any edge, or just miss it.
pub fn random_sheet(edit rng: random.Rng, canvas_width: Size, canvas_height: Size) -> plain.Sheet {
  (width, height) = (rng.below(max(100, canvas_width + 30)), rng.below(canvas_height + 6))
  var rgba = List<u8>()
  while rgba.size < 4 * width * height {
    kind = rng.below(4)
    is_plain = rng.below(3) == 0
    plain_colour = random_rgba(edit rng, if kind < 2 { 255 } else { rng.below(256) })
    for _ in 0..=rng.below(if rng.below(2) == 0 { 40 } else { 150 }) {
      alpha = [0, 255, rng.below(256), [0, 1, 254, 255][rng.below(4)]][kind]
      rgba.extend(if is_plain { plain_colour } else { random_rgba(edit rng, alpha) })
    }
  }

  rgba.truncate(4 * width * height)
  x = rng.below(canvas_width + width + 3) - width - 1
  y = rng.below(canvas_height + height + 3) - height - 1
  plain.Sheet { width, height, rgba, x, y, look: random_look(edit rng) }
}

// Each part is left out more often than not, so about a quarter of these are no look at all.
pub fn random_look(edit rng: random.Rng) -> plain.Look {
  var look = plain.Look { is_mirrored: rng.below(3) == 0 }
  if rng.below(3) == 0 {
    look.dye = [random_level(edit rng), random_level(edit rng), random_level(edit rng)]
  }

  if rng.below(4) == 0 { look.opacity = random_level(edit rng) }
  if rng.below(4) == 0 { look.highlight = random_level(edit rng) }
  look
}

fn random_level(edit rng: random.Rng) -> u8 {
  if rng.below(2) == 0 { u8(rng.below(256)) } else { [u8(0), 1, 254, 255][rng.below(4)] }
}

pub fn look_of(sheet: plain.Sheet) -> Look {
  Look {
    dye: sheet.look.dye,
    opacity: sheet.look.opacity,
    is_mirrored: sheet.look.is_mirrored,
    highlight: sheet.look.highlight,
  }
}

pub fn sprite_of(sheet: plain.Sheet) -> Frozen<Sprite> {
  Frozen.of(Sprite.from_rgba(sheet.width, sheet.height, sheet.rgba))
}

// Gives a sheet's place and look to a sprite that was made of it.
pub fn prop_of(sheet: plain.Sheet, take sprite: Frozen<Sprite>) -> Prop {
  Prop { sprite, x: sheet.x, y: sheet.y, look: look_of(sheet) }
}
