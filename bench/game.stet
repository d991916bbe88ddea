// A long session of a dressing game: its wardrobe, and what the player does in each frame.

import math { tau }
import paperdoll { Look }
import random

pub const side = 1000
pub const garment_count = 120
const layer_count = 30

// The first few garments are backdrops.
const backdrop_count = 4

const frames_per_drag = 120
const frames_per_swap = 100

type Kind = backdrop | cloth | veil | lace | shadow

fn kind_of(garment: Size) -> Kind {
  if garment < backdrop_count { return :backdrop }
  if garment % 5 != 4 { return :cloth }
  [Kind.veil, Kind.lace, Kind.shadow][garment / 5 % 3]
}

// An oval with a wavy outline, or two of them side by side, as sleeves or boots are.
type Cut { x: F64, y: F64, x_radius: F64, y_radius: F64, is_pair: Bool }

fn cut_of(garment: Size) -> Cut {
  var rng = random.new(garment)
  is_cloth = kind_of(garment) == :cloth
  share = if is_cloth { 0.02 + 0.23 * rng.float() } else { 0.1 + 0.3 * rng.float() }
  is_pair = is_cloth and rng.below(4) == 0
  area = share * F64(side * side) / (if is_pair { 2.0 } else { 1.0 })
  stretch = if is_pair { 1.4 } else { 0.8 + 0.5 * rng.float() }
  radius = (2.0 * area / tau).sqrt()
  (x_radius, y_radius) = (radius / stretch, radius * stretch)
  x = 440.0 + 120.0 * rng.float()
  y = y_radius + (F64(side) - 2.0 * y_radius) * rng.float()
  Cut { x, y, x_radius, y_radius, is_pair }
}

// Paints a garment's premultiplied bytes. Every colour has a grain, so no two stretches are alike.
pub fn paint(garment: Size, edit rgba: [u8]) {
  require rgba.size == 4 * side * side

  (kind, cut) = (kind_of(garment), cut_of(garment))
  for y in 0..side {
    rise = (F64(y) - cut.y) / cut.y_radius
    reach = cut.x_radius * max(1.0 - rise * rise, 0.0).sqrt() * (1.0 + 0.08 * (rise * 17.0).sin())
    gap = if cut.is_pair { 1.1 * cut.x_radius + 20.0 } else { 0.0 }
    for x in 0..side {
      depth = reach - ((F64(x) - cut.x).abs() - gap).abs()
      alpha = alpha_of(kind, depth, x, y)
      var word = u32(alpha) << 24
      if alpha > 0 {
        grain = u32.wrap(((x * 7919 + y * 104_729 + garment) * 2_654_435_761) >> 12)
        colour = (u32.wrap(garment * 0x3b_5d27) & 0xe0_e0e0) | (grain & 0x1f_1f1f)
        for k in 0..3 {
          word |= (u32(u8.wrap(colour >> (8 * k))) * u32(alpha) / 255) << (8 * k)
        }
      }

      rgba.store_le32(4 * (y * side + x), word)
    }
  }
}

// `depth` is how far the pixel is inside the garment's outline.
fn alpha_of(kind: Kind, depth: F64, x: Int, y: Int) -> u8 {
  alpha = match kind {
    :backdrop => 255.0
    :cloth => 64.0 * depth
    :veil => min(30.0 * depth, F64(70 + (x + y) % 64))
    :lace => min(64.0 * depth, if x % 9 < 5 and y % 9 < 5 { 0.0 } else { 230.0 })
    :shadow => min(2.0 * depth, 110.0)
  }

  u8(alpha.to_int_clamped(0, 255))
}

// A garment of the wardrobe, and how far it has been dragged from its place on the doll.
pub data Worn { garment: Size, x: Int = 0, y: Int = 0, look: Look = Look {} }

// With `looks`, every garment is dyed and mirrored, and the dragged one is faded. With `picker`,
// nothing moves, and the garment that would be dragged has a new dye in every frame. With `pulse`,
// it has a new highlight instead.
pub type Mode = plain | looks | picker | pulse

pub type Player { pub readonly outfit: List<Worn>, mode: Mode, rng: random.Rng, dragged: Size = 1 }

pub fn Player.new(mode: Mode = :plain) -> Player {
  var rng = random.new(1)
  outfit = List.filled_by(layer_count, depth => Worn { garment: pick(edit rng, depth) })
  Player { outfit, mode, rng }
}

fn pick(edit rng: random.Rng, depth: Size) -> Size {
  if depth == 0 {
    rng.below(backdrop_count)
  } else {
    rng.between(backdrop_count, garment_count - 1)
  }
}

// Makes the player's move for one frame.
pub fn Player.play(edit self, frame: Size) {
  if frame % frames_per_swap == 0 {
    depth = @rng.below(layer_count)
    @outfit[depth].garment = pick(edit @rng, depth)
  }

  if frame % frames_per_drag == 0 { @dragged = @rng.between(1, layer_count - 1) }

  match @mode {
    :plain => @drag(frame)
    :looks => {
      @drag(frame)
      for depth, edit worn in @outfit {
        opacity: u8 = if depth == @dragged { 160 } else { 255 }
        worn.look = Look { dye: dye_of(worn.garment), opacity, is_mirrored: true }
      }
    }
    :picker => @outfit[@dragged].look.dye = dye_of(frame)
    :pulse => @outfit[@dragged].look.highlight = u8(1 + frame % 255)
  }
}

// No two of any two million numbers in a row get the same dye, and none gets a 255.
fn dye_of(number: Size) -> [u8; 3] {
  mixed = number % 0x20_0000 * 0x3b_5d27
  [u8(127 + mixed % 128), u8(127 + (mixed >> 7) % 128), u8(127 + (mixed >> 14) % 128)]
}

// A dragged garment leaves the doll, goes round the canvas with half of it over each edge, and
// comes back.
fn Player.drag(edit self, frame: Size) {
  edit worn = @outfit[@dragged]
  home = cut_of(worn.garment)
  progress = F64(frame % frames_per_drag + 1) / F64(frames_per_drag)
  away = min(4.0 * min(progress, 1.0 - progress), 1.0)
  (angle, half) = (2.0 * tau * progress, F64(side / 2))
  worn.x = (away * (half + half * angle.cos() - home.x)).to_int_clamped(-side, side)
  worn.y = (away * (half + half * angle.sin() - home.y)).to_int_clamped(-side, side)
}
