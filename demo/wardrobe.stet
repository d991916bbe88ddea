// A made-up doll in thirty layers. Each is painted on an image as large as the canvas, as an artist
// would export it, so most of it is empty.

import math { tau }
import paperdoll { Image, Look, Prop, Sprite }
import ./paint { Fabric, Patch, Shape, paint }

pub const side = 1000

const skin: u32 = 0xf6cfb0
const hair: u32 = 0x8a4526
const teal: u32 = 0x2a8f96
const coral: u32 = 0xe8606a
const straw: u32 = 0xf0cd7c
const white: u32 = 0xfffcf5
const ink: u32 = 0x33243a

// The last layers are the hat and all that's on it, which the player drags together.
const dragged_layers = 5

// The layers that have a look.
const apron_layer = 18
const skirt_layer = 17
const ribbon_layer = 29

// Paints every layer, from back to front, and returns what `keep` makes of each one's image.
pub fn paint_all<T: Owned>(keep: fn(Image) -> T) -> List<T> {
  (room() + doll() + clothes() + hat()).map(patches => keep(paint(side, patches)))
}

// Places the layers for one frame. In each 100 frames, the hat leaves the doll's head, passes over
// all four edges of the canvas, and comes back.
pub fn props_at(frame: Int, outfit: [Frozen<Sprite>]) -> List<Prop> {
  angle = tau * F64(frame % 100) / 100.0
  x = (520.0 * angle.sin()).to_int_clamped(-side, side)
  y = (300.0 * (1.0 - angle.cos()) - 330.0 * (2.0 * angle).sin()).to_int_clamped(-side, side)

  List.filled_by(outfit.size, i => {
    prop = Prop { sprite: outfit[i], look: look_of(i) }
    if i < outfit.size - dragged_layers { prop } else { Prop { ..prop, x, y } }
  })
}

// The white apron is dyed gold, the skirt is sheer enough to show the petticoat, and the hat's bow,
// which is painted on the right, is worn on the left.
fn look_of(layer: Int) -> Look {
  if layer == apron_layer { return Look { dye: [255, 190, 40] } }
  if layer == skirt_layer { return Look { opacity: 130 } }
  Look { is_mirrored: layer == ribbon_layer }
}

fn room() -> List<List<Patch>> {
  wall = [cloth(:oval(500.0, 500.0, 900.0, 900.0), 0xf3d3d0, :dotted)]
  mirror = [
    cloth(:oval(500.0, 480.0, 345.0, 450.0), straw),
    cloth(:oval(500.0, 480.0, 325.0, 430.0), 0xbfdde6),
  ]

  floor = [cloth(:oval(500.0, 1100.0, 1400.0, 240.0), 0xb98a68)]
  [wall, mirror, floor, [shadow(:oval(500.0, 945.0, 190.0, 28.0))]]
}

fn doll() -> List<List<Patch>> {
  long_hair = [cloth(:flare(500.0, 220.0, 92.0, 420.0, 128.0), hair, :pleated)]
  legs = pair(cloth(:limb(462.0, 660.0, 32.0, 470.0, 915.0, 17.0), skin))
  arms = pair(cloth(:limb(422.0, 385.0, 22.0, 328.0, 560.0, 14.0), skin))
  neck = [cloth(:limb(500.0, 300.0, 22.0, 500.0, 380.0, 28.0), skin)]
  head = [
    cloth(:oval(500.0, 215.0, 98.0, 92.0), hair),
    cloth(:oval(500.0, 245.0, 80.0, 84.0), skin),
  ]
  blush = pair(Patch { shape: :oval(452.0, 280.0, 12.0, 10.0), colour: coral, fabric: :blurred })
  eyes = pair(cloth(:oval(468.0, 252.0, 9.0, 13.0), ink))
    + pair(cloth(:oval(470.0, 247.0, 3.5, 3.5), white))

  smile = pair(cloth(:limb(485.0, 291.0, 2.0, 499.0, 297.0, 4.0), 0xc23b4c))
  fringe = pair(cloth(:limb(486.0, 172.0, 30.0, 420.0, 228.0, 13.0), hair))
  [long_hair, legs, arms, neck, head, blush, eyes, smile, fringe]
}

fn clothes() -> List<List<Patch>> {
  stockings = pair(cloth(:limb(464.0, 720.0, 30.0, 470.0, 915.0, 19.0), coral, :striped))
  shoes = pair(cloth(:limb(472.0, 922.0, 21.0, 442.0, 936.0, 15.0), ink))
  hem_shadow = pair(shadow(:oval(465.0, 790.0, 18.0, 14.0)))
  petticoat = [cloth(:flare(500.0, 500.0, 50.0, 790.0, 208.0), white, :pleated)]
  skirt = [cloth(:flare(500.0, 490.0, 52.0, 762.0, 202.0), teal, :pleated)]
  apron = [cloth(:flare(500.0, 495.0, 40.0, 690.0, 122.0), white, :lace)]
  bodice = [cloth(:flare(500.0, 358.0, 80.0, 520.0, 50.0), teal, :dotted)]
  sleeves = pair(cloth(:limb(425.0, 385.0, 30.0, 404.0, 416.0, 33.0), teal))
  gloves = pair(cloth(:limb(348.0, 523.0, 19.0, 322.0, 572.0, 20.0), white))
  sash = [cloth(:limb(455.0, 500.0, 15.0, 545.0, 500.0, 15.0), coral)] + bow(500.0, 500.0)
  collar = pair(cloth(:oval(472.0, 366.0, 31.0, 18.0), white))
  brooch = [cloth(:oval(500.0, 368.0, 10.0, 12.0), coral)]
  [
    stockings,
    shoes,
    hem_shadow,
    petticoat,
    skirt,
    apron,
    bodice,
    sleeves,
    gloves,
    sash,
    collar,
    brooch,
  ]
}

fn hat() -> List<List<Patch>> {
  brim_shadow = [shadow(:oval(500.0, 186.0, 100.0, 26.0))]
  veil = [Patch { ..cloth(:flare(500.0, 160.0, 120.0, 340.0, 165.0), white, :lace), opacity: 0.55 }]
  brim = [cloth(:oval(500.0, 160.0, 170.0, 32.0), straw)]
  crown = [cloth(:oval(500.0, 116.0, 82.0, 54.0), straw)]
  ribbon = [cloth(:limb(428.0, 144.0, 13.0, 572.0, 144.0, 13.0), coral)] + bow(556.0, 140.0)
  [brim_shadow, veil, brim, crown, ribbon]
}

fn bow(x: F64, y: F64) -> List<Patch> {
  loops = [-34.0, 34.0].map(reach => cloth(:limb(x, y, 5.0, x + reach, y - 6.0, 20.0), 0xc23b4c))
  loops + [cloth(:oval(x, y, 10.0, 12.0), coral)]
}

fn cloth(shape: Shape, colour: u32, fabric: Fabric = :smooth) -> Patch {
  Patch { shape, colour, fabric }
}

fn shadow(shape: Shape) -> Patch { Patch { shape, colour: ink, fabric: :blurred, opacity: 0.4 } }

// Returns a patch on the doll's one side, and its mirror image on the other.
fn pair(patch: Patch) -> List<Patch> {
  [patch, Patch { ..patch, shape: patch.shape.mirrored(F64(side)) }]
}
