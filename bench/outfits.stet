// What pictures.stet times and against_plain.stet checks, besides the demo's doll.

import paperdoll { Image, Layer, Pixel, Prop }
import ../demo/wardrobe { side }

pub fn veils() -> List<Image> { List.filled_by(30, number => veil(u8(number))) }

// A layer with nothing to skip or copy, which is the most work that a garment's pixels can be.
fn veil(number: u8) -> Image {
  Image.filled_by(side, side, (x, y) => {
    Pixel.from_straight(u8.wrap(x), u8.wrap(y), number *% 37, u8(1 + (x + 3 * y + number) % 60))
  })
}

pub fn layers_of(props: [Prop]) -> List<Layer> {
  var layers = List<Layer>()
  for prop in props {
    layers.push(Layer { sprite: prop.sprite, x: prop.x, y: prop.y, look: prop.look })
  }

  layers
}
