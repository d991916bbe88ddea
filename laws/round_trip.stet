// What's saved as straight bytes loads back exactly.

import ../image { Image }
import ../rgba { has_pixel, is_premultiplied }
import ../sprite { Sprite }
import ../stage { Stage }
import ../straight { is_straightened, straight_pixel_of }

// A stage's frame comes back both as an image and as a garment.
pub fn save_and_load_frame(stage: Stage) -> (Image, Sprite) {
  claim succeeds and result.0.to_rgba() == stage.rgba()
  claim succeeds and every y in 0..stage.height {
    every x in 0..stage.width {
      has_pixel(stage.rgba(), y * stage.width + x, result.1.at(x, y))
    }
  }

  saved = stage.to_straight_rgba()
  proof pixels_come_back(saved, stage.rgba())
  (
    Image.from_straight_rgba(stage.width, stage.height, saved),
    Sprite.from_straight_rgba(stage.width, stage.height, saved),
  )
}

pub fn save_and_load_image(image: Image) -> Image {
  claim succeeds and result == image

  saved = image.to_straight_rgba()
  proof pixels_come_back(saved, image.to_rgba())
  Image.from_straight_rgba(image.width, image.height, saved)
}

proof fn pixels_come_back(saved: [u8], rgba: [u8]) {
  require is_premultiplied(rgba), is_straightened(saved, rgba)
  claim every i in 0..rgba.size / 4 { has_pixel(rgba, i, straight_pixel_of(saved, i)) }
}
