// Stacks the layers of a paper doll, as premultiplied-alpha images with eight bits per channel.

pub module

import ./image
import ./pixel
import ./sprite

pub type Pixel = pixel.Pixel
pub type Image = image.Image
pub type BadImage = image.BadImage
pub type Sprite = sprite.Sprite
