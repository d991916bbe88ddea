// Stacks the layers of a paper doll, as premultiplied-alpha images with eight bits per channel.

pub module

import ./pixel

pub type Pixel = pixel.Pixel
