# paperdoll
A compositor for dressing games, as a Stet package. It stacks clothes, veils and shadows from back to front, as premultiplied-alpha images with eight bits per channel. One multiplication scales two channels, and shifts and adds divide by 255 with exact rounding. Each garment's rows are indexed once into spans, so empty stretches are skipped and opaque ones are copied.

## Using it
Add this folder to your program with `stet add DIR games/paperdoll`.

```stet
import games/paperdoll { Image, Layer, Pixel, Sprite }

fn main() {
  // Index each garment once. These are premultiplied red, green, blue and alpha bytes.
  dress = Sprite.new(Image.from_rgba(2, 1, [0, 0, 255, 255, 0, 0, 255, 255]))
  veil = Sprite.new(Image.from_rgba(2, 1, [128, 128, 128, 128, 128, 128, 128, 128]))

  // For each frame, list the layers from back to front. Half of this veil is off the canvas.
  var canvas = Image.new(2, 1)
  layers = [Layer { sprite: dress }, Layer { sprite: veil, x: -1, y: 0 }]
  paperdoll.compose(edit canvas, layers, background: Pixel.from_straight(255, 255, 255))
  Console.print("{canvas.to_rgba().map(byte => Int(byte))}")  // [128, 128, 255, 255, 0, 0, 255, 255]
}
```

| Call | What it does |
|-|-|
| `Image.from_rgba(width, height, bytes)` | Reads premultiplied bytes. It fails with `:wrong_size`, or `:not_premultiplied(x, y)` for the first colour above its alpha. |
| `Image.new(width, height)` | Makes a transparent image, such as a canvas. |
| `Image.filled_by(width, height, (x, y) => pixel)` | Makes an image a pixel at a time. |
| `image.to_rgba()`, `image.get(x, y)`, `image.pixels` | Give the premultiplied bytes, one pixel, or all of them by rows. |
| `Pixel.of(red, green, blue, alpha)` | Takes premultiplied channels, and returns none if they aren't valid. |
| `Pixel.from_straight(red, green, blue, alpha)` | Premultiplies a colour. Use it for a PNG's pixels, which aren't premultiplied. |
| `front.over(back)` | Blends two pixels: each channel is `front + round(back * (255 - front's alpha) / 255)`. |
| `Sprite.new(image)` | Indexes a garment. The image isn't needed afterward. |
| `compose(edit canvas, layers, background)` | Redraws the whole canvas. The background is transparent if you leave it out. |

## The demo
    stet build demo/main.stet -o tmp/demo && tmp/demo

That paints a doll in thirty layers, drags her hat round a 1000 × 1000 canvas for 300 frames, and saves the last one as doll.bmp. bench/main.stet times it beside a much harder scene. On one x86-64 machine, 300 frames took:

| Scene | One core | Four cores |
|-|-:|-:|
| The doll | 0.13 s | 0.09 s |
| Thirty veils as large as the canvas, with nothing to skip or copy | 4.3 s | 2.2 s |

## What's proved
- Blending two pixels gives, in each channel, exactly what true rounded division would. Nothing carries into the next channel, and the result is never more transparent than the back pixel. `from_straight` rounds exactly too.
- No pixel, in any image or frame, has a colour above its alpha.
- A transparent pixel leaves what's behind it as it was, and an opaque one replaces it, so skipping and copying them is exact.
- `from_rgba` accepts exactly the bytes that have the right length and are validly premultiplied, and `to_rgba` gives those bytes back.
- `compose` never panics, and so never reads or writes out of range, for any sizes and positions.

## What's only tested
That a whole frame is right is only tested: finding the spans, clipping them, the order of the layers, and clearing the last frame. Frames are compared with test/plain.stet, which blends one channel at a time, on random scenes with layers over every edge. test/full_size.sh compares the optimized build too, for every colour, alpha and backdrop value, and for five frames of each scene above. It also fails if a scene takes over 30 s.

Two mistakes of a caller's are checked at run time, and panic: asking for an image of more than 2^48 pixels, and changing the length of `image.pixels`.
