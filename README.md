# paperdoll
A compositor for dressing games, as a Stet package. It stacks clothes, veils and shadows from back to front, as premultiplied-alpha images with eight bits per channel. One multiplication scales two channels, and shifts and adds divide by 255 with exact rounding. Each garment's rows are indexed once into spans, so empty stretches are skipped and opaque ones are copied. What's hidden behind an opaque garment isn't drawn, and a stage redraws only what has changed since its last frame. A garment can be dyed, highlighted, faded or mirrored wherever it's placed.

## Using it
Add this folder to your program with `stet add DIR games/paperdoll`.

```stet
import games/paperdoll { Pixel, Prop, Sprite, Stage }

fn main() {
  // Index each garment once. These are straight red, green, blue and alpha bytes, as in a PNG.
  dress = Frozen.of(Sprite.from_straight_rgba(2, 1, [0, 0, 255, 255, 0, 0, 255, 255]))
  veil = Frozen.of(Sprite.from_straight_rgba(2, 1, [255, 255, 255, 128, 255, 255, 255, 128]))

  // Keep one stage for the whole game.
  var stage = Stage.new(2, 1, background: Pixel.from_straight(255, 255, 255))

  // For each frame, list the props from back to front. Half of this veil is off the stage.
  stage.draw([Prop { sprite: dress }, Prop { sprite: veil, x: -1, y: 0 }])
  Console.print("{stage.rgba().map(byte => Int(byte))}")  // [128, 128, 255, 255, 0, 0, 255, 255]
}
```

| Call | What it does |
|-|-|
| `Sprite.from_rgba(width, height, bytes)` | Indexes a garment's premultiplied bytes. It fails with `:wrong_size` if there aren't four for each pixel, or if the width or the height is negative or above 2^56. Otherwise it fails with `:not_premultiplied(x, y)` for the first colour above its alpha. |
| `Sprite.from_straight_rgba(width, height, bytes)` | Indexes a garment's straight bytes, such as a PNG's. Each colour is multiplied by its alpha, divided by 255 and rounded. It can only fail with `:wrong_size`. |
| `Stage.new(width, height, background)` | Makes a frame that remembers its props. The background is transparent if you leave it out. |
| `stage.draw(props)` | Shows these props in place of the last ones. Any of them may have moved, changed its look or its place in the order, come or gone. |
| `stage.rgba()` | Lends the frame's premultiplied bytes, without copying them. |
| `stage.to_straight_rgba()`, `image.to_straight_rgba()` | Make straight bytes, for a PNG or a web canvas. Each colour is multiplied by 255, divided by its alpha and rounded, with a half going up. The alpha is unchanged, and an empty pixel gives four zeros. |
| `Image.from_rgba(width, height, bytes)`, `Image.from_straight_rgba(width, height, bytes)` | Read the same bytes into an image, and fail in the same ways. |
| `Image.new(width, height)` | Makes a transparent image, such as a canvas. |
| `Image.filled_by(width, height, (x, y) => pixel)` | Makes an image a pixel at a time. |
| `image.to_rgba()`, `image.get(x, y)`, `image.pixels` | Give the premultiplied bytes, one pixel, or all of them by rows. |
| `Pixel.of(red, green, blue, alpha)` | Takes premultiplied channels, and returns none if they aren't valid. |
| `Pixel.from_straight(red, green, blue, alpha)` | Premultiplies one straight colour. |
| `front.over(back)` | Blends two pixels: each channel is `front + round(back * (255 - front's alpha) / 255)`. |
| `Sprite.new(image)` | Indexes an image. The image isn't needed afterward. |
| `compose(edit canvas, layers, background)` | Redraws the whole of an Image, from a list of `Layer { sprite, x, y, look }`. It gives the same pixels as a stage, but starts afresh each time. |

## Looks
A Prop or a Layer may have a `look`. Here one shoe is placed twice, and the second is mirrored, dyed red and half faded.

```stet
import games/paperdoll { Look, Prop, Sprite, Stage }

fn main() {
  // A white pixel, and then an empty one.
  shoe = Frozen.of(Sprite.from_rgba(2, 1, [255, 255, 255, 255, 0, 0, 0, 0]))
  look = Look { dye: [255, 0, 0], opacity: 128, is_mirrored: true }

  var stage = Stage.new(2, 1)
  stage.draw([Prop { sprite: shoe }, Prop { sprite: shoe, look }])
  Console.print("{stage.rgba().map(byte => Int(byte))}")  // [255, 255, 255, 255, 128, 0, 0, 128]
}
```

| Part | Left out | What it does |
|-|-|-|
| `dye` | `[255, 255, 255]` | Multiplies each colour by the dye's red, green or blue, divides by 255 and rounds. |
| `highlight` | `0` | Then adds this, from 0 to 255, to each colour. A sum stops at the pixel's alpha, which is 255 where the garment is solid. The alpha is unchanged, so an empty pixel stays empty. |
| `opacity` | `255` | Then multiplies all four channels by this, divides by 255 and rounds. At 0 the garment draws nothing. |
| `is_mirrored` | `false` | Flips the whole image from left to right, with its empty margins, in the same rectangle. |

A look is applied as the garment is drawn, and nothing is kept for it, so it can be new in every frame. To light up the garment under the pointer, draw it with `Look { ..look, highlight: 40 }`, and vary the number to make it pulse.

If a game takes a Prop, a Layer or a Look apart with a pattern, end the pattern with `..`. One that lists every field stops compiling when a field is added, as `look` and `highlight` were.

## The demo
    stet build demo/main.stet -o tmp/demo && tmp/demo

That paints a doll in thirty layers, drags her hat round a 1000 × 1000 canvas for 300 frames, and saves the last one as doll.bmp. Her white apron is dyed gold, her skirt is faded, and her hat's bow is mirrored to the left.

## Speed
    stet build bench/session.stet -o tmp/session && tmp/session 10000

That loads 120 garments of 1000 × 1000 pixels, and plays 10,000 frames of thirty layers, in each of which one garment is dragged. On one x86-64 machine with AVX-512:

| | One core | Four cores | Peak memory |
|-|-:|-:|-:|
| Loading the wardrobe | 0.09 s | 0.06 s | |
| The frames, on a stage | 1.0 s | 0.35 s | 86 MB |
| The frames, by `compose` and `to_rgba` | 12 s | 4 to 5 s | 90 MB |

Those garments have a grain. In plain colours they take 34 MB. A stage gains nothing when every layer moves, and the worst scene, of thirty veils as large as the canvas, takes about 4 ms a frame on four cores (bench/pictures.stet). Even a tiny frame takes 0.2 µs.

Add `looks` after the number to have every garment dyed and mirrored, and the dragged one faded. Add `picker` to have nothing move, and one garment get a new dye in every frame, or `pulse` to have it get a new highlight. These were timed in turns, on a busier machine than the table above:

| The frames, on a stage | One core | Four cores | Peak memory |
|-|-:|-:|-:|
| Plain | 2.0 s | 0.6 s | 84 MB |
| `looks` | 4.4 s | 1.3 s | 84 MB |
| `picker` | 1.5 s | 0.5 s | 84 MB |
| `pulse` | 1.6 s | 0.6 s | 84 MB |

So looks take 2 to 2.3 times as long as the plain session. Without AVX-512 it's 2.3 to 2.8 times. A new highlight costs about a tenth more than a new dye. Memory is the same after 100,000 frames of either.

Each row has a fixed cost, so a million pixels are slower in a very narrow shape. Thirty veils of 16 × 62,500 take 33 ms a frame, and thirty of 1 × 1,000,000 take 0.4 s a frame and 3 GB.

### Small changes
    stet build bench/changes.stet -o tmp/changes && tmp/changes

That changes one thing at a time among still veils of 1000 × 1000. Its times are in the table below.

Moving one garment to another place in the order costs about what dragging it does. If several are reordered in one frame, the garments that they pass may be redrawn too. A placing whose rectangle is wholly off the stage is skipped. A garment that's loaded again is compared with the old one, once for each placing that's on the stage.

Straight bytes cost nothing until they're asked for. On four cores, a million see-through pixels take about 1 ms to save, and 2 ms to load as a garment.

### On the web
**Build a web game as Wasm (`--wasm`), and not as a script (`--js`).** Both give the same pixels, but a script is far too slow to play.

    stet run bench/changes.stet --release --wasm
    stet run bench/session.stet --release --wasm -- 300

These were timed on one machine, and the two web builds by `stet run` and not in a browser:

| | Native | `--wasm` | `--js` |
|-|-:|-:|-:|
| Loading the session's wardrobe | 0.13 s | 0.5 s | 8 s |
| 300 frames of the session | 14 ms | 110 ms | 40 s |
| 300 frames of an 8 × 8 bead dragged over 29 veils | 3 ms | 12 ms | 140 s |
| The same, if the veils are only 8 rows high | 3 ms | 11 ms | 2.3 s |
| One frame of the large veils in which nothing changes | 0.002 ms | 0.005 ms | 0.5 s |
| Bringing the bead to the front of thirty veils | 0.01 ms | 0.03 ms | 0.6 s |
| Reloading a veil that's placed 3,000 times, all but once off the stage | 1 ms | 2 ms | 22 ms |

In a script, a frame's time follows the size of every garment on the stage, even one that hasn't changed. That build can't see that two props share a sprite, so it compares all of their pixels in every frame.

## What's proved
These hold for any sizes, pixels, positions and looks.

- **Every pixel of a frame is the plain blend:** the background, and then each garment's pixel in its look, one at a time from back to front. This holds for `compose` and for a stage. So nothing of an earlier frame or an old look is left, and nothing that's off the canvas wraps round onto it.
- Blending two pixels gives, in each channel, exactly what true rounded division would. Nothing carries into the next channel, and the result is never more transparent than the back pixel. `from_straight` rounds exactly too.
- A look does just what the table under "Looks" says, in that order. The dye and the opacity are each rounded exactly. The default look changes nothing.
- Turning highlights on or up makes no colour of a frame darker, and changes no alpha, of the frame or of a garment. So each garment hides just as much as it did.
- A sprite has exactly the pixels of the image or the bytes that it was made from, and draws nothing outside its rectangle.
- No colour is above its alpha, in any Pixel or in a stage's bytes, whatever the looks.
- `Sprite.from_rgba` and `Image.from_rgba` accept exactly the bytes that have a width and a height from 0 to 2^56, the right length, and no colour above its alpha. Otherwise they report the wrong size, or else the first bad pixel. `to_rgba` gives an image's bytes back unchanged.
- The two `from_straight_rgba` calls refuse only a wrong size, and give each pixel as `from_straight` does.
- The two `to_straight_rgba` calls round each colour as the table of calls says. Loading those bytes as straight gives exactly the same frame back.
- `Image.new` makes a transparent image, and a new stage shows just its background. `Image.get` gives the pixel at x and y, or none if that's outside the image.
- No width, height or bytes make loading panic, though a large enough image can still run out of memory.
- Nothing else in the package panics, apart from the caller's mistakes that are listed below. A game that uses it can say `must not panic`.

The claims are at the top of each function. They speak of `stacked` (pixel.stet), which is the plain blend, of `Look.at` (look.stet), which is a pixel of a garment's reworked copy, and of `Sprite.at`, which reads one pixel back out of the spans. Those about loading anything, saving and loading again, and turning up a highlight are in proved.stet, and the lemmas are in proofs/.

A game proves again whichever claims it relies on, which takes a minute or two the first time. slow/importer.sh does that for a game that calls every function. The gate doesn't run it, so run it from this folder after changing a claim.

## Where the proofs stop
- They're about the source. They trust the compiler, with its vector code, and the standard library, and that work shared among the cores has a plain loop's result.
- They say nothing of time or memory: a claim is about a call that returns.
- They can't tell whether you premultiplied your bytes. `from_rgba` accepts a PNG's if no colour happens to be above its alpha, and its see-through pixels are then drawn too light. Use `from_straight_rgba` for them.
- That `Image.filled_by` puts each pixel at the x and y that it asked for is proved only for the functions that this repository passes to it. A game that relies on it proves it for its own.
- Nothing is proved of what the demo paints or saves, or of the text of a `BadImage`.

## What's only tested
That the shortcuts are taken is only tested: that empty, opaque and repeated blocks are kept as such, that what's hidden isn't drawn, that a stage leaves alone what can't be seen to change, and that a garment's new place in the order redraws no more than that garment covers. Without them the frames would still be right, but slow. What a look costs in time and memory is only measured, by hand, and so are the web builds.

The compiled code's frames are compared with test/plain.stet, which makes a mirrored, dyed, highlighted and faded copy of each garment, blends one channel at a time, and shares no code with the package. That's done on random scenes with layers over every edge, and on random sessions of moves, swaps, reloads and changes of order or look, up to three columns of tiles wide and three bands high. Straight bytes are compared with it too, in and out, for every colour at every alpha. test/optimized.sh runs the same tests on optimized code.

test/full_size.sh compares the optimized build, and test/no_avx512.sh the one without AVX-512: for every colour, alpha and backdrop value, for every channel value under every dye value, highlight and opacity, and for a few frames each of the doll, the thirty veils and the four sessions. The first also checks that a stage and `compose` agree on every byte of the session's first 2,000 frames, with and without looks. Both fail if 300 frames of the doll or the veils take over 30 s. test/small_changes.sh fails if a change in bench/changes.stet takes ten times as long as it should.

## What's checked at run time
These mistakes of a caller's panic:
- Passing `Stage.new`, `Image.new` or `Image.filled_by` a width or a height that's negative or above 2^56.
- Asking for an image of more than 2^48 pixels, or a stage of more than 2^46. Far smaller ones run out of memory.
- Changing the length of `image.pixels`.
