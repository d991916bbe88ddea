# paperdoll
This Stet package draws the picture in a dressing game. You give it the clothes, veils and shadows as images, and say where each one goes. It stacks them from back to front, and gives you the pixels to show or save. A garment can be dyed, highlighted, faded or mirrored wherever it's placed.

It's quick enough to redraw the doll while a player drags a hat, because it only redraws what has changed. Every pixel is proved to be what slow, exact blending would give. That it's quick is only tested.

## Drawing a frame
Make a program beside this folder, and add the package to it. These commands take the folder to be called paperdoll.

    stet new game tool empty
    cd game
    stet add ../paperdoll games/paperdoll

Put this in src/main.stet, and run it with `stet run`. It draws a white veil over half of a blue dress, and prints the two pixels.

```stet
import games/paperdoll { Pixel, Prop, Sprite, Stage }

fn main() {
  // Load each garment once. These are straight red, green, blue and alpha bytes, as in a PNG.
  dress = Frozen.of(Sprite.from_straight_rgba(2, 1, [0, 0, 255, 255, 0, 0, 255, 255]))
  veil = Frozen.of(Sprite.from_straight_rgba(2, 1, [255, 255, 255, 128, 255, 255, 255, 128]))

  // Keep one stage for the whole game.
  var stage = Stage.new(2, 1, background: Pixel.from_straight(255, 255, 255))

  // For each frame, list the props from back to front. Half of this veil is off the stage.
  stage.draw([Prop { sprite: dress }, Prop { sprite: veil, x: -1, y: 0 }])
  Console.print("{stage.rgba().map(byte => Int(byte))}")  // [128, 128, 255, 255, 0, 0, 255, 255]
}
```

A `Sprite` is a garment that's ready to draw, and `Frozen.of` lets many frames share it. A `Prop` places one. Its x and y are the garment's top left corner, in whole pixels from the stage's top left, with x running right and y running down. A `Stage` holds the frame. Keep one for the whole game, since it remembers what it drew last.

An image is four bytes for each pixel, which are red, green, blue and alpha, in rows from the top. In *straight* bytes, which a PNG or a web canvas has, the colours don't depend on the alpha. In *premultiplied* bytes, each colour has already been multiplied by its alpha, so it can't be above it. The package works in premultiplied pixels, and the calls with `straight` in their names convert for you.

## The calls
| Call | What it does |
|-|-|
| `Sprite.from_rgba(width, height, bytes)` | Loads a garment's premultiplied bytes. It fails with `:wrong_size` if there aren't four for each pixel, or if the width or the height is negative or above 2^56. Otherwise it fails with `:not_premultiplied(x, y)` for the first colour above its alpha. |
| `Sprite.from_straight_rgba(width, height, bytes)` | Loads a garment's straight bytes, such as a PNG's. Each colour is multiplied by its alpha, divided by 255 and rounded. It can only fail with `:wrong_size`. |
| `Stage.new(width, height, background)` | Makes a frame that remembers its props. The background is transparent if you leave it out. |
| `stage.draw(props)` | Shows these props in place of the last ones. Any of them may have moved, changed its look or its place in the order, come or gone. |
| `stage.rgba()` | Lends the frame's premultiplied bytes, without copying them. |
| `stage.to_straight_rgba()`, `image.to_straight_rgba()` | Make straight bytes, for a PNG or a web canvas. Each colour is multiplied by 255, divided by its alpha and rounded, with a half going up. The alpha is unchanged, and an empty pixel gives four zeros. |
| `Image.from_rgba(width, height, bytes)`, `Image.from_straight_rgba(width, height, bytes)` | Read the same bytes into an image, and fail in the same ways. |
| `Image.new(width, height)` | Makes a transparent image, such as a canvas. |
| `Image.filled_by(width, height, (x, y) => pixel)` | Makes an image a pixel at a time. |
| `image.to_rgba()`, `image.get(x, y)`, `image.pixels` | Give the premultiplied bytes, one pixel, or all of them by rows. |
| `Pixel.of(red, green, blue, alpha)` | Takes premultiplied channels, and returns none if they aren't valid. |
| `Pixel.from_straight(red, green, blue, alpha)` | Premultiplies one straight colour. |
| `front.over(back)` | Blends two pixels: each channel is `front + round(back * (255 - front's alpha) / 255)`. |
| `Sprite.new(image)` | Makes a garment of an image. The image isn't needed afterward. |
| `compose(edit canvas, layers, background)` | Redraws the whole of an Image, from a list of `Layer { sprite, x, y, look }`. It gives the same pixels as a stage, but starts afresh each time, so it suits a single picture. |

## Looks
A Prop or a Layer may have a `look`. Here one shoe is placed twice, and the second is mirrored, dyed red and half faded.

```stet
import games/paperdoll { Look, Prop, Sprite, Stage }

fn main() {
  // A white pixel, and then an empty one.
  shoe = Frozen.of(Sprite.from_rgba(2, 1, [255, 255, 255, 255, 0, 0, 0, 0]))
  look = Look { dye: [255, 0, 0], opacity: 128, is_mirrored: true }

  var stage = Stage.new(2, 1)
  stage.draw([Prop { sprite: shoe }, Prop { sprite: shoe, look }])
  Console.print("{stage.rgba().map(byte => Int(byte))}")  // [255, 255, 255, 255, 128, 0, 0, 128]
}
```

| Part | Left out | What it does |
|-|-|-|
| `dye` | `[255, 255, 255]` | Multiplies each colour by the dye's red, green or blue, divides by 255 and rounds. |
| `highlight` | `0` | Then adds this, from 0 to 255, to each colour. A sum stops at the pixel's alpha, which is 255 where the garment is solid. The alpha is unchanged, so an empty pixel stays empty. |
| `opacity` | `255` | Then multiplies all four channels by this, divides by 255 and rounds. At 0 the garment draws nothing. |
| `is_mirrored` | `false` | Flips the whole image from left to right, with its empty margins, in the same rectangle. |

A look is applied as the garment is drawn, and nothing is kept for it, so it can be new in every frame. To light up the garment under the pointer, draw it with `Look { ..look, highlight: 40 }`, and vary the number to make it pulse.

If a game takes a Prop, a Layer or a Look apart with a pattern, end the pattern with `..`. One that lists every field stops compiling when a field is added, as `look` and `highlight` were.

## The demo
Run this from the package's folder.

    stet build demo/main.stet -o tmp/demo && tmp/demo

That paints a doll in thirty layers, drags her hat round a 1000 × 1000 stage for 300 frames, and saves the last one as doll.bmp. Her white apron is dyed gold, her skirt is faded, and her hat's bow is mirrored to the left.

## Speed
The package skips a garment's empty stretches, copies its opaque ones, and doesn't draw what's hidden. You pay nothing for looks, highlights or straight bytes that you don't use.

These native times were all measured together, on one x86-64 machine with AVX-512. Each is the middle one of five runs, and every canvas is 1000 × 1000.

| What was timed | Command | One core | Four cores |
|-|-|-:|-:|
| Loading a wardrobe of 120 garments | `session 10000` | 0.19 s | 0.10 s |
| 10,000 frames of thirty layers on a stage, with one being dragged | `session 10000` | 2.5 s | 0.66 s |
| The same, with every garment dyed and mirrored, and the dragged one faded | `session 10000 looks` | 5.3 s | 1.3 s |
| 10,000 frames in which one garment gets a new dye | `session 10000 picker` | 1.6 s | 0.53 s |
| 10,000 frames in which one garment gets a new highlight | `session 10000 pulse` | 2.1 s | 0.56 s |
| The 10,000 plain frames by `compose` and `to_rgba`, with no stage | `session 10000 compose` | 29 s | 8.6 s |
| 300 frames of the demo's doll, by `compose` | `pictures` | 0.27 s | 0.07 s |
| 300 frames of thirty veils as large as the canvas, by `compose` | `pictures` | 5.1 s | 1.9 s |
| The same, with all four parts of a look on every veil | `pictures looks` | 10 s | 3.9 s |
| 300 frames of an 8 × 8 bead that's dragged over 29 still veils | `changes` | 2.4 ms | 3.7 ms |
| Bringing the bead to the front of thirty veils | `changes` | 0.01 ms | 0.01 ms |
| Reloading a veil that's placed 3,000 times, all but once off the stage | `changes` | 0.8 ms | 1.1 ms |

Each command is a program in bench/, which you build and run like this:

    stet build bench/session.stet -o tmp/session && tmp/session 10000

The veils with looks are the worst scene here, and a stage gains nothing when every layer changes. The sessions on a stage take 85 MB, however many frames they have. Each row of pixels has a fixed cost, so a canvas that's only a few pixels wide takes far more time and memory than a square one of the same area.

On a stage, moving one garment to another place in the order costs about what dragging it does. If several are reordered in one frame, the garments that they pass may be redrawn too. A placing whose rectangle is wholly off the stage is skipped. A garment that's loaded again is compared with the old one, once for each placing that's on the stage.

### On the web
**Build a web game as Wasm (`--wasm`), and not as a script (`--js`).** Both give the same pixels, but a script is far too slow to play. It can't see that two props share a sprite, so it compares all of their pixels in every frame, even if nothing has changed.

    stet run bench/changes.stet --release --wasm
    stet run bench/session.stet --release --wasm -- 300

These were timed apart from the table above, by `stet run` and not in a browser.

| What was timed | `--wasm` | `--js` |
|-|-:|-:|
| Loading the session's wardrobe | 0.5 s | 8 s |
| 300 frames of the session | 110 ms | 40 s |
| 300 frames of an 8 × 8 bead dragged over 29 veils | 12 ms | 140 s |
| The same, if the veils are only 8 rows high | 11 ms | 2.3 s |
| One frame of the large veils in which nothing changes | 0.005 ms | 0.5 s |
| Bringing the bead to the front of thirty veils | 0.03 ms | 0.6 s |
| Reloading a veil that's placed 3,000 times, all but once off the stage | 2 ms | 22 ms |

## What's proved
These hold for any sizes, pixels, positions and looks.

- **Every pixel of a frame is the plain blend:** the background, and then each garment's pixel in its look, one at a time from back to front. This holds for `compose` and for a stage. So nothing of an earlier frame or an old look is left, and nothing that's off the canvas wraps round onto it.
- Blending two pixels gives, in each channel, exactly what true rounded division would. Nothing carries into the next channel, and the result is never more transparent than the back pixel. `from_straight` rounds exactly too.
- A look does just what the table under "Looks" says, in that order. The dye and the opacity are each rounded exactly. The default look changes nothing.
- Turning highlights on or up makes no colour of a frame darker, and changes no alpha, of the frame or of a garment. So each garment hides just as much as it did.
- A sprite has exactly the pixels of the image or the bytes that it was made from, and draws nothing outside its rectangle.
- No colour is above its alpha, in any Pixel or in a stage's bytes, whatever the looks.
- `Sprite.from_rgba` and `Image.from_rgba` accept exactly the bytes that have a width and a height from 0 to 2^56, the right length, and no colour above its alpha. Otherwise they report the wrong size, or else the first bad pixel. `to_rgba` gives an image's bytes back unchanged.
- The two `from_straight_rgba` calls refuse only a wrong size, and give each pixel as `from_straight` does.
- The two `to_straight_rgba` calls round each colour as the table of calls says. Loading those bytes as straight gives exactly the same frame back.
- `Image.new` makes a transparent image, and a new stage shows just its background. `Image.get` gives the pixel at x and y, or none if that's outside the image.
- No width, height or bytes make loading panic, though a large enough image can still run out of memory.
- Nothing else in the package panics, apart from the caller's mistakes that are listed below. A game that uses it can say `must not panic`.

The claims are at the top of each function. They speak of `stacked` (pixel.stet), which is the plain blend, of `Look.at` (look.stet), which is a pixel of a garment's reworked copy, and of `Sprite.at`, which reads one pixel back out of the spans. Those about loading anything, saving and loading again, and turning up a highlight are in laws/, and the lemmas are in proofs/.

A game proves again whichever claims it relies on, which takes about two minutes the first time. slow/importer.sh does that for a game that calls every function. The gate doesn't run it, so run it from this folder after changing a claim.

## Where the proofs stop
- They're about the source. They trust the compiler, with its vector code, and the standard library, and that work shared among the cores has a plain loop's result.
- They say nothing of time or memory: a claim is about a call that returns.
- They can't tell whether you premultiplied your bytes. `from_rgba` accepts a PNG's if no colour happens to be above its alpha, and its see-through pixels are then drawn too light. Use `from_straight_rgba` for them.
- That `Image.filled_by` puts each pixel at the x and y that it asked for is proved only for the functions that this repository passes to it. A game that relies on it proves it for its own.
- Nothing is proved of what the demo paints or saves, or of the text of a `BadImage`.

## What's only tested
Without its shortcuts the package would still draw the right frames, but slowly, so no proof covers them. Tests check that empty, opaque and repeated stretches are kept as such, and that what's hidden isn't drawn. They also check that a stage leaves alone what can't be seen to change, and that a garment's new place in the order redraws no more than that garment covers. What a look costs in time and memory is only measured, by hand, and so are the web builds.

The compiled code's frames are compared with test/plain.stet, which makes a mirrored, dyed, highlighted and faded copy of each garment, blends one channel at a time, and shares no code with the package. That's done on random scenes with layers over every edge, and on random sessions of moves, swaps, reloads and changes of order or look, up to three columns of tiles wide and three bands high. Straight bytes are compared with it too, in and out, for every colour at every alpha. test/optimized.sh runs the same tests on optimized code.

bench/against_plain.stet makes that comparison at full size. It tries every colour, alpha and backdrop value, and every channel value under every dye value, highlight and opacity. It also tries a few frames each of the doll, the thirty veils and the four sessions. test/full_size.sh runs it as an optimized build, and test/no_avx512.sh as one without AVX-512. The first also checks that a stage and `compose` agree on every byte of the session's first 2,000 frames, with and without looks. Both fail if 300 frames of the doll or the veils take over 30 s. test/small_changes.sh fails if a change in bench/changes.stet takes ten times as long as it should.

## What's checked at run time
These mistakes of a caller's panic:
- Passing `Stage.new`, `Image.new` or `Image.filled_by` a width or a height that's negative or above 2^56.
- Asking for an image of more than 2^48 pixels, or a stage of more than 2^46. Far smaller ones run out of memory.
- Changing the length of `image.pixels`.

## Where things are
| File | What it holds |
|-|-|
| paperdoll.stet | The names that a game imports, with `compose` and its `Layer` |
| pixel.stet, channels.stet | The arithmetic. It scales several channels with one multiplication, and divides by 255 with shifts and adds that round exactly. |
| rgba.stet, straight.stet, image.stet | The rules for raw bytes, the conversions to and from straight ones, and `Image` |
| sprite.stet | How a garment's rows are indexed into spans to skip, copy or blend |
| look.stet, placing.stet | `Look`, and what a `Layer` and a `Prop` have in common |
| tile.stet, piece.stet, visible.stet, blocks.stet | Drawing a few rows at a time: placing the garments, finding what can be seen, and drawing it |
| stage.stet, change.stet | `Stage` and its `Prop`, and how it finds what has changed |
