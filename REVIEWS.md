# Reviews

## 2027-01-06, at 9df5170
No bug found.

### What I tried
I called the package from games that added it with `stet add`.
- 4,025 random sessions of 25 frames, comparing a stage and `compose` with a model of my own. They had sizes on each side of a block, a strip and a band, up to about 45 layers, positions out to Int's limits, and every part of a look. They also had duplicate props, garments that were equal or a pixel apart, and stages that were copied and brought back. Most ran optimized, with or without AVX-512, and the rest with `--min`, with `--dev` or as JavaScript. 600 ran as tasks. No ARM or Wasm build was run.
- Bad pixels planted at known places, sizes whose product overflows, and empty images of 0 × 2^56 and 2^56 × 0.
- The last pixel of a 33,000 × 33,000 stage, image and garment, which is past 2^32 bytes.
- A garment replaced while a stage still held it, and a stage's own frame drawn back onto it.
- Times for other canvas shapes, for 100,000 props, and for a new dye against a new highlight. The session's looks take about twice as long as its plain frames, and memory is 84 MB after 10,000 pulses and after 100,000.
- README.md's two examples, the demo and its picture, slow/importer.sh, `stet prove deps`, and a release of a game that says `must not panic`.

### For the owner to decide
These all do what README.md or NOTES.md says, but could hurt a user.
1. **A highlight turns a faint shadow into a glow,** since it isn't scaled by the alpha. On a grey of 128, the shadow (0, 0, 0, 40) gives 108, and with highlight 40 it gives 148. Solid black gives 40, so a dark garment with a soft edge gets a rim that's lighter than both it and the background. The ticket's case 4 asks for the unscaled sum.
2. **A highlight stops at the pixel's alpha, where the ticket says 255.** (100, 50, 0, 128) with highlight 40 gives (128, 90, 40, 128). This is the open question in NOTES.md. I'd keep it, since SPEC.md forbids a colour above its alpha.
3. **A PNG's straight bytes are taken without warning if they're dark enough,** and are drawn too light. On a grey of 128, straight (100, 50, 0, 128) gives (164, 114, 64, 255), where `Pixel.from_straight` leads to (114, 89, 64, 255). No test of the bytes could tell, but there's also no call that loads a whole image of straight bytes.
4. **A very narrow canvas takes more than "seconds".** Thirty veils of 1 × 1,000,000 took 0.28 s a frame, which is over 80 s for 300 frames. At 16 × 62,500 it was 33 ms. A dressing game is unlikely to meet this.
5. **README.md's "worst scene" is the worst only without looks.** Its thirty veils took 6 ms a frame here, and 15 ms when each had all four parts of a look. 300 frames still take seconds.

## 2027-01-06, a second review, at 2663afe
One bug found, in speed alone, and only in a game that's built as JavaScript. I saw no wrong pixel.

### The bug: as JavaScript, a stage is slow even when little or nothing changes
- **Input.** On a 1000 × 1000 stage, draw 29 veils of that size, each frozen once. Veil k's pixel at x and y is `Pixel.from_straight(u8.wrap(x + k), u8.wrap(y), 0, 100)`. Then draw 300 frames of the same props, with an 8 × 8 bead in front of them at x = 0, 1, 2 and so on. Run it with `stet run FILE --release --js`.
- **The right answer.** The 300 frames take a second or so. NOTES.md's rule 6 promises seconds, and README.md says that a stage redraws only what has changed. With veils of 1000 × 8, where just the same pixels change, they take 0.9 s as JavaScript.
- **What it did.** They took 89 s, not counting the first frame. A frame in which nothing changed took 0.25 s. As native code or Wasm, the 300 frames take about 0.02 s, and an unchanged frame under 0.01 ms.

The project's own session shows it too. `stet run bench/session.stet --js -- 300` takes 40 s on a stage, and 41 s by `compose`.

### What I tried
I looked where the first review didn't, mostly from a game that added the package.
- Exhaustive sweeps of a stage and `compose` against a model of my own, with and without AVX-512, and as Wasm. They covered every row of five blocks of seven kinds, and garments of six widths from 1,007 to 3,030, each at every x and in four looks. They also covered all 160,000 changes between outfits of up to three props, out of seven.
- The measured session's frames as Wasm, on one core and under valgrind, and the demo's picture as JavaScript. All match the usual build's.
- The session before and after the highlight was added (a529d50), plain and with looks. Its first 2,000 frames are the same, and it's as fast.
- A deadline that passes in the middle of a draw, and a task that's stopped in the middle of one.
- Forging a Pixel, or changing a stage's size or bytes, which don't compile. Cutting short or swapping an image's pixels panics, as README.md says.
- A bad last pixel in a 4000 × 4000 garment, which is named in 29 ms.
- Three demos at once, and the demo where doll.bmp is a folder or a link.

One thing is unexplained. The session's WASI build crashed node 22 itself, with a segmentation fault. The same file gives the right frames with node's `--no-turbo-fast-api-calls`, and `stet run --wasm` works, so I suspect node and haven't counted it.

### For the owner to decide
1. **Is JavaScript meant to be supported?** No document rules it out, and a dressing game may well be a web page. Apart from the bug, the first frame of those veils takes 16 s, and the demo's 300 frames take 31 s, against 0.06 s natively. As Wasm, 300 frames of the session take under a second. README.md could tell a web game to use Wasm.
2. **A frame's bytes are premultiplied, and no call makes them straight.** A half-clear white veil on the default background gives (128, 128, 128, 128), which in a PNG means grey. An opaque background avoids it.
3. **A negative size from a damaged file ends the game.** `Sprite.from_rgba` with a width and height of -1 panics, where other wrong sizes fail with `:wrong_size`. README.md says to check them first.
4. **Very faint layers can vanish,** since SPEC.md has each blend rounded. Thirty shadows of (0, 0, 0, 1) leave a channel of 127 as it was. Flattened into one garment first, they make it 112.
5. **Two small changes cost a whole frame or more, even natively.** Moving a bead from behind thirty veils to the front takes 4.6 ms, as long as moving them all. Replacing the veils with equal ones, as reloading a wardrobe does, takes 24 ms for that frame. Reloading one veil that's placed 3,000 times, all but once off the stage, takes 0.8 s.
