# Reviews

## 2027-01-06, at 9df5170
No bug found.

### What I tried
I called the package from games that added it with `stet add`.
- 4,025 random sessions of 25 frames, comparing a stage and `compose` with a model of my own. They had sizes on each side of a block, a strip and a band, up to about 45 layers, positions out to Int's limits, and every part of a look. They also had duplicate props, garments that were equal or a pixel apart, and stages that were copied and brought back. Most ran optimized, with or without AVX-512, and the rest with `--min`, with `--dev` or as JavaScript. 600 ran as tasks. No ARM or Wasm build was run.
- Bad pixels planted at known places, sizes whose product overflows, and empty images of 0 × 2^56 and 2^56 × 0.
- The last pixel of a 33,000 × 33,000 stage, image and garment, which is past 2^32 bytes.
- A garment replaced while a stage still held it, and a stage's own frame drawn back onto it.
- Times for other canvas shapes, for 100,000 props, and for a new dye against a new highlight. The session's looks take about twice as long as its plain frames, and memory is 84 MB after 10,000 pulses and after 100,000.
- README.md's two examples, the demo and its picture, slow/importer.sh, `stet prove deps`, and a release of a game that says `must not panic`.

### For the owner to decide
These all do what README.md or NOTES.md says, but could hurt a user.
1. **A highlight turns a faint shadow into a glow,** since it isn't scaled by the alpha. On a grey of 128, the shadow (0, 0, 0, 40) gives 108, and with highlight 40 it gives 148. Solid black gives 40, so a dark garment with a soft edge gets a rim that's lighter than both it and the background. The ticket's case 4 asks for the unscaled sum.
2. **A highlight stops at the pixel's alpha, where the ticket says 255.** (100, 50, 0, 128) with highlight 40 gives (128, 90, 40, 128). This is the open question in NOTES.md. I'd keep it, since SPEC.md forbids a colour above its alpha.
3. **A PNG's straight bytes are taken without warning if they're dark enough,** and are drawn too light. On a grey of 128, straight (100, 50, 0, 128) gives (164, 114, 64, 255), where `Pixel.from_straight` leads to (114, 89, 64, 255). No test of the bytes could tell, but there's also no call that loads a whole image of straight bytes.
4. **A very narrow canvas takes more than "seconds".** Thirty veils of 1 × 1,000,000 took 0.28 s a frame, which is over 80 s for 300 frames. At 16 × 62,500 it was 33 ms. A dressing game is unlikely to meet this.
5. **README.md's "worst scene" is the worst only without looks.** Its thirty veils took 6 ms a frame here, and 15 ms when each had all four parts of a look. 300 frames still take seconds.
