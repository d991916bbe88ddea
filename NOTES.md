# Notes

## Open questions
- Does "a game written for today's package works unchanged" cover a pattern that lists every field, such as `Prop { sprite, x, y } = prop`? A look is a new field of a Prop and of a Layer, and Stet refuses such a pattern until it ends with `..`. Code that builds, reads or edits them is unaffected. The alternative is a second Prop, Layer, `draw` and `compose`, just for looks.

## What must always hold
1. Every pixel of my frame is what I'd get by first making a mirrored, dyed and faded copy of each garment, and then blending those copies back to front. All of that is done one channel at a time, with true rounded division.
2. No colour ever exceeds its alpha, or spills into the next channel, whatever the look.
3. An image that isn't validly premultiplied is refused, and a valid one is taken unchanged.
4. I can drag a layer anywhere. The part that's off the canvas is cut away, and never wraps round or crashes the game.
5. Nothing of the last frame shows in the next one, not even a garment's old look.
6. A few hundred frames of thirty layers on a million pixels take seconds, unless the canvas is only a few pixels wide.
7. No look is refused, and none alters its garment. A garment with no look is drawn as it is, and as fast as if there were no looks.
8. On a stage, changing one garment's look costs about what dragging it does. Memory doesn't grow with the number of looks that I've used.

## Other rules
- A layer's x and y are its top left corner, in whole pixels from the canvas's top left. x runs right, and y runs down.
- The dye comes first, and the opacity second. Each is rounded on its own.
- Each garment is faded on its own, never as a group. The background has no look.
- Mirroring flips the whole image, with its empty margins, before it's clipped. x and y are still the top left corner of the same rectangle.
- The measured session, with every garment dyed and mirrored and the dragged one faded, takes at most three times as long as the plain one.
- A canvas, a stage or a garment may have no width or no height. Nothing is drawn, and it isn't an error.
- A colour with an alpha of 0, which some programs use for a glow, is refused like any other colour above its alpha.
- Bytes with straight alpha can only be refused if some colour exceeds its alpha. Otherwise they're taken as premultiplied.
- A stage's size and background are fixed when it's made. It keeps its last frame's garments in memory until the next frame is drawn.
