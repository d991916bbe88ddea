# Notes

## What must always hold
1. Every pixel of my frame is what I'd get by first making a mirrored, dyed, highlighted and faded copy of each garment, and then blending those copies back to front. All of that is done one channel at a time, with true rounded division. Nothing of an earlier frame shows, however its garments have since been moved, reordered, reloaded or given another look.
2. No colour ever exceeds its alpha, or spills into the next channel, whatever the look.
3. No bytes, width or height that I load can crash my game. Bytes that I load as premultiplied are refused if they aren't validly so, and valid ones are taken unchanged.
4. I can drag a garment anywhere, and give it any look. The part that's off the canvas is cut away, and never wraps round or crashes the game. No look is refused, or alters the garment itself.
5. A highlight never makes a pixel of my frame darker, and never changes how much a garment hides.
6. When I save a frame as straight bytes and load them again as straight, I get exactly that frame back.
7. A few hundred frames of thirty layers on a million pixels take seconds, unless the canvas is only a few pixels wide, or the game is built as a web script.
8. Natively and as Wasm, a stage's time for a frame follows what changed, and not the size of the garments that didn't. Giving one garment a new look, or any other place in the order, costs about what dragging it does. Placings that are wholly off the stage cost next to nothing.
9. Memory doesn't grow with the number of looks that I've used.

## Other rules
- A highlight isn't scaled by the alpha, so a veil or a shadow turns white sooner than solid cloth does.
- Each garment is faded on its own, never as a group. The background has no look.
- A new highlight costs about what a new dye does.
- The measured session, with every garment dyed and mirrored and the dragged one faded, takes at most three times as long as the plain one.
- A canvas, a stage or a garment may have no width or no height. Nothing is drawn, and it isn't an error.
- In premultiplied bytes, a colour with an alpha of 0, which some programs use for a glow, is refused like any other colour above its alpha. In straight bytes it's an empty pixel.
- Bytes are straight or premultiplied as the caller says, and it's never guessed.
- A stage's size and background are fixed when it's made. It keeps its last frame's garments in memory until the next frame is drawn, apart from those that were wholly off it.
