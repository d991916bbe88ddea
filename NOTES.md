# Notes

## Open questions
- Is a quick web script (`--js`) worth twice the memory in every build? A script can't see that two props share a sprite, so a stage compares their pixels in every frame, which is why rule 14 leaves it out. A digest or a random id could take two different garments for the same one, against rule 1. The one exact way that I found is to keep each garment's pixels again as a text, which a script does compare at once. The package can't tell which build it's in, and in a trial that took the native session from 84 MB to 160 MB, and made its loading at least a fifth slower. So the script stays slow, and README.md tells a web game to use Wasm.

## What must always hold
1. Every pixel of my frame is what I'd get by first making a mirrored, dyed, highlighted and faded copy of each garment, and then blending those copies back to front. All of that is done one channel at a time, with true rounded division.
2. No colour ever exceeds its alpha, or spills into the next channel, whatever the look.
3. An image that I load as premultiplied is refused if it isn't validly so, and a valid one is taken unchanged.
4. I can drag a layer anywhere. The part that's off the canvas is cut away, and never wraps round or crashes the game.
5. Nothing of the last frame shows in the next one, not even a garment's old look. When I take a highlight off, the next frame is exactly as if it had never been on.
6. A few hundred frames of thirty layers on a million pixels take seconds, unless the canvas is only a few pixels wide, or the game is built as a web script.
7. No look is refused, and none alters its garment. A garment with no look is drawn as it is, and as fast as if there were no looks. A frame with no highlight is as fast as if there were no highlights.
8. On a stage, changing one garment's look costs about what dragging it does, and a new highlight about what a new dye does. Memory doesn't grow with the number of looks that I've used.
9. A highlight never makes a pixel of my frame darker, and never changes how much a garment hides.
10. No bytes, width or height that I load can crash my game. I get a valid image or a refusal.
11. When I save a frame as straight bytes and load them again as straight, I get exactly that frame back. A game that never asks for straight bytes pays nothing for them.
12. However garments are reordered or reloaded, a stage shows exactly what a single picture of them would.
13. Moving one garment to any other place in the order costs about what dragging it does. Placings that are wholly off the stage cost next to nothing.
14. Natively and as Wasm, a stage's time for a frame follows what changed, and not the size of the garments that didn't.

## Other rules
- A layer's x and y are its top left corner, in whole pixels from the canvas's top left. x runs right, and y runs down.
- The dye comes first, then the highlight, and then the opacity. The dye and the opacity are each rounded on their own.
- A highlight, from 0 to 255, is added to each of a pixel's premultiplied colours, up to its alpha. It isn't scaled by the alpha, so a veil or a shadow turns white sooner than solid cloth does.
- Each garment is faded on its own, never as a group. The background has no look.
- Mirroring flips the whole image, with its empty margins, before it's clipped. x and y are still the top left corner of the same rectangle.
- The measured session, with every garment dyed and mirrored and the dragged one faded, takes at most three times as long as the plain one.
- A canvas, a stage or a garment may have no width or no height. Nothing is drawn, and it isn't an error.
- In premultiplied bytes, a colour with an alpha of 0, which some programs use for a glow, is refused like any other colour above its alpha. In straight bytes it's an empty pixel.
- Bytes are straight or premultiplied as the caller says, and it's never guessed.
- A stage's size and background are fixed when it's made. It keeps its last frame's garments in memory until the next frame is drawn, apart from those that were wholly off it.
