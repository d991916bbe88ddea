# Notes

## Open questions
- The spec doesn't say what's behind the back layer. Here the caller gives a background colour, which is transparent unless they choose one.
- It says "several channels" to a word. Here it's two to a 32-bit word, which ran about twice as fast as four to a 64-bit word.
- It says that the whole outfit has to be redrawn at each drag. Here that's taken to be about the result: a stage redraws only what can have changed, and gives the same pixels. `compose` still redraws everything.
- It asks for speed on "a million-pixel canvas", and gives no shape. Here that's taken to be a doll's, such as 1000 × 1000. On a canvas a few pixels wide, with layers as tall as it, a few hundred frames can take minutes. Mending that would take a second layout for narrow sprites.

## What must always hold
1. Every pixel of my frame is what I'd get by blending one channel at a time, back to front, with true rounded division.
2. No colour ever exceeds its alpha, or spills into the next channel.
3. An image that isn't validly premultiplied is refused, and a valid one is taken unchanged.
4. I can drag a layer anywhere. The part that's off the canvas is cut away, and never wraps round or crashes the game.
5. Nothing of the last frame shows in the next one.
6. A few hundred frames of thirty layers on a million pixels take seconds, unless the canvas is only a few pixels wide.

## Other rules
- A layer's x and y are its top left corner, in whole pixels from the canvas's top left. x runs right, and y runs down.
- A canvas, a stage or a garment may have no width or no height. Nothing is drawn, and it isn't an error.
- A colour with an alpha of 0, which some programs use for a glow, is refused like any other colour above its alpha.
- Bytes with straight alpha can only be refused if some colour exceeds its alpha. Otherwise they're taken as premultiplied.
- A stage's size and background are fixed when it's made. It keeps its last frame's garments in memory until the next frame is drawn.
