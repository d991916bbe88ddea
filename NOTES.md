# Notes

## Open questions
- The spec doesn't say what's behind the back layer. Here the caller gives a background colour, which is transparent unless they choose one.
- It says "several channels" to a word. Here it's two to a 32-bit word, which ran about twice as fast as four to a 64-bit word.

## What must always hold
1. Every pixel of my frame is what I'd get by blending one channel at a time, back to front, with true rounded division.
2. No colour ever exceeds its alpha, or spills into the next channel.
3. An image that isn't validly premultiplied is refused, and a valid one is taken unchanged.
4. I can drag a layer anywhere. The part that's off the canvas is cut away, and never wraps round or crashes the game.
5. Nothing of the last frame shows in the next one.
6. A few hundred frames of thirty layers on a million pixels take seconds.
