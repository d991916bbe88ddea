// No width, height or bytes can make loading panic.

import ../image { Image }
import ../sprite { Sprite }

// Loads whatever a file says, as a game would. A loader's own `never panics` only covers what its
// parameters' types let in.
pub fn load_anything(width: Int, height: Int, bytes: [u8]) {
  claim never panics

  _ = Image.from_rgba(width, height, bytes) catch _ {}
  _ = Sprite.from_rgba(width, height, bytes) catch _ {}
  _ = Image.from_straight_rgba(width, height, bytes) catch _ {}
  _ = Sprite.from_straight_rgba(width, height, bytes) catch _ {}
}
