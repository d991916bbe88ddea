// Times small changes among large veils that keep still, and checks a few of their pixels.
//
//     changes [check]
//
// With `check`, it fails if a change takes far longer than one that it should be as quick as.

import paperdoll { Image, Pixel, Prop, Sprite, Stage }

const side = 1000

data Mismatch { x: Int, y: Int }
data TooSlow { scene: Text }

fn main() {
  blue = Pixel.from_straight(0, 0, 255)
  bead = Prop { sprite: Frozen.of(Sprite.new(Image.filled_by(8, 8, (_, _) => blue))) }
  veils = List.filled_by(30, k => veil(k, side))

  over_ribbons = drag("over 29 veils of 8 rows", bead, List.filled_by(29, k => veil(k, 8)))
  dragging = drag("over 29 veils", bead, veils[..29])
  compare("dragging", dragging, over_ribbons)
  compare("bringing to the front", reorder(bead, veils, 0, 30), dragging)
  compare("passing a neighbour", reorder(bead, veils, 30, 29), dragging)
  compare("reloading", reload(3000), reload(1))
}

fn veil(k: Size, height: Size) -> Prop {
  image =
    Image.filled_by(side, height, (x, y) => Pixel.from_straight(u8.wrap(x + k), u8.wrap(y), 0, 100))
  Prop { sprite: Frozen.of(Sprite.new(image)) }
}

fn drag(scene: Str, bead: Prop, veils: [Prop]) -> Duration {
  var stage = Stage.new(side, side)
  stage.draw(veils)
  quickest = play(edit stage, "a bead is dragged {scene}", 300, x => veils + [Prop { ..bead, x }])
  check_pixel(stage, 298, 0, [68, 0, 0, 254])
  check_pixel(stage, 299, 0, [0, 0, 255, 255])
  check_pixel(stage, 306, 0, [0, 0, 255, 255])
  check_pixel(stage, 307, 0, [78, 0, 0, 254])
  _ = play(edit stage, "nothing changes {scene}", 20, _ => veils + [Prop { ..bead, x: 299 }])
  quickest
}

// Moves the bead back and forth between two depths, and leaves it at the second.
fn reorder(bead: Prop, veils: [Prop], first: Size, second: Size) -> Duration {
  outfits = [first, second].map(depth => veils[..depth] + [bead] + veils[depth..])
  var stage = Stage.new(side, side)
  stage.draw(outfits[0])
  quickest = play(
    edit stage,
    "a bead goes between depths {first} and {second}",
    21,
    frame => outfits[1 - frame % 2],
  )
  check_pixel(stage, 0, 0, if second == 30 { [0, 0, 255, 255] } else { [11, 0, 155, 255] })
  check_pixel(stage, 8, 0, [36, 0, 0, 254])
  quickest
}

// Loads a veil again for each frame. It's placed this many times, all but once off the stage.
fn reload(count: Size) -> Duration {
  var stage = Stage.new(side, side)
  stage.draw(placings(count))
  check_pixel(stage, 255, 255, [100, 100, 0, 100])
  quickest = play(
    edit stage,
    "a veil with {count.with_noun("placing", "placings")} is reloaded",
    5,
    _ => placings(count),
  )
  check_pixel(stage, 255, 255, [100, 100, 0, 100])
  quickest
}

fn placings(count: Size) -> List<Prop> {
  loaded = veil(0, side)
  List.filled_by(count, k => Prop { ..loaded, x: 5000 * k })
}

// Returns the time of the quickest frame, which a busy machine alters least.
fn play(edit stage: Stage, scene: Str, frames: Size, props_of: fn(Int) -> List<Prop>) -> Duration {
  times = List.filled_by(frames, frame => {
    props = props_of(frame)
    start = Clock.monotonic()
    stage.draw(props)
    Clock.monotonic() - start
  })

  Console.print("{scene}: {frames} frames in {times.sum()}")
  times.min() else panic("there's at least one frame")
}

fn check_pixel(stage: Stage, x: Size, y: Size, expected: [u8; 4]) {
  if stage.rgba().chunk(y * side + x, 4) != expected { fail Mismatch { x, y } }
}

// Each of the slips that this is meant to catch costs a hundred times as much, or more.
fn compare(scene: Str, time: Duration, like: Duration) {
  if Env.args().any(arg => arg == "check") and time > like * 10 { fail TooSlow { scene } }
}
