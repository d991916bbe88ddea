import random
import ./helpers { blue, patch, pixel_from, red, sketch }
import ./image { Image }
import ./scenes {
  prop_of, random_large_size, random_look, random_rgba, random_sheet, random_size, sprite_of,
}
import ./test/plain

test "a stage shows its background until it has props, and again when they're gone" {
  var stage = Stage.new(2, 2, blue)
  expect sketch(stage.rgba(), stage.width) == "BB BB"
  stage.draw([Prop { sprite: patch(1, 1, red), x: 1 }])
  expect sketch(stage.rgba(), stage.width) == "BR BB"
  stage.draw([])
  expect sketch(stage.rgba(), stage.width) == "BB BB"
}

test "a dragged hat leaves no trail, however far it goes" {
  hat = patch(2, 2, red)
  var stage = Stage.new(3, 3)
  for (x, y, expected) in [
    (-1, -1, "R.. ... ..."),
    (Int.min_value(), 0, "... ... ..."),
    (2, -1, "..R ... ..."),
    (2, 2, "... ... ..R"),
    (0, Int.max_value(), "... ... ..."),
    (-1, 1, "... R.. R.."),
  ] {
    stage.draw([Prop { sprite: hat, x, y }])
    expect sketch(stage.rgba(), stage.width) == expected
  }
}

test "a change of order is drawn, though nothing moved" {
  (coat, scarf) = (Prop { sprite: patch(32, 1, red) }, Prop { sprite: patch(32, 1, blue) })
  var stage = Stage.new(3, 1)
  stage.draw([coat, scarf])
  stage.draw([scarf, coat])
  expect sketch(stage.rgba(), stage.width) == "RRR"
}

test "the same placing is blended as many times as it's listed" {
  shade = Prop { sprite: patch(1, 1, pixel_from([50, 0, 0, 100])) }
  var stage = Stage.new(1, 1)
  for (count, expected) in [(3, [u8(99), 0, 0, 198]), (2, [80, 0, 0, 161]), (1, [50, 0, 0, 100])] {
    stage.draw(List.filled(count, shade))
    expect stage.rgba() == expected
  }
}

test "drawing on a copy of a stage leaves the first as it was" {
  var stage = Stage.new(1, 1, pixel_from([0, 0, 100, 100]))
  stage.draw([Prop { sprite: patch(1, 1, pixel_from([64, 0, 0, 64])) }])
  var other = copy stage
  other.draw([])
  expect other.rgba() == [0, 0, 100, 100]
  expect stage.rgba() == [64, 0, 75, 139] and stage.to_straight_rgba() == [117, 0, 138, 139]
}

test "a garment that differs from the last only in its last pixel is drawn" {
  var sash = [u8(10), 20, 30, 255].repeat(1030), stage = Stage.new(1030, 1)
  stage.draw([Prop { sprite: Frozen.of(Sprite.from_rgba(1030, 1, sash)) }])
  sash[4 * 1029 + 2] = 31
  stage.draw([Prop { sprite: Frozen.of(Sprite.from_rgba(1030, 1, sash)) }])
  expect stage.rgba()[4 * 1028..] == [10, 20, 30, 255, 10, 20, 31, 255]
}

test "a stage may have no pixels" {
  (width, height) = each((0, 0), (0, 1 << 50), (1 << 50, 0))
  var stage = Stage.new(width, height)
  stage.draw([Prop { sprite: patch(1, 1, red) }])
  expect stage.rgba().is_empty()
}

// No pixel that's drawn can be this one, which has a colour above its alpha.
const mark: [u8; 4] = [7, 7, 7, 0]

// Draws these props. Returns the pixels that were written, with the mark in place of all others.
fn Stage.redrawn(edit self, props: [Prop]) -> List<u8> {
  var marked = Stage { ..self, bytes: mark.repeat(@width * @height) }
  marked.draw(props)
  @draw(props)
  marked.bytes
}

// Draws these props, and returns how many blocks that wrote.
fn Stage.count_redrawn(edit self, props: [Prop]) -> Int {
  pixels = @redrawn(props)
  pixels.chunks(4 * @width)
    .list()
    .sum(row => row.chunks(4 * block_size).list().count(block => block[..4] != mark))
}

test "only what can be seen to change is redrawn" {
  (hat, screen) = (patch(16, 1, red), Prop { sprite: patch(16, 1, blue), x: 32 })
  var stage = Stage.new(64, 1)
  stage.draw([Prop { sprite: hat, x: 16 }, screen])
  pixels = stage.redrawn([Prop { sprite: hat, x: 32 }, screen])
  expect pixels.chunks(4 * 16).map(block => block[0]) == [7, 0, 7, 7]
}

test "a new look redraws only where its garment was or is, and the same look nothing" {
  hat = Frozen.of(Sprite.new(Image.filled_by(48, 1, (x, _) => if x < 16 {
    red
  } else {
    Pixel.transparent()
  })))

  (look, expected) = each(
    (Look { dye: [9, 9, 9] }, [7, 7, 7, 7]),
    (Look { dye: [8, 9, 9] }, [8, 7, 7, 7]),
    (Look { dye: [9, 9, 9], highlight: 3 }, [12, 7, 7, 7]),
    (Look { opacity: 5 }, [5, 7, 7, 7]),
    (Look { is_mirrored: true }, [0, 7, 255, 7]),
  )

  var stage = Stage.new(64, 1)
  stage.draw([Prop { sprite: hat, look: Look { dye: [9, 9, 9] } }])
  pixels = stage.redrawn([Prop { sprite: hat, look }])
  expect pixels.chunks(4 * 16).map(block => Int(block[0])) == expected
}

test "a drag redraws only the blocks near what was dragged, in its own rows" (seed: Int) {
  var rng = random.new(seed)
  (width, height) = random_size(edit rng)
  sheets = List.filled_by(1 + rng.below(5), _ => random_sheet(edit rng, width, height))
  var props = sheets.map(sheet => Prop { ..prop_of(sheet, sprite_of(sheet)), look: Look {} })
  var stage = Stage.new(width, height)
  stage.draw(props)

  depth = rng.below(props.size)
  sheet = sheets[depth]
  props[depth].x += rng.between(-20, 20)
  props[depth].y += rng.between(-2, 2)
  pixels = stage.redrawn(props)

  // A pixel's block of the sprite may lie across two of the stage's.
  garment = Image.from_rgba(sheet.width, sheet.height, sheet.rgba)
  places = [(sheet.x, sheet.y), (props[depth].x, props[depth].y)]
  for i, found in pixels.chunks(4).list() {
    (x, y) = (i % width, i / width)
    expect found == mark or places.any(((left, top)) => has_ink_near(garment, x - left, y - top))
  }
}

fn has_ink_near(garment: Image, x: Int, y: Int) -> Bool {
  for near in x - 2 * (block_size - 1)..=x + 2 * (block_size - 1) {
    if garment.get(near, y) is some(pixel) and pixel.alpha() > 0 { return true }
  }

  false
}

// Garments of all sizes, of which no two are placed alike. Some are mostly or wholly off the stage.
fn random_props(edit rng: random.Rng, count: Size, width: Size, height: Size) -> List<Prop> {
  List.filled_by(count, k => {
    sheet = random_sheet(edit rng, width, height)
    var prop = prop_of(sheet, sprite_of(sheet))
    prop.look.highlight = u8(k)
    prop
  })
}

test "a highlight darkens nothing, hides no more or less, and leaves no trace" (seed: Int) {
  var rng = random.new(seed)
  (width, height) = random_size(edit rng)
  var props = random_props(edit rng, 1 + rng.below(5), width, height)
  for edit prop in props { prop.look.highlight = 0 }

  background = random_rgba(edit rng, rng.below(256))
  var stage = Stage.new(width, height, pixel_from(background))
  stage.draw(props)
  unlit = copy stage.rgba()

  var lit = copy props
  lit[rng.below(lit.size)].look.highlight = u8(rng.between(1, 255))
  stage.draw(lit)
  for i, byte in stage.rgba() {
    expect if i % 4 == 3 { byte == unlit[i] } else { byte >= unlit[i] }
  }

  stage.draw(props)
  expect stage.rgba() == unlit
}

// The plain version draws the sheet, and the stage draws the sprite that was made of it.
data Worn { sheet: plain.Sheet, sprite: Frozen<Sprite> }

// What a player can do to a garment that's being worn.
type Move =
  | take_off
  | swap_depths
  | new_depth
  | copy_another
  | reload
  | jump
  | drag
  | new_look
  | new_dye
  | new_opacity
  | new_highlight
  | mirror

// Puts on a new garment, or makes a move with one that's worn. A drag is the likeliest move.
fn play(edit rng: random.Rng, edit outfit: List<Worn>, stage: Stage) {
  depth = rng.below(outfit.size + 1)
  if depth == outfit.size or rng.below(5) == 0 {
    sheet = random_sheet(edit rng, stage.width, stage.height)
    outfit.insert(depth, Worn { sheet, sprite: sprite_of(sheet) })
    return
  }

  moves = Move.all[..] + [Move.drag, Move.drag]
  match moves[rng.below(moves.size)] {
    :take_off => _ = outfit.remove(depth)
    :swap_depths => outfit.swap(depth, rng.below(outfit.size))
    :new_depth => {
      moved = outfit.remove(depth)
      outfit.insert(rng.below(outfit.size + 1), moved)
    }
    :copy_another => outfit[depth] = copy outfit[rng.below(outfit.size)]
    :reload => outfit[depth].sprite = sprite_of(outfit[depth].sheet)
    :jump => {
      edit sheet = outfit[depth].sheet
      sheet.x = rng.below(stage.width) - sheet.width / 2
      sheet.y = rng.below(stage.height) - sheet.height / 2
    }
    :drag => {
      outfit[depth].sheet.x += rng.between(-20, 20)
      outfit[depth].sheet.y += rng.between(-2, 2)
    }
    :new_look => outfit[depth].sheet.look = random_look(edit rng)
    :new_dye => outfit[depth].sheet.look.dye[rng.below(3)] = u8(rng.below(256))
    :new_opacity => outfit[depth].sheet.look.opacity = [u8(0), 128, 254, 255][rng.below(4)]
    :new_highlight => outfit[depth].sheet.look.highlight = [u8(0), 0, 1, 60, 255][rng.below(5)]
    :mirror => outfit[depth].sheet.look.is_mirrored = not outfit[depth].sheet.look.is_mirrored
  }
}

test "every frame of a session equals the plain version's" (seed: Int) {
  var rng = random.new(seed)
  (width, height) = random_size(edit rng)
  check_session(edit rng, width, height)
}

test "a session on several columns and several bands equals the plain version's" (seed: Int) {
  set_time_limit(120s)
  var rng = random.new(seed)
  (width, height) = random_large_size(edit rng)
  check_session(edit rng, width, height)
}

fn check_session(edit rng: random.Rng, width: Size, height: Size) {
  var outfit = List<Worn>()
  background = random_rgba(edit rng, rng.below(256))
  var stage = Stage.new(width, height, pixel_from(background))
  for frame in 0..8 {
    for _ in 0..if frame == 0 { 8 } else { [0, 1, 1, 1, 2, 3][rng.below(6)] } {
      play(edit rng, edit outfit, stage)
    }

    stage.draw(outfit.map(worn => prop_of(worn.sheet, worn.sprite)))
    expect stage.rgba() == plain.compose(width, height, background, outfit.map(worn => worn.sheet))
  }
}

fn veil(k: u8, width: u8, height: u8) -> Frozen<Sprite> {
  Frozen.of(Sprite.new(Image.filled_by(width, height, (x, y) => {
    Pixel.from_straight(u8.wrap(x + k), u8.wrap(y), 0, 100)
  })))
}

test "a bead that's brought through thirty veils is all that's redrawn" {
  bead = Prop { sprite: patch(8, 8, blue) }
  veils = List.filled_by(30, k => Prop { sprite: veil(u8(k), 64, 12) })
  var stage = Stage.new(64, 12)
  stage.draw([bead] + veils)
  for (depth, corner) in [
    (30, [u8(0), 0, 255, 255]),
    (29, [11, 0, 155, 255]),
    (30, [0, 0, 255, 255]),
    (0, [27, 0, 1, 255]),
  ] {
    expect stage.count_redrawn(veils[..depth] + [bead] + veils[depth..]) == 8
    expect stage.rgba()[..4] == corner and stage.rgba()[4 * 8..4 * 9] == [36, 0, 0, 254]
  }
}

// How many of the stage's blocks these props lie on.
fn Stage.footprint(self, props: [Prop]) -> Int {
  var empty = Stage.new(@width, @height)
  empty.count_redrawn(props)
}

test "a garment's new place in the order costs no more than dragging it" (seed: Int) {
  var rng = random.new(seed)
  (width, height) = random_size(edit rng)
  var props = random_props(edit rng, 2 + rng.below(7), width, height)
  var stage = Stage.new(width, height)
  stage.draw(props)
  for _ in 0..6 {
    (old_depth, depth) = (rng.below(props.size), rng.below(props.size))
    moved = props.remove(old_depth)
    props.insert(depth, moved)
    var allowed = stage.footprint([moved])

    // It, or any other, may be dragged in the same frame.
    if rng.below(2) == 0 {
      dragged_depth = rng.below(props.size)
      edit dragged = props[dragged_depth]
      dragging = stage.footprint([dragged, Prop { ..dragged, x: dragged.x + 9 }])

      // Another's blocks may be counted against the cheaper of two ways to pair the rest.
      allowed += if dragged_depth == depth { dragging } else { 2 * dragging }
      dragged.x += 9
    }

    expect stage.count_redrawn(props) <= allowed
  }
}

test "when two large neighbours change places, the one that's less on the stage is redrawn" {
  large = Prop { sprite: veil(0, 255, 40) }
  smaller = Prop { sprite: veil(1, 255, 255), x: each(-20, 20) }
  pair = each([large, smaller], [smaller, large])
  var stage = Stage.new(255, 40)
  stage.draw(pair)
  expect stage.count_redrawn(pair.reversed()) == stage.footprint([smaller])
}

test "still veils aren't redrawn when any number of beads behind them change, go or come" {
  (bead, veils) = (patch(8, 8, blue), List.filled_by(3, k => Prop { sprite: veil(u8(k), 64, 12) }))
  (was, now) = (each(0, 1, 2, 40), each(0, 1, 2, 40))
  var stage = Stage.new(64, 12)
  stage.draw(List.filled(was, Prop { sprite: bead }) + veils + [Prop { sprite: bead, x: 2 }])
  beads = List.filled(now, Prop { sprite: bead, x: 1 })

  // The beads' eight rows lie across the same two blocks.
  expect stage.count_redrawn(beads + veils + [Prop { sprite: bead, x: 3 }]) == 8 * 2
}

test "placings that are off the stage may come, go or change, and nothing is redrawn" (seed: Int) {
  var rng = random.new(seed)
  (width, height) = random_size(edit rng)
  outfit = random_props(edit rng, 1 + rng.below(5), width, height)
  var stage = Stage.new(width, height)
  stage.draw(outfit)
  for _ in 0..4 {
    var props = copy outfit
    for _ in 0..rng.below(20) {
      var spare = outfit[rng.below(outfit.size)]
      match rng.below(4) {
        0 => spare.x = -spare.sprite.width - rng.below(2)
        1 => spare.x = width + rng.below(2)
        2 => spare.y = -spare.sprite.height - rng.below(2)
        else => spare.y = height + rng.below(2)
      }

      props.insert(rng.below(props.size + 1), spare)
    }

    expect stage.count_redrawn(props) == 0
  }
}

test "still veils aren't redrawn when a bead changes its place as another moves, goes or comes" {
  bead = Prop { sprite: patch(8, 8, blue) }
  veils = List.filled_by(3, k => Prop { sprite: veil(u8(k), 64, 12) })
  (other_was, other_now) = each((0, 16), (16, 64), (64, 16))
  (bead_was, bead_now, other_depth) = (each(0..=4), each(0..=4), each(0..=3))
  [before, after] = [(bead_was, other_was), (bead_now, other_now)].map(((depth, x)) => {
    var props = copy veils
    props.insert(other_depth, Prop { sprite: patch(8, 8, red), x })
    props.insert(depth, bead)
    props
  }) else panic("there are two frames")

  var stage = Stage.new(64, 12)
  stage.draw(before)
  expect stage.count_redrawn(after) <= 8 * 2
}
