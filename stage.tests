import random
import ./helpers { blue, patch, pixel_from, red, sketch }
import ./image { Image }
import ./scenes { look_of, random_large_size, random_look, random_rgba, random_sheet, random_size }
import ./test/plain

test "a stage shows its background until it has props, and again when they're gone" {
  var stage = Stage.new(2, 2, blue)
  expect sketch(stage.rgba(), stage.width) == "BB BB"
  stage.draw([Prop { sprite: patch(1, 1, red), x: 1 }])
  expect sketch(stage.rgba(), stage.width) == "BR BB"
  stage.draw([])
  expect sketch(stage.rgba(), stage.width) == "BB BB"
}

test "a dragged hat leaves no trail, however far it goes" {
  hat = patch(2, 2, red)
  var stage = Stage.new(3, 3)
  for (x, y, expected) in [
    (-1, -1, "R.. ... ..."),
    (Int.min_value(), 0, "... ... ..."),
    (2, -1, "..R ... ..."),
    (2, 2, "... ... ..R"),
    (0, Int.max_value(), "... ... ..."),
    (-1, 1, "... R.. R.."),
  ] {
    stage.draw([Prop { sprite: hat, x, y }])
    expect sketch(stage.rgba(), stage.width) == expected
  }
}

test "a change of order is drawn, though nothing moved" {
  (coat, scarf) = (Prop { sprite: patch(32, 1, red) }, Prop { sprite: patch(32, 1, blue) })
  var stage = Stage.new(3, 1)
  stage.draw([coat, scarf])
  stage.draw([scarf, coat])
  expect sketch(stage.rgba(), stage.width) == "RRR"
}

test "a stage may have no pixels" {
  (width, height) = each((0, 0), (0, 1 << 50), (1 << 50, 0))
  var stage = Stage.new(width, height)
  stage.draw([Prop { sprite: patch(1, 1, red) }])
  expect stage.rgba().is_empty()
}

test "only what can be seen to change is redrawn" {
  (hat, screen) = (patch(16, 1, red), Prop { sprite: patch(16, 1, blue), x: 32 })
  var stage = Stage.new(64, 1)
  stage.draw([Prop { sprite: hat, x: 16 }, screen])

  // What's redrawn loses this mark.
  stage.bytes = List.filled(4 * 64, u8(7))
  stage.draw([Prop { sprite: hat, x: 32 }, screen])
  expect stage.rgba().chunks(4 * 16).map(block => block[0]) == [7, 0, 7, 7]
}

test "a new look redraws only where its garment was or is, and the same look nothing" {
  hat = Frozen.of(Sprite.new(Image.filled_by(48, 1, (x, _) => if x < 16 {
    red
  } else {
    Pixel.transparent()
  })))

  (look, expected) = each(
    (Look { dye: [9, 9, 9] }, [7, 7, 7, 7]),
    (Look { dye: [8, 9, 9] }, [8, 7, 7, 7]),
    (Look { dye: [9, 9, 9], highlight: 3 }, [12, 7, 7, 7]),
    (Look { opacity: 5 }, [5, 7, 7, 7]),
    (Look { is_mirrored: true }, [0, 7, 255, 7]),
  )

  var stage = Stage.new(64, 1)
  stage.draw([Prop { sprite: hat, look: Look { dye: [9, 9, 9] } }])

  // What's redrawn loses this mark.
  stage.bytes = List.filled(4 * 64, u8(7))
  stage.draw([Prop { sprite: hat, look }])
  expect stage.rgba().chunks(4 * 16).map(block => Int(block[0])) == expected
}

test "a drag redraws only the blocks near what was dragged, in its own rows" (seed: Int) {
  var rng = random.new(seed)
  (width, height) = random_size(edit rng)
  sheets = List.filled_by(1 + rng.below(5), _ => random_sheet(edit rng, width, height))
  var props = sheets.map(sheet => Prop {
    sprite: Frozen.of(Sprite.from_rgba(sheet.width, sheet.height, sheet.rgba)),
    x: sheet.x,
    y: sheet.y,
  })

  var stage = Stage.new(width, height)
  stage.draw(props)

  // No pixel that's drawn can be this one, which has a colour above its alpha.
  mark: [u8; 4] = [7, 7, 7, 0]
  stage.bytes = mark.repeat(width * height)
  depth = rng.below(props.size)
  sheet = sheets[depth]
  props[depth].x += rng.between(-20, 20)
  props[depth].y += rng.between(-2, 2)
  stage.draw(props)

  // A pixel's block of the sprite may lie across two of the stage's.
  garment = Image.from_rgba(sheet.width, sheet.height, sheet.rgba)
  places = [(sheet.x, sheet.y), (props[depth].x, props[depth].y)]
  for i, found in stage.rgba().chunks(4).list() {
    (x, y) = (i % width, i / width)
    expect found == mark or places.any(((left, top)) => has_ink_near(garment, x - left, y - top))
  }
}

fn has_ink_near(garment: Image, x: Int, y: Int) -> Bool {
  for near in x - 2 * (block_size - 1)..=x + 2 * (block_size - 1) {
    if garment.get(near, y) is some(pixel) and pixel.alpha() > 0 { return true }
  }

  false
}

test "a highlight darkens nothing, hides no more or less, and leaves no trace" (seed: Int) {
  var rng = random.new(seed)
  (width, height) = random_size(edit rng)
  sheets = List.filled_by(1 + rng.below(5), _ => random_sheet(edit rng, width, height))
  props = sheets.map(sheet => Prop {
    sprite: Frozen.of(Sprite.from_rgba(sheet.width, sheet.height, sheet.rgba)),
    x: sheet.x,
    y: sheet.y,
    look: Look { ..look_of(sheet), highlight: 0 },
  })

  background = random_rgba(edit rng, rng.below(256))
  var stage = Stage.new(width, height, pixel_from(background))
  stage.draw(props)
  unlit = copy stage.rgba()

  var lit = copy props
  lit[rng.below(lit.size)].look.highlight = u8(rng.between(1, 255))
  stage.draw(lit)
  for i, byte in stage.rgba() {
    expect if i % 4 == 3 { byte == unlit[i] } else { byte >= unlit[i] }
  }

  stage.draw(props)
  expect stage.rgba() == unlit
}

// Makes one of the changes that a player can. A sheet is worn with the sprite that was made of it.
fn change(edit rng: random.Rng, edit worn: List<(plain.Sheet, Frozen<Sprite>)>, stage: Stage) {
  depth = rng.below(worn.size + 1)
  if depth == worn.size or rng.below(5) == 0 {
    sheet = random_sheet(edit rng, stage.width, stage.height)
    sprite = Frozen.of(Sprite.from_rgba(sheet.width, sheet.height, sheet.rgba))
    worn.insert(depth, (sheet, sprite))
    return
  }

  match rng.below(14) {
    0 => worn.remove(depth)
    1 => worn.swap(depth, rng.below(worn.size))
    2 => worn[depth] = copy worn[rng.below(worn.size)]
    3 => {
      worn[depth].0.x = rng.below(stage.width) - worn[depth].0.width / 2
      worn[depth].0.y = rng.below(stage.height) - worn[depth].0.height / 2
    }
    4 => worn[depth].0.look = random_look(edit rng)
    5 => worn[depth].0.look.dye[rng.below(3)] = u8(rng.below(256))
    6 => worn[depth].0.look.opacity = [u8(0), 128, 254, 255][rng.below(4)]
    7 => worn[depth].0.look.is_mirrored = not worn[depth].0.look.is_mirrored
    8 => worn[depth].0.look.highlight = [u8(0), 0, 1, 60, 255][rng.below(5)]
    9 => {
      moved = worn.remove(depth)
      worn.insert(rng.below(worn.size + 1), moved)
    }
    10 => {
      sheet = worn[depth].0
      worn[depth].1 = Frozen.of(Sprite.from_rgba(sheet.width, sheet.height, sheet.rgba))
    }
    else => {
      worn[depth].0.x += rng.between(-20, 20)
      worn[depth].0.y += rng.between(-2, 2)
    }
  }
}

test "every frame of a session equals the plain version's" (seed: Int) {
  var rng = random.new(seed)
  (width, height) = random_size(edit rng)
  check_session(edit rng, width, height)
}

test "a session on several columns and several bands equals the plain version's" (seed: Int) {
  set_time_limit(120s)
  var rng = random.new(seed)
  (width, height) = random_large_size(edit rng)
  check_session(edit rng, width, height)
}

fn check_session(edit rng: random.Rng, width: Size, height: Size) {
  var worn = List<(plain.Sheet, Frozen<Sprite>)>()
  background = random_rgba(edit rng, rng.below(256))
  var stage = Stage.new(width, height, pixel_from(background))
  for frame in 0..8 {
    for _ in 0..if frame == 0 { 8 } else { [0, 1, 1, 1, 2, 3][rng.below(6)] } {
      change(edit rng, edit worn, stage)
    }

    stage.draw(worn.map(((sheet, sprite)) => Prop {
      sprite,
      x: sheet.x,
      y: sheet.y,
      look: look_of(sheet),
    }))

    expect stage.rgba() == plain.compose(width, height, background, worn.map(pair => pair.0))
  }
}

fn veil(k: u8, width: u8, height: u8) -> Frozen<Sprite> {
  Frozen.of(Sprite.new(Image.filled_by(width, height, (x, y) => {
    Pixel.from_straight(u8.wrap(x + k), u8.wrap(y), 0, 100)
  })))
}

// Draws these props, and returns how many blocks that wrote.
fn Stage.count_redrawn(edit self, props: [Prop]) -> Int {
  // No pixel that's drawn can be this one, which has a colour above its alpha.
  mark: [u8; 4] = [7, 7, 7, 0]
  var marked = Stage { ..self, bytes: mark.repeat(@width * @height) }
  marked.draw(props)
  @draw(props)
  marked.bytes.chunks(4 * @width)
    .list()
    .sum(row => row.chunks(4 * block_size).list().count(block => block[..4] != mark))
}

test "a bead that's brought through thirty veils is all that's redrawn" {
  bead = Prop { sprite: patch(8, 8, blue) }
  veils = List.filled_by(30, k => Prop { sprite: veil(u8(k), 64, 12) })
  var stage = Stage.new(64, 12)
  stage.draw([bead] + veils)
  for (depth, corner) in [
    (30, [u8(0), 0, 255, 255]),
    (29, [11, 0, 155, 255]),
    (30, [0, 0, 255, 255]),
    (0, [27, 0, 1, 255]),
  ] {
    expect stage.count_redrawn(veils[..depth] + [bead] + veils[depth..]) == 8
    expect stage.rgba()[..4] == corner and stage.rgba()[4 * 8..4 * 9] == [36, 0, 0, 254]
  }
}

// Garments of all sizes, of which no two are placed alike. Some are mostly or wholly off the stage.
fn random_props(edit rng: random.Rng, count: Size, width: Size, height: Size) -> List<Prop> {
  List.filled_by(count, k => {
    sheet = random_sheet(edit rng, width, height)
    Prop {
      sprite: Frozen.of(Sprite.from_rgba(sheet.width, sheet.height, sheet.rgba)),
      x: sheet.x,
      y: sheet.y,
      look: Look { ..look_of(sheet), highlight: u8(k) },
    }
  })
}

// How many of the stage's blocks these props lie on.
fn Stage.footprint(self, props: [Prop]) -> Int {
  var empty = Stage.new(@width, @height)
  empty.count_redrawn(props)
}

test "a garment's new place in the order costs no more than dragging it" (seed: Int) {
  var rng = random.new(seed)
  (width, height) = random_size(edit rng)
  var props = random_props(edit rng, 2 + rng.below(7), width, height)
  var stage = Stage.new(width, height)
  stage.draw(props)
  for _ in 0..6 {
    (old_depth, depth) = (rng.below(props.size), rng.below(props.size))
    moved = props.remove(old_depth)
    props.insert(depth, moved)
    var allowed = stage.footprint([moved])

    // It, or any other, may be dragged in the same frame.
    if rng.below(2) == 0 {
      dragged_depth = rng.below(props.size)
      edit dragged = props[dragged_depth]
      dragging = stage.footprint([dragged, Prop { ..dragged, x: dragged.x + 9 }])

      // Another's blocks may be counted against the cheaper of two ways to pair the rest.
      allowed += if dragged_depth == depth { dragging } else { 2 * dragging }
      dragged.x += 9
    }

    expect stage.count_redrawn(props) <= allowed
  }
}

test "when two large neighbours change places, the one that's less on the stage is redrawn" {
  large = Prop { sprite: veil(0, 255, 40) }
  smaller = Prop { sprite: veil(1, 255, 255), x: each(-20, 20) }
  pair = each([large, smaller], [smaller, large])
  var stage = Stage.new(255, 40)
  stage.draw(pair)
  expect stage.count_redrawn(pair.reversed()) == stage.footprint([smaller])
}

test "still veils aren't redrawn when any number of beads behind them change, go or come" {
  (bead, veils) = (patch(8, 8, blue), List.filled_by(3, k => Prop { sprite: veil(u8(k), 64, 12) }))
  (was, now) = (each(0, 1, 2, 40), each(0, 1, 2, 40))
  var stage = Stage.new(64, 12)
  stage.draw(List.filled(was, Prop { sprite: bead }) + veils + [Prop { sprite: bead, x: 2 }])
  beads = List.filled(now, Prop { sprite: bead, x: 1 })

  // The beads' eight rows lie across the same two blocks.
  expect stage.count_redrawn(beads + veils + [Prop { sprite: bead, x: 3 }]) == 8 * 2
}

test "placings that are off the stage may come, go or change, and nothing is redrawn" (seed: Int) {
  var rng = random.new(seed)
  (width, height) = random_size(edit rng)
  outfit = random_props(edit rng, 1 + rng.below(5), width, height)
  var stage = Stage.new(width, height)
  stage.draw(outfit)
  for _ in 0..4 {
    var props = copy outfit
    for _ in 0..rng.below(20) {
      var spare = outfit[rng.below(outfit.size)]
      match rng.below(4) {
        0 => spare.x = -spare.sprite.width - rng.below(2)
        1 => spare.x = width + rng.below(2)
        2 => spare.y = -spare.sprite.height - rng.below(2)
        else => spare.y = height + rng.below(2)
      }

      props.insert(rng.below(props.size + 1), spare)
    }

    expect stage.count_redrawn(props) == 0
  }
}

test "still veils aren't redrawn when a bead changes its place as another moves, goes or comes" {
  bead = Prop { sprite: patch(8, 8, blue) }
  veils = List.filled_by(3, k => Prop { sprite: veil(u8(k), 64, 12) })
  (other_was, other_now) = each((0, 16), (16, 64), (64, 16))
  (bead_was, bead_now, other_depth) = (each(0..=4), each(0..=4), each(0..=3))
  [before, after] = [(bead_was, other_was), (bead_now, other_now)].map(((depth, x)) => {
    var props = copy veils
    props.insert(other_depth, Prop { sprite: patch(8, 8, red), x })
    props.insert(depth, bead)
    props
  }) else panic("there are two frames")

  var stage = Stage.new(64, 12)
  stage.draw(before)
  expect stage.count_redrawn(after) <= 8 * 2
}
