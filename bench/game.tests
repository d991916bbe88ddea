test "the wardrobe has a few backdrops, and one garment in five is translucent" {
  kinds = List.filled_by(garment_count, garment => kind_of(garment))
  expect kinds.count(kind => kind == :backdrop) == 4
  expect kinds.count(kind => kind is :veil | :lace | :shadow) == garment_count / 5
}

test "a drag takes a garment's middle to all four edges, and then home" {
  var player = Player.new(), middles = List<(Int, Int)>()
  for frame in frames_per_drag * 5..frames_per_drag * 6 {
    player.play(frame)
    worn = player.outfit[player.dragged]
    home = cut_of(worn.garment)
    middles.push((worn.x + home.x.to_int_clamped(0, side), worn.y + home.y.to_int_clamped(0, side)))
  }

  expect middles.any(((x, _)) => x < 5) and middles.any(((x, _)) => x > side - 5)
  expect middles.any(((_, y)) => y < 5) and middles.any(((_, y)) => y > side - 5)
  expect player.outfit.all(worn => worn.x == 0 and worn.y == 0)
}

test "with looks, the drags are the same, every garment is dyed and mirrored, and one is faded" {
  var plain = Player.new(), player = Player.new(:looks)
  for frame in 0..2 * frames_per_drag {
    plain.play(frame)
    player.play(frame)
    expect player.outfit.map(worn => Worn { ..worn, look: Look {} }) == plain.outfit
    for depth, worn in player.outfit {
      expect worn.look.is_mirrored and not worn.look.dye.has(255)
      expect (worn.look.opacity < 255) == (depth == player.dragged)
    }
  }
}

test "with the picker, nothing moves, and each frame has a dye that's new" {
  var player = Player.new(:picker), dyes = Set<[u8; 3]>()
  for frame in 0..2 * frames_per_drag {
    player.play(frame)
    dyes.add(player.outfit[player.dragged].look.dye)
    expect dyes.size == frame + 1 and player.outfit.all(worn => worn.x == 0 and worn.y == 0)
  }
}

test "with the pulse, nothing moves, and each frame changes one garment's highlight" {
  var player = Player.new(:pulse)
  for frame in 0..3 * frames_per_drag {
    before = player.outfit.map(worn => worn.look.highlight)
    player.play(frame)
    for depth, worn in player.outfit {
      expect (worn.look.highlight != before[depth]) == (depth == player.dragged)
      expect worn.x == 0 and worn.y == 0
    }
  }
}
