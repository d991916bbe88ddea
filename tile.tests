import ./helpers { grey, patch }
import ./image { Image }

test "a row is clipped at both ends of the line" {
  alphas = [u8(255)].repeat(8) + [u8(0)].repeat(tile_width - 4) + [u8(90)].repeat(8)
  sprite =
    Sprite.new(Image.filled_by(alphas.size, 1, (x, _) => Pixel.from_straight(0, 0, 0, alphas[x])))
  var pieces = List<Piece>(), tile = Tile.new()
  add_pieces(edit pieces, sprite, Look {}, -6, 0, 0, 1)
  tile.draw(pieces, 0, blocks_within(tile_width, 1), Pixel.transparent())
  expect tile.line(0).map(pixel => pixel.alpha()) == alphas[6..6 + tile_width]
}

test "blocks behind an opaque layer aren't drawn, but those behind a veil are" {
  (wall, veil) = (patch(96, 1, grey(255)), patch(96, 1, grey(90)))
  (badge, coat) = (patch(16, 1, grey(255)), patch(48, 1, grey(255)))
  var pieces = List<Piece>(), visits = List<Visit>()
  add_pieces(edit pieces, wall, Look {}, 0, 0, 0, 1)
  add_pieces(edit pieces, badge, Look {}, 32, 0, 0, 1)
  add_pieces(edit pieces, coat, Look {}, 20, 0, 0, 1)
  add_pieces(edit pieces, veil, Look {}, 0, 0, 0, 1)
  bare = find_visible(pieces, 0, blocks_within(112, 1), edit visits)
  expect visits.map(visit => visit.blocks[0] >> 1) == [0b111111, 0b001110, 0b110011]
  expect bare[0] >> 1 == 0b1000000
}

test "a dyed or lit layer still hides what's behind it, a faded one doesn't, and an unseen one is left out" {
  (wall, coat) = (patch(96, 1, grey(255)), patch(48, 1, grey(255)))
  (look, expected): (Look, List<Int>) = each(
    (Look { dye: [1, 2, 3] }, [0b000111, 0b111000]),
    (Look { highlight: 9 }, [0b000111, 0b111000]),
    (Look { opacity: 254 }, [0b000111, 0b111111]),
    (Look { opacity: 0 }, [0b111111]),
  )

  var pieces = List<Piece>(), visits = List<Visit>()
  add_pieces(edit pieces, wall, Look {}, 0, 0, 0, 1)
  add_pieces(edit pieces, coat, look, 0, 0, 0, 1)
  _ = find_visible(pieces, 0, blocks_within(96, 1), edit visits)
  expect visits.map(visit => Int(visit.blocks[0] >> 1)) == expected
}
