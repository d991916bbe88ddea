#!/bin/sh
# A game proves again whichever of the package's claims it relies on. It does that without
# proofs/found, and with less help than the package's own proof gets. So this proves a game.
set -e

work=$(mktemp -d)
trap 'rm -rf "$work"' EXIT

# The other scripts are writing to tmp/, so the package is added from a copy of its source.
mkdir -p "$work/paperdoll/laws" "$work/paperdoll/proofs"
cp ./*.stet "$work/paperdoll"
cp laws/*.stet "$work/paperdoll/laws"
cp proofs/*.stet "$work/paperdoll/proofs"
cd "$work"
stet new game tool empty
cd game
stet add ../paperdoll games/paperdoll

# The game calls every public function, so add any new one here.
cat > src/main.stet <<'GAME'
must not panic

import games/paperdoll { Image, Layer, Look, Pixel, Prop, Sprite, Stage }

fn veiled(veil: Pixel, face: Pixel) -> Pixel {
  claim result.alpha() >= face.alpha()

  veil.over(face)
}

fn last_byte(width: Int, height: Int, bytes: [u8], x: Int, y: Int) -> u8 {
  claim terminates

  hat = Frozen.of(Sprite.from_rgba(width, height, bytes))
  var stage = Stage.new(2, 2, Pixel.from_straight(1, 2, 3))
  stage.draw([Prop { sprite: hat, x, y }])
  look = Look { dye: [1, 2, 3], opacity: 4, is_mirrored: true, highlight: 5 }
  stage.draw([Prop { sprite: hat, x, y, look }])
  stage.rgba()[15]
}

fn picture(bytes: [u8], paper: Pixel) -> Image {
  claim terminates
  claim if succeeds { result.to_rgba().size == 8 and result.get(1, 0) == paper }

  hat = Sprite.new(Image.from_rgba(1, 1, bytes))
  var canvas = Image.new(2, 1)
  paperdoll.compose(edit canvas, [Layer { sprite: hat }], paper)
  canvas
}

fn pinned(badge: Sprite, look: Look, paper: Pixel) -> Image {
  claim if look.at(badge, 0, 0).alpha() == 255 { result.get(1, 0) == look.at(badge, 0, 0) }

  layers = [Layer { sprite: badge, x: 1, look }]
  var canvas = Image.new(2, 1)
  paperdoll.compose(edit canvas, layers, paper)
  prove paperdoll.layers_at(layers, 1, 0) == [look.at(badge, 0, 0)]
  canvas
}

// A game may give a Layer a trait of its own, whatever the package's traits call their members.
trait Clickable {
  at(self, x: Int, y: Int) -> Bool
}

Layer is Clickable {
  fn at(self, x: Int, y: Int) -> Bool { @x == x and @y == y }
}

pub fn is_clicked(layer: Layer) -> Bool { layer.at(0, 0) }

fn resaved(width: Int, height: Int, png: [u8]) -> List<u8> {
  claim terminates
  claim if succeeds { result.size == 4 }

  saved = Image.from_straight_rgba(width, height, png).to_straight_rgba()
  var stage = Stage.new(1, 1)
  stage.draw([Prop { sprite: Frozen.of(Sprite.from_straight_rgba(width, height, saved)) }])
  stage.to_straight_rgba()
}

// The package can only prove filled_by for its own closures, so these two are a game's.
fn stripe(ink: Pixel) -> Image {
  claim result.get(1, 0) == ink

  Image.filled_by(2, 1, (x, _) => if x == 1 { ink } else { Pixel.transparent() })
}

fn fade() -> Image {
  claim result.width == 2

  var alpha: u8 = 255
  Image.filled_by(2, 1, (_, _) => {
    alpha /= 2
    Pixel.from_straight(0, 0, 0, alpha)
  })
}

fn main() {
  ink = Pixel.of(1, 1, 1, 1) else return
  bytes = veiled(ink, ink).rgba()
  _ = (last_byte(1, 1, bytes, 0, 0), picture(bytes, ink), resaved(1, 1, bytes), stripe(ink), fade())
  _ = pinned(Sprite.new(stripe(ink)), Look {}, ink)
}
GAME

stet prove --fresh
