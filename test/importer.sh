#!/bin/sh
# A game proves again whichever of the package's claims it relies on. It does that without
# proofs/found, and with less help than the package's own proof gets. So this proves a game.
set -e

work=$(mktemp -d)
trap 'rm -rf "$work"' EXIT

# The other scripts are writing to tmp/, so the package is added from a copy of its source.
mkdir -p "$work/paperdoll/proofs"
cp ./*.stet "$work/paperdoll"
cp proofs/*.stet "$work/paperdoll/proofs"
cd "$work"
stet new game tool empty
cd game
stet add ../paperdoll games/paperdoll

cat > src/main.stet <<'GAME'
import games/paperdoll { Pixel }

fn veiled(veil: Pixel, face: Pixel) -> Pixel {
  claim result.alpha() >= face.alpha()

  veil.over(face)
}

fn main() { _ = veiled(Pixel.transparent(), Pixel.transparent()) }
GAME

stet prove --fresh
