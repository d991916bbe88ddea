test "the doll has thirty layers, of which the hat's are dragged" {
  expect (room() + doll() + clothes() + hat()).size == 30
  expect hat().size == dragged_layers
}

test "only the hat moves, and it comes back" {
  outfit = List.filled(dragged_layers + 1, Sprite.new(Image.new(1, 1)))
  expect layers_at(25, outfit).map(layer => layer.x) == [0, 520, 520, 520, 520, 520]
  expect layers_at(100, outfit).all(layer => layer.x == 0 and layer.y == 0)
}
