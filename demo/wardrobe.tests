test "the doll has thirty layers, of which the hat's are dragged" {
  expect (room() + doll() + clothes() + hat()).size == 30
  expect hat().size == dragged_layers
}

test "only the hat moves, and it comes back" {
  outfit = List.filled(dragged_layers + 1, Frozen.of(Sprite.new(Image.new(1, 1))))
  expect props_at(25, outfit).map(prop => prop.x) == [0, 520, 520, 520, 520, 520]
  expect props_at(100, outfit).all(prop => prop.x == 0 and prop.y == 0)
}

test "the apron is dyed, the skirt is faded, and the hat's ribbon is mirrored" {
  patches = room() + doll() + clothes() + hat()
  outfit = List.filled(patches.size, Frozen.of(Sprite.new(Image.new(1, 1))))
  looks = props_at(0, outfit).map(prop => prop.look)
  expect looks.count(look => look != Look {}) == 3
  expect patches[apron_layer][0].fabric == :lace and looks[apron_layer].dye != Look {}.dye
  expect patches[skirt_layer][0].colour == teal and looks[skirt_layer].opacity < 255
  expect patches[ribbon_layer] == hat()[4] and looks[ribbon_layer].is_mirrored
}
