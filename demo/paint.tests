test "a shape is opaque inside and empty outside" {
  shape: Shape = each(
    :oval(40.0, 40.0, 30.0, 20.0),
    :limb(30.0, 20.0, 10.0, 50.0, 60.0, 15.0),
    :flare(40.0, 10.0, 10.0, 70.0, 30.0),
  )

  image = paint(80, [Patch { shape, colour: 0x102030 }])
  expect image.get(40, 40) == Pixel.of(0x10, 0x20, 0x30, 255)
  expect image.get(70, 12) == Pixel.transparent()
}

test "a shadow is half as dark at its edge, and may hang off the image" {
  shape = Shape.oval(0.0, 0.0, 30.0, 30.0)
  image = paint(60, [Patch { shape, colour: 0, fabric: :blurred, opacity: 0.8 }])
  expect [0, 30, 50].map(x => image.pixels[x].alpha()) == [204, 102, 0]
}

test "a long shadow fades out before the end of its bounds" {
  shape = Shape.oval(0.0, 0.0, 50.0, 5.0)
  expect paint(80, [Patch { shape, colour: 0, fabric: :blurred }]).get(68, 0) == Pixel.transparent()
}
