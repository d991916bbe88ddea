import ./helpers { patch, red }

// Eight props, of which no two are alike.
fn outfit() -> List<Prop> {
  List.filled_by(8, k => Prop { sprite: patch(u8(1 + k), 1, red) })
}

// The props at the depths whose bits are set.
fn chosen(props: [Prop], depths: u64) -> List<Prop> {
  var found = List<Prop>()
  for depth, prop in props {
    if (depths >> depth) & 1 == 1 { found.push(prop) }
  }

  found
}

test "when any number of props are taken off or put on, just those are listed" {
  for depths in 0..256 {
    (changed, rest) = (chosen(outfit(), u64(depths)), chosen(outfit(), ~u64(depths)))
    expect Change.between(outfit(), rest, 64, 1).props == changed
    expect Change.between(rest, outfit(), 64, 1).props == changed
  }
}

test "when any number of props change in place, just those are listed, as they were and are" {
  for depths in 0..256 {
    var after = outfit()
    for depth, edit prop in after { prop.x = (depths >> depth) & 1 }

    listed = Change.between(outfit(), after, 64, 1).props
    expect listed.filter(prop => prop.x == 0) == chosen(outfit(), u64(depths))
    expect listed.filter(prop => prop.x == 1) == chosen(after, u64(depths))
  }
}
