// Puffs 6 apart in a column, from the oldest to the newest, with this much fuel in each.
fn smoke(fuels: [Int]) -> Trail {
  var trail = Trail()
  for i, fuel in fuels {
    trail.puffs.push(Puff { position: Vector { y: 6.0 * F64(i) }, fuel })
  }

  trail
}

fn burning(trail: Trail) -> List<Bool> { trail.puffs.map(puff => puff.is_burning) }

test "a spent puff stays until it's the oldest, and fire can't cross it" {
  foot = Vector { y: 30.0 }
  var trail = smoke([0, 8, 0, 8, 0])
  trail.tick(Air(), foot)
  expect trail.puffs.map(puff => puff.fuel) == [8, 0, 8, 0]

  // The rich puffs are close enough to be linked, if nothing lay between them.
  expect trail.puffs[0].is_linked_to(trail.puffs[2])
  trail.burn([Vector { y: -6.0 }], Destination { wick: foot, is_match_close: false })
  expect burning(trail) == [true, false, false, false]
}
