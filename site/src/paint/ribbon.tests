fn puff_at(y: F64, fuel: Int = 5, is_burning: Bool = false) -> Puff {
  Puff { position: Vector { y }, fuel, is_burning }
}

test "a ribbon ends at a gap, at a spent puff, and where smoke turns to flame" {
  puffs = [
    puff_at(0.0),
    puff_at(5.0),
    puff_at(30.0),
    puff_at(35.0, fuel: 0),
    puff_at(40.0),
    puff_at(45.0, is_burning: true),
    puff_at(50.0, is_burning: true),
  ]
  expect stretches(puffs, false) == [(0, 2), (2, 3), (4, 5)]
  expect stretches(puffs, true) == [(5, 7)]
}

test "white smoke ends at even one lean puff" {
  puffs = [1, 5, 5, 1, 5, 5].map(fuel => puff_at(0.0, fuel: fuel))
  expect rich_stretches(puffs) == [(1, 3), (4, 6)]
}

test "an outline goes from above the tip, down one side, under the base and up the other" {
  corners = outline([puff_at(0.0), puff_at(5.0), puff_at(10.0)], [0.0, 1.0, 3.0])
  expect corners.map(corner => (corner.x, corner.y))
    == [(0.0, 2.0), (-1.0, 5.0), (-3.0, 10.0), (0.0, 13.0), (3.0, 10.0), (1.0, 5.0)]
}

expect smoothed([0.0, 0.0, 3.0, 3.0]) == [0.0, 1.0, 2.0, 3.0]
