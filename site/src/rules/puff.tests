// For how many ticks an ember's freshest puff is rich, if it stays where it is.
fn ticks_rich(air: Air) -> Int {
  var puff = Puff { position: Vector {}, fuel: 8 }
  while puff.is_rich() { puff.tick(air, Vector {}, Huddle {}) }
  puff.age - 1
}

test "fresh smoke is rich for two and a half seconds in still air, and far less in a wind" {
  expect ticks_rich(Air()) == 150

  var windy = Air()
  windy.stir(Vector { x: -22.0 }, Vector { x: 22.0 }, Vector { x: 460.0 })
  expect windy.wind_at(Vector {}) == Vector { x: 230.0 }
  expect ticks_rich(windy) == 25
}
