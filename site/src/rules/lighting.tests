fn flame(x: F64, fuel: Int) -> List<Puff> {
  List.filled_by(fuel, i => Puff {
    position: Vector { x, y: F64(i) },
    fuel: i + 1,
    is_burning: true,
  })
}

test "a steady flame gives one candle's light from its middle, and smoke gives none" {
  var lighting = Lighting()
  lighting.follow([flame(50.0, 22), [Puff { position: Vector {}, fuel: 8 }]], 1.0)
  expect lighting.shining()
    == [Light { position: Vector { x: 50.0, y: 10.5 }, lean: Vector { y: -10.5 }, strength: 1.0 }]
  expect lighting.brightness_at(Vector {}) > lighting.brightness_at(Vector { x: 500.0 })
}

test "a light fades where its flame went out, and a new one doesn't slide in from there" {
  var lighting = Lighting()
  lighting.follow([flame(50.0, 22)], 1.0)
  lighting.follow([[]], 0.5)
  expect lighting.lights[0].position.x == 50.0 and lighting.lights[0].strength == 0.5
  lighting.follow([[]], 1.0)
  expect lighting.brightness_at(Vector {}) == 0.0
  lighting.follow([flame(-300.0, 22)], 0.5)
  expect lighting.lights[0].position.x == -300.0
}
