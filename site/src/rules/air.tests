// The wind that a stroke to the right along y = 0 leaves at `place`, apart from the draft.
fn wind_after_stroke(moves: Int, place: Vector) -> Vector {
  var air = Air()
  for i in 0..moves {
    from = Vector { x: -200.0 + 400.0 * F64(i) / F64(moves) }
    air.stir(from, from + Vector { x: 400.0 / F64(moves) }, Vector { x: 500.0 })
  }

  air.wind_at(place) - Air().wind_at(place)
}

test "a stroke drags the air along its path, and leaves the far air alone" {
  expect 400.0 < wind_after_stroke(10, Vector {}).x < 500.0
  expect wind_after_stroke(10, Vector { y: 90.0 }) == Vector {}
}

test "a stroke makes the same wind however many moves it's reported in" {
  moves = each(1, 7, 200)
  expect wind_after_stroke(moves, Vector {}).x.is_near(wind_after_stroke(10, Vector {}).x, 25.0)
}

test "the air is still again within two seconds of the wildest stroke" {
  var air = Air()
  air.stir(Vector { x: -1e6 }, Vector { x: 1e6 }, Vector { x: 1e9 })
  for _ in 0..120 { air.tick() }
  expect air.gusts.is_empty()
}
