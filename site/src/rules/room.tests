test "the candles burn at the same pace on a slow screen and a fast one" {
  frames_per_second = each(20, 60, 144)
  var room = Room(500.0), ticked = Room(500.0)
  for _ in 0..2 * frames_per_second { _ = room.advance(1.0 / F64(frames_per_second)) }
  _ = room.advance(0.001)
  for _ in 0..120 { _ = ticked.tick() }
  expect room.lit_count() == 5
  expect room.candles.map(candle => candle.wax) == ticked.candles.map(candle => candle.wax)
}

test "a table that shrinks keeps every candle on it, and none on top of another" {
  var room = Room(540.0)
  room.carry(0, Vector { x: -32.0 })
  room.put_down(0)
  room.carry(1, Vector { x: -540.0 })
  room.put_down(1)
  room.resize(235.0)
  _ = room.advance(2.0)
  places = room.candles.map(candle => candle.footing.position.x.round()).sorted()
  expect places[0] >= -201.0 and places[4] <= 201.0
  for i in 1..5 { expect places[i] - places[i - 1] >= 32.0 }
  expect room.lit_count() == 5
}

test "turning a phone spills no wax and chills no flame" {
  var room = Room(540.0)
  room.resize(235.0)
  expect room.advance(0.3) == []
  expect room.candles.all(candle => candle.wax.dripped == 0 and candle.wick.heat > 9_900)
}
