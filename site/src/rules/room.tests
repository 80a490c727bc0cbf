test "the candles burn at the same pace on a slow screen and a fast one" {
  frames_per_second = each(20, 60, 144)
  var room = Room(500.0)
  for _ in 0..2 * frames_per_second { _ = room.advance(1.0 / F64(frames_per_second)) }
  _ = room.advance(0.001)
  expect room.lit_count() == 5
  expect room.candles.all(candle => candle.wax.vapor == 120 * 22)
}
