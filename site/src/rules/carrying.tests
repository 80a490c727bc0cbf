import ./player { Player }

test "a candle is carried, drops to the table beside its neighbor, and stays alight" {
  var player = Player()
  player.lift(0, Vector { x: -25.0, y: -200.0 }, speed: each(400.0, 9_000.0))
  player.wait(1.5)
  expect player.room().candles[0].footing.position.y.round() == -200.0
  player.release()
  player.wait(1.0)
  expect player.places() == [0.0, -292.0, -162.0, -32.0, 97.0]
  expect player.room().candles[0].footing.position.y.round() == 0.0
  expect player.changes() == []
}

test "one long, quick carry can blow a candle out" {
  var player = Player()
  player.lift(0, Vector { x: 506.0, y: -300.0 }, speed: 1_200.0)
  player.wait(0.4)
  player.release()
  player.wait(2.0)
  expect player.changes() == [Change.blown_out]
}

test "a candle can't be carried off the table, and is put down if the hand is called away" {
  var player = Player()
  player.lift(4, Vector { x: 2_000.0, y: -2_000.0 }, speed: 2_000.0)
  expect player.room().candles[4].footing.position.y.round() == -300.0
  player.jump_to(Vector { y: -500.0 })
  player.wait(1.5)
  expect player.room().candles[4].footing.position.distance_to(Vector { x: 506.0 }) < 0.5
}
