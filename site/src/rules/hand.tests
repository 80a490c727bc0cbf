import ./candle { Change }
import ./player { Player }

fn swipe_past_first_candle(speed: F64, height: F64, frames_per_second: Int) -> Player {
  var player = Player(frames_per_second: frames_per_second)
  middle = player.wick(0) - Vector { y: height }
  player.jump_to(middle - Vector { x: 200.0 })
  player.stroke_to(middle + Vector { x: 55.0 }, speed)
  player
}

test "a slow wave leans a flame the way that it goes, and the flame stands up again" {
  var player = swipe_past_first_candle(350.0, 25.0, each(30, 60, 144))
  player.wait(0.1)
  expect player.flame_tip(0).x > player.wick(0).x + 20.0
  player.wait(2.0)
  expect player.flame_tip(0).x.is_near(player.wick(0).x, 4.0)
  expect player.changes == []
}

test "a brisk wave makes a flame gutter, and it recovers" {
  var player = swipe_past_first_candle(950.0, 10.0, each(30, 60, 144))
  player.wait(0.1)
  expect player.room.candles[0].wick.thirst() < 16
  player.wait(2.0)
  expect player.room.candles[0].wick.thirst() == 22 and player.changes == []
}

test "a quick swipe blows out the candle that it crosses, and no other" {
  var player = swipe_past_first_candle(each(1_600.0, 6_000.0), each(0.0, 25.0), each(30, 60, 144))
  player.wait(2.0)
  expect player.lit() == [false, true, true, true, true]
  expect player.changes == [Change.lost_heat]
}

test "a quick swipe well above the flames blows nothing out" {
  var player = swipe_past_first_candle(6_000.0, 120.0, 60)
  player.wait(2.0)
  expect player.changes == []
}

test "a hand that leaves and comes back on the other side hasn't crossed the flames" {
  var player = Player()
  player.jump_to(player.wick(0) - Vector { x: 100.0 })
  player.jump_to(player.wick(3) + Vector { x: 100.0 })
  expect player.room.air.gusts.is_empty()
}

test "a tap on a flame pinches it out, but not a tap elsewhere or one that's interrupted" {
  var player = Player()
  player.tap(player.wick(1) - Vector { y: 30.0 })
  player.tap(player.wick(2) - Vector { y: 120.0 })
  player.jump_to(player.wick(3))
  player.press()
  player.jump_to(player.wick(3))
  player.release()
  player.wait(1.0)
  expect player.lit() == [true, false, true, true, true]
}
