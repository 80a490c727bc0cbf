import ./candle { Change }
import ./drawn { HuddleGap }
import ./player { Player, changes_in }

fn swipe_past_first_candle(speed: F64, height: F64, frames_per_second: Int) -> Player {
  var player = Player(frames_per_second: frames_per_second)
  middle = player.wick(0) - Vector { y: height }
  player.jump_to(middle - Vector { x: 200.0 })
  player.stroke_to(middle + Vector { x: 55.0 }, speed)
  player
}

test "a slow wave leans a flame the way that it goes, and the flame stands up again" {
  var player = swipe_past_first_candle(350.0, 25.0, each(30, 60, 144))
  player.wait(0.1)
  expect player.flame_tip(0).x > player.wick(0).x + 20.0
  player.wait(2.0)
  expect player.flame_tip(0).x.is_near(player.wick(0).x, 4.0)
  expect player.changes() == []
}

test "a brisk wave makes a flame gutter, and it recovers" {
  var player = swipe_past_first_candle(950.0, 10.0, each(30, 60, 144))
  player.wait(0.1)
  expect player.room().candles[0].wick.thirst() < 16
  player.wait(2.0)
  expect player.room().candles[0].wick.thirst() == 22 and player.changes() == []
}

test "a quick swipe blows out the candle that it crosses, and no other" {
  var player = swipe_past_first_candle(each(1_600.0, 6_000.0), each(0.0, 25.0), each(30, 60, 144))
  player.wait(2.0)
  expect player.lit() == [false, true, true, true, true]
  expect player.changes() == [Change.blown_out]
}

test "on a phone's table, a swipe takes one flame, whether or not the finger has circled first" {
  var player = Player(frames_per_second: 144, half_width: 235.0)
  player.circle(Vector { x: -140.0, y: -237.0 }, each(0.0, 8.0, 10.0))
  player.stroke_to(player.pointer + Vector { x: 140.0 }, 2_800.0)
  player.wait(1.0)
  expect player.changes() == [Change.blown_out]
}

test "a quick swipe well above the flames blows nothing out" {
  var player = swipe_past_first_candle(6_000.0, 120.0, 60)
  player.wait(2.0)
  expect player.changes() == []
}

test "a hand that leaves and comes back on the other side hasn't crossed the flames" {
  var player = Player()
  player.jump_to(player.wick(0) - Vector { x: 100.0 })
  player.jump_to(player.wick(3) + Vector { x: 100.0 })
  expect player.room().air.gusts.is_empty()
}

test "a tap on a flame pinches it out, but not a tap elsewhere or one that's interrupted" {
  var player = Player()
  player.tap(player.wick(1) - Vector { y: 30.0 })
  player.tap(player.wick(2) - Vector { y: 120.0 })
  player.jump_to(player.wick(3))
  player.press()
  player.jump_to(player.wick(3))
  player.release()
  player.wait(1.0)
  expect player.lit() == [true, false, true, true, true]
}

fn is_pinched_from(x: F64, y: F64) -> Bool {
  var room = Room(540.0)
  room.pinch(room.candles[2].source() + Vector { x, y })
  changes_in(room.advance(0.1)) == [:pinched]
}

test "a pinch has to be on the flame, or very near it" {
  expect is_pinched_from(each(-21.0, 21.0), each(-69.0, 11.0))
  expect not is_pinched_from(-23.0, 0.0) and not is_pinched_from(23.0, 0.0)
  expect not is_pinched_from(0.0, -71.0) and not is_pinched_from(0.0, 13.0)
}

test "a flame's tip can be pinched, but not the air above it" {
  var player = Player()
  player.tap(player.flame_tip(0) - Vector { y: 25.0 })
  player.tap(player.flame_tip(1) - Vector { y: 8.0 })
  player.wait(0.5)
  expect player.lit() == [true, false, true, true, true]
}

test "a tap high on a shared flame pinches it out" {
  var player = Player()
  player.move_candle(2, -260.0)
  player.tap(player.wick(1) + Vector { x: 16.0, y: -85.0 })
  player.wait(2.0)
  expect player.lit() == [true, false, false, true, true]
}

type Crowd = Int where 1 <= it <= 4
type Breeze = Int where -400 <= it <= 400
type Aside = Int where -100 <= it <= 100
type Percent = Int where 0 <= it <= 99

test "a tap anywhere along a flame pinches it, however it leans and wherever the villain is" (
  crowd: Crowd,
  gap: HuddleGap,
  breeze: Breeze,
  villain_aside: Aside,
  along: Percent,
) {
  set_time_limit(180s)
  var player = Player(frames_per_second: 20)
  for i in 1..crowd { player.move_candle(i, -421.0 + F64(i * gap)) }
  middle = player.wick(0) - Vector { y: 30.0 }
  player.room().move_villain(middle.x + F64(villain_aside))
  player.room()
    .stir(middle - Vector { x: 90.0 }, middle + Vector { x: 90.0 }, Vector { x: F64(breeze) })

  player.wait(0.2)

  flame = player.room().candles[0].trail.flames()
  player.game.move_hand(flame[flame.size * along / 100], :pointer(2))
  player.press()
  player.release()
  player.wait(0.1)
  expect player.changes().has(:pinched) and not player.lit()[0]
}

test "a match in the smoke of a candle that was blown out relights it from far above" {
  var player = swipe_past_first_candle(2_000.0, 20.0, each(30, 60, 144))
  player.wait(each(1.5, 3.5))
  player.use_match(player.wick(0) - Vector { y: 75.0 }, 0.3)
  player.wait(1.0)
  expect player.changes() is [:blown_out, :caught(:leap(leap))] and leap > 55.0
}

test "a match does nothing beside the smoke, or once the smoke is stale" {
  (delay, aside) = each((2.0, 50.0), (9.0, 0.0))
  var player = Player()
  player.tap(player.wick(0))
  player.wait(delay)
  player.use_match(player.wick(0) + Vector { x: aside, y: -75.0 }, 1.0)
  player.wait(1.0)
  expect player.changes() == [Change.pinched]
}

test "a match can be carried briskly into smoke without cutting it" {
  var player = Player()
  player.tap(player.wick(0))
  player.jump_to(player.wick(0) + Vector { x: 200.0, y: -160.0 })
  player.press()
  player.wait(1.5)
  player.stroke_to(player.wick(0) - Vector { y: 80.0 }, 700.0)
  player.wait(1.5)
  expect player.lit() == [true, true, true, true, true]
}

test "a press that moves off strikes no match, and one that strikes a match pinches nothing" {
  var player = Player()
  player.jump_to(Vector { y: -450.0 })
  player.press()
  player.stroke_to(Vector { x: 50.0, y: -450.0 }, 300.0)
  player.wait(1.0)
  expect not player.room().matchstick.has_fire()
  player.use_match(player.wick(0), 0.2)
  player.wait(0.5)
  expect player.changes() == [] and not player.room().matchstick.has_fire()
}

test "a press on a candle picks it up, even at the edge of a neighbor's flame" {
  var player = Player()
  player.move_candle(4, 0.0)
  place = Vector { x: -9.0, y: -132.0 }
  expect player.room().candles[4].is_within_pinch(place)
  player.jump_to(place)
  player.press()
  expect player.game.hand.grip is :carrying(3, _)
}

test "one candle's flame relights another down its smoke" {
  var player = Player()
  player.tap(player.wick(3))
  player.lift(4, Vector { x: 60.0, y: -200.0 })
  player.wait(0.7)
  player.stroke_to(Vector { x: -32.0, y: -200.0 }, 300.0)
  player.wait(1.5)
  expect player.changes() is [:pinched, :caught(:leap(leap))] and leap > 55.0
}
