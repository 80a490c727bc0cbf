import ./clock { tick_seconds }
import ./drawn { Across, HalfWidth, Up, Which }
import ./player { Player }

test "a jump through a flame blows it out if the pointer then leaves, and not if there's a resize" {
  var player = Player()
  start = player.wick(1) + Vector { x: -60.0, y: -20.0 }
  player.jump_to(start)
  player.game.move_hand(start + Vector { x: 120.0 }, :pointer(1))

  var left = copy player, resized = copy player
  left.game.leave()
  left.wait(2.0)
  expect left.lit() == [true, false, true, true, true] and left.tricks() == [:lean, :blow_out]
  resized.resize(each(540.0, 235.0))
  resized.wait(2.0)
  expect resized.room().lit_count() == 5 and resized.tricks() == []
}

test "a candle that's held above a neighbor merges with it when a resize lets go" {
  (half_width, places) = each(
    (540.0, [-421.0, -292.0, -260.0, -32.0, 97.0]),
    (235.0, [-183.0, -127.0, -95.0, -14.0, 42.0]),
  )
  var player = Player()
  player.lift(2, Vector { x: -162.0, y: -200.0 })
  player.stroke_to(Vector { x: -280.0, y: -200.0 }, 400.0)
  player.wait(1.0)
  expect player.tricks() == []
  player.resize(half_width)
  player.wait(2.0)
  expect player.places() == places and player.room().lit_count() == 5
  expect player.tricks() == [:merge]
}

test "a resize puts out a duel's match, and the press that goes on strikes no other" {
  var player = Player.dueling()
  player.strike(Vector { y: -450.0 })
  player.wait(0.5)
  player.resize(each(540.0, 235.0))
  expect not player.room().matchstick.has_fire()
  player.game.move_hand(Vector { x: 1.0, y: -450.0 }, :pointer(1))
  player.wait(2.0)
  expect not player.room().matchstick.has_fire() and player.duel().matchbox.left == 4
}

test "a phone that's turned as he draws breath keeps the time, and he still blows out that flame" {
  (from, to) = each((235.0, 540.0), (540.0, 235.0))
  var player = Player.dueling(half_width: from)
  earlier = each(0..5)
  for _ in 0..earlier { _ = player.wait_for_blow() }
  target = player.wait_for_breath()
  ticks = player.duel().ticks
  player.resize(to)
  expect player.duel().ticks == ticks
  expect (player.room().villain.x - player.wick(target).x).abs().is_near(100.0, 0.01)
  player.wait(1.7)
  expect player.lit() == List.filled_by(5, index => index < target)
}

type Ticks = Int where 0 <= it <= 12

test "a swipe that missed every flame isn't brought down on one by a resize" (
  from: HalfWidth,
  to: HalfWidth,
  x: Across,
  up: Up,
  delay: Ticks,
) {
  var player = Player(half_width: F64(from))
  player.jump_to(Vector { x: F64(x), y: F64(-up) })
  player.stroke_to(Vector { x: F64(x) + 60.0, y: F64(-up) }, 3_000.0)
  player.wait(F64(delay) * tick_seconds)
  var resized = copy player
  resized.resize(F64(to))
  player.wait(1.0)
  resized.wait(1.0)
  if player.tricks().is_empty() { expect resized.changes() == [] and resized.tricks() == [] }
}

test "a breath blows out its own flame and no other, however soon the table is resized" (
  from: HalfWidth,
  to: HalfWidth,
  index: Which,
  delay: Ticks,
) {
  var player = Player(half_width: F64(from))
  aim = player.room().candles[index].heart()
  player.room().blow(aim + Vector { x: 80.0 }, aim)
  player.wait(F64(delay) * tick_seconds)
  player.resize(F64(to))
  player.wait(1.0)
  expect player.lit() == List.filled_by(5, i => i != index)
}

type Lift = Int where 0 <= it <= 300

test "a candle that's held at any height is set down by a resize, and no trick is ticked" (
  from: HalfWidth,
  to: HalfWidth,
  index: Which,
  lift: Lift,
) {
  set_time_limit(180s)
  var player = Player(frames_per_second: 20, half_width: F64(from))
  var untouched = copy player
  player.lift(index, player.room().candles[index].footing.position - Vector { y: F64(lift) })
  player.wait(0.5)
  player.resize(F64(to))
  untouched.resize(F64(to))
  player.wait(2.0)
  expect player.changes() == [] and player.tricks() == []
  expect player.places() == untouched.places()
  expect player.room().candles[index].footing.position.y.abs() < 0.1
}
