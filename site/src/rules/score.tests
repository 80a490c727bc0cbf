import ./hand { strike_seconds }
import ./player { Player }
import ./vector { Vector }

// He blows at the candle numbered 2 in tick 100, and then these things happen to one candle.
fn total_after(candle: Int, changes: [(Change, Int)]) -> Int {
  var score = Score(5)
  score.note_breath(2, 100)
  for (change, tick) in changes { score.note_change(candle, change, tick) }
  score.total()
}

test "a point takes his own candle, blown out within a second, and then lit from 30 away" {
  expect total_after(2, [(:blown_out, 160), (:caught(:leap(30.0)), 900)]) == 1
  expect total_after(2, [(:blown_out, 161), (:caught(:leap(30.0)), 900)]) == 0
  expect total_after(2, [(:blown_out, 102), (:caught(:leap(29.9)), 900)]) == 0
  expect total_after(2, [(:blown_out, 102), (:caught(:close_match), 900)]) == 0
  expect total_after(3, [(:blown_out, 102), (:caught(:leap(50.0)), 900)]) == 0
  expect total_after(2, [(each(Change.pinched, :lost_fuel), 102), (:caught(:leap(50.0)), 900)]) == 0
}

test "only the next lighting counts, even if the candle is blown out again within the second" {
  (first_leap, total) = each((50.0, 1), (5.0, 0))
  again = [
    (Change.blown_out, 102),
    (:caught(:leap(first_leap)), 130),
    (:blown_out, 150),
    (:caught(:leap(50.0)), 300),
  ]
  expect total_after(2, again) == total
}

// Has a match alight 50 above a wick, `delay` seconds from now.
fn light_smoke(edit player: Player, index: Int, delay: F64) {
  // The hand takes a frame to arrive, another to strike, and a third for the flame to appear.
  player.wait(delay - strike_seconds - 3.0 * player.frame_seconds)
  player.use_match(player.wick(index) - Vector { y: 50.0 }, 0.2)
  player.wait(0.4)
}

test "relighting the smoke that he left earns a point, and relighting it after a pinch doesn't" {
  var player = Player.dueling(half_width: each(235.0, 540.0))
  expect player.wait_for_blow() == 4
  light_smoke(edit player, 4, 1.5)
  expect player.lit()[4] and player.duel().score.total() == 1
  expect player.duel().score.points[0].candle == 4 and player.duel().matchbox.left == 4
  player.tap(player.wick(4))
  _ = player.wait_for_blow()
  light_smoke(edit player, 4, 1.5)
  expect player.changes().last() is some(change) and tricks.is_relight(change)
  expect player.lit()[4] and player.duel().score.total() == 1
}

test "lighting the wick itself, 10 seconds after his breath, earns nothing" {
  var player = Player.dueling()
  expect player.wait_for_blow() == 4
  player.wait(10.0)
  player.use_match(player.wick(4), 0.6)
  expect player.lit()[4] and player.duel().score.total() == 0
}

fn after_he_blows_out_the_stub(seconds: F64) -> Player {
  var player = Player.dueling()
  expect player.wait_for_blow() == 4
  player.wait(seconds)
  expect not player.lit()[4]
  player
}

test "a match that's brought up beside the smoking stub lights it, and earns nothing" {
  var player = after_he_blows_out_the_stub(each(0.5, 1.0, 1.5))
  player.bring_match_beside(4)
  expect player.lit()[4] and player.duel().score.total() == 0
}

test "a match that's struck close to the smoking stub earns nothing, and one high above it does" {
  (seconds, x, y, total) =
    each((0.5, -14.0, 2.0, 0), (1.25, -14.0, -14.0, 0), (1.0, 0.0, -50.0, 1), (1.0, 0.0, -80.0, 1))
  var player = after_he_blows_out_the_stub(seconds)
  player.use_match(player.wick(4) + Vector { x, y }, 1.0)
  expect player.lit()[4] and player.duel().score.total() == total
}

test "a match that's brought down the stub's smoke earns a point, unless it outruns the fire" {
  (speed, total) = each((100.0, 1), (800.0, 0))
  var player = after_he_blows_out_the_stub(1.0)
  player.strike(player.wick(4) - Vector { y: 90.0 })
  player.stroke_to(player.wick(4) - Vector { y: 20.0 }, speed)
  player.wait(1.0)
  expect player.lit()[4] and player.duel().score.total() == total
}

// Lights each wick that's out, from the wick itself, and leaves the hand and the duel out of it.
fn light_the_row(edit player: Player) {
  for index in 0..5 {
    player.room().hold_match(player.wick(index), Vector {}, player.wick(index))
    _ = player.room().advance(0.6)
    player.room().put_match_away()
  }
}

test "after second 60, a match 50 above any wick, 1.5 seconds after his breath, earns its point" {
  set_time_limit(180s)
  var late = Player.dueling(half_width: each(235.0, 540.0))
  late.dodge_until(60.0)
  late.stroke_to(Vector { x: (-0.78 * late.room().half_width).round() }, 400.0)
  late.release()
  light_the_row(edit late)
  expect late.room().lit_count() == 5 and late.room().largest_huddle() == 1

  var targets = Set<Int>()
  while late.room().lit_count() > 0 {
    target = late.wait_for_blow()
    late.wait(0.1)
    if late.lit()[target] { continue }
    var player = copy late
    light_smoke(edit player, target, 1.4)
    expect player.lit()[target] and player.duel().score.total() == late.duel().score.total() + 1
    expect player.room().villain.marks == late.room().villain.marks
    targets.add(target)
  }

  expect targets.size == 5
}

test "a candle that he blew out earns nothing once midnight has come" {
  set_time_limit(120s)
  var player = Player.dueling()
  player.dodge_until(86.0)
  player.release()
  while player.lit()[0] { player.frame() }
  expect player.duel().score.is_at_stake[0]
  while player.duel().ending is none { player.frame() }
  score = player.duel().score
  light_smoke(edit player, 0, 1.0)
  expect player.changes().last() is some(change) and tricks.is_relight(change)
  expect player.duel().score == score and player.duel().ending == :lost_at_midnight
}
