import ./candle { Change }
import ./player { Player }
import ./vector { Vector }

const far_away = Vector { x: 450.0, y: -480.0 }

fn counts(player: Player) -> (Int, Int) {
  (player.duel().matchbox.struck, player.duel().matchbox.left)
}

test "a match goes out after 3 of the room's seconds, and no other is struck until the next press" {
  var player = Player.dueling(frames_per_second: each(10, 60, 144))
  player.game.is_slow = each(false, true)
  player.jump_to(far_away)
  player.press()
  var struck_at = 0
  while counts(player) == (0, 5) {
    struck_at = player.duel().ticks
    player.frame()
  }

  player.frame()
  while player.room().matchstick.has_fire() { player.frame() }
  expect (player.duel().ticks - struck_at - 180).abs() <= 1
  player.wait(1.0)
  expect counts(player) == (1, 4) and not player.room().matchstick.has_fire()
  player.release()
  player.press()
  player.wait(0.6)
  expect counts(player) == (2, 3) and player.room().matchstick.has_fire()
}

// He has just blown out the fourth candle, and the stub is out too.
fn out_of_matches() -> Player {
  var player = Player.dueling()
  for struck in 1..=5 {
    player.use_match(far_away, 0.0)
    expect counts(player) == (struck, 5 - struck)
  }

  while player.lit()[3] { player.frame() }
  player
}

test "with no match left, a held press neither strikes nor pinches, though a tap still pinches" {
  var player = out_of_matches()
  player.wait(1.0)
  player.try_match(player.wick(3) - Vector { y: 50.0 }, 0.5)
  player.try_match(player.wick(0) - Vector { y: 20.0 }, 0.2)
  player.wait(0.2)
  expect player.changes() == [Change.blown_out, :blown_out] and counts(player) == (5, 0)
  player.tap(player.wick(0))
  player.wait(0.1)
  expect player.changes().last() == :pinched
}

test "with no match left, a flame that's carried to his smoke still earns a point" {
  var player = out_of_matches()
  foot = player.wick(3)
    - Vector { y: 50.0 }
    - (player.wick(2) - player.room().candles[2].footing.position)
  player.lift(2, Vector { x: -162.0, y: foot.y })
  player.wait(0.8)
  player.stroke_to(foot, 300.0)
  player.wait(1.0)
  expect player.lit()[3] and player.duel().score.total() == 1
}

test "taps, sweeps and drags spend no match" {
  var player = Player.dueling()
  player.tap(far_away)
  player.press()
  player.stroke_to(far_away - Vector { x: 100.0 }, 200.0)
  player.wait(0.5)
  player.move_candle(0, -450.0)
  expect counts(player) == (0, 5)
}

test "outside a duel, matches never run out or burn down" {
  var player = Player()
  for _ in 0..6 { player.use_match(far_away, 0.0) }
  player.press()
  player.wait(5.0)
  expect player.room().matchstick.has_fire()
}
