import ./player { Player }
import ./vector { Vector }

// Earns this many points with matches.
fn score(points: Int) -> Player {
  var player = Player.dueling(frames_per_second: 20)
  for _ in 0..points {
    target = player.wait_for_blow()
    player.wait(1.1)
    player.use_match(player.wick(target) - Vector { y: 50.0 }, 0.3)
  }

  player.wait(0.5)
  expect player.game().score.total() == points
  player
}

fn win(points: Int, slow_seconds: F64 = 0.0) -> Duel {
  var player = score(points)
  player.is_slow = true
  player.wait(slow_seconds)
  player.is_slow = false
  player.dodge_until(90.0)

  // Slow motion does no harm once it's over.
  player.is_slow = true
  player.wait(0.1)
  expect player.game().ending == :won and player.game().score.total() == points
  player.game()
}

test "the best is the highest score in a win that had no slow motion" {
  set_time_limit(180s)
  best = Best {}.after(win(3))
  expect best.score == 3
  expect best.after(win(2)) == best
  expect best.after(win(5, slow_seconds: 0.05)) == best
  expect best.after(win(4)).score == 4
  expect Best {}.after(win(0)).score == 0

  var player = score(5)
  expect best.after(player.game()) == best
  player.wait(40.0)
  expect player.game().ending == :lost_to_darkness and best.after(player.game()) == best
  expect Best {}.after(player.game()).score is none
}
