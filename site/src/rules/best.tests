import ./player { Player }
import ./vector { Vector }

// Carries the stub's flame to 50 above a wick, and stands the stub where it was.
fn use_stub(edit player: Player, index: Int) {
  home = player.room().candles[4].footing.position
  foot = home + player.wick(index) - Vector { y: 50.0 } - player.wick(4)
  player.lift(4, Vector { ..home, y: foot.y })
  player.wait(0.7)
  player.stroke_to(foot, 400.0)
  player.wait(0.5)
  player.stroke_to(home, 400.0)
  player.release()
}

// Earns a point from each of his first breaths. Five matches would earn no more than five.
fn score(points: Int) -> Player {
  var player = Player.dueling(frames_per_second: 20)
  for breath in 0..points {
    target = player.wait_for_blow()
    if 1 <= breath <= points - 5 {
      use_stub(edit player, target)
      continue
    }

    player.wait(1.1)
    player.use_match(player.wick(target) - Vector { y: 50.0 }, 0.25)
  }

  player.wait(0.5)
  expect player.duel().score.total() == points
  player
}

fn win(points: Int, slow_seconds: F64 = 0.0) -> Duel {
  var player = score(points)
  player.game.is_slow = true
  player.wait(slow_seconds)
  player.game.is_slow = false
  player.dodge_until(90.0)

  // Slow motion does no harm once it's over.
  player.game.is_slow = true
  player.wait(0.1)
  expect player.duel().ending == :won and player.duel().score.total() == points
  player.duel()
}

test "the best is the highest score in a win that had no slow motion" {
  set_time_limit(180s)
  best = Best {}.after(win(3))
  expect best.score == 3
  expect best.after(win(2)) == best
  expect best.after(win(7, slow_seconds: 0.05)) == best
  expect best.after(win(4)).score == 4
  expect Best {}.after(win(0)).score == 0

  expect best.after(score(6).duel()) == best

  var player = score(5)
  player.wait(40.0)
  expect player.duel().ending == :lost_to_darkness and best.after(player.duel()) == best
  expect Best {}.after(player.duel()).score is none
}
