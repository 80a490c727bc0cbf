import ./candle { Change }
import ./player { Player }

// The finger goes round `xs`, a tick at each, for two seconds. The wicks stand level with it, at
// `places`. Returns the tick at which each wick is lit and its index, in order.
fn lightings(places: [F64], xs: [F64]) -> List<(Int, Int)> {
  var dip = Dip(), lit = List<(Int, Int)>()
  var wicks: List<Vector?> = places.map(x => some(Vector { x }))
  for tick in 1..=120 {
    dip.tick(Vector { x: xs[(tick - 1) % xs.size] }, wicks)
    for index in 0..wicks.size {
      if dip.contact(index) != :touching { continue }
      lit.push((tick, index))
      wicks[index] = none
    }
  }

  lit
}

test "a wick is close at 30 units, and not beyond" {
  expect lightings([0.0], [each(-30.0, 0.0, 30.0)]) == [(27, 0)]
  expect lightings([0.0], [each(-30.01, 30.01)]) == []
}

test "a match is only passing for a fifth of a second" {
  var dip = Dip()
  for tick in 1..=13 {
    dip.tick(Vector {}, [Vector { x: 20.0 }, Vector { x: -25.0 }, Vector { y: 31.0 }, none])
    expect List.filled_by(4, index => dip.contact(index))
      == if tick <= 12 {
        List.filled(4, Contact.passing)
      } else {
        [Contact.dipping, :waiting, :passing, :passing]
      }
  }
}

test "moving away for one tick starts the count again" {
  expect lightings([0.0], List.filled(26, 25.0) + [31.0]) == []
}

test "the nearer wick is first, or the leftmost on a tie, wherever it is in the row" {
  expect lightings([-20.0, 20.0], [0.5]) == [(27, 1), (42, 0)]
  expect lightings([-20.0, 20.0], [-0.5]) == [(27, 0), (42, 1)]
  expect lightings([-20.0, 20.0], [each(0.0, 0.001)]) == [(27, 0), (42, 1)]
  expect lightings([20.0, -20.0], [each(0.0, 0.001)]) == [(27, 1), (42, 0)]
}

test "a finger that trembles between two wicks lights them just as soon" {
  expect lightings([-20.0, 20.0], [1.0, -1.0]) == [(27, 1), (42, 0)]
}

test "a finger that comes to rest nearer to a second wick lights that one first" {
  expect lightings([-20.0, 20.0], List.filled(20, -15.0) + List.filled(100, 5.0))
    == [(47, 1), (62, 0)]
}

fn let_go_cold(edit player: Player, indexes: [Int]) {
  for index in indexes { player.tap(player.wick(index)) }
  player.wait(25.0)
  player.changes.clear()
}

fn with_second_cold(half_width: F64 = 540.0) -> Player {
  var player = Player(half_width: half_width)
  let_go_cold(edit player, [1])
  player
}

test "a match that's held near a cold wick lights it within a second, and ticks no trick" {
  set_time_limit(120s)
  cold = with_second_cold(half_width: each(540.0, 235.0))
  for (x, y) in [(0.0, -25.0), (-25.0, 0.0), (25.0, 0.0), (18.0, -18.0)] {
    var player = copy cold
    player.strike(player.wick(1) + Vector { x, y })
    player.wait(1.0)
    expect player.room.lit_count() == 5 and player.changes == [Change.caught(0.0)]
    expect not player.progress.done.has(:relight)
  }
}

test "a match that's further off, or only passing, leaves a cold wick out" {
  var player = with_second_cold()
  wick = player.wick(1)
  player.strike(wick + Vector { x: 40.0 })
  player.wait(3.0)
  player.strike(wick - Vector { y: 50.0 })
  player.wait(3.0)
  player.strike(wick + Vector { x: -80.0, y: -25.0 })
  player.stroke_to(wick + Vector { x: 80.0, y: -25.0 }, 400.0)
  player.wait(2.0)
  expect player.changes == []
}

test "a match between two cold wicks lights the nearer within a second, and both within two" {
  var player = Player()
  player.move_candle(2, -248.0)
  let_go_cold(edit player, [1, 2])
  player.strike(Vector { x: -267.0, y: player.wick(2).y - 5.0 })
  for _ in 0..60 {
    if player.changes.is_empty() { player.frame() }
  }

  expect player.lit() == [true, false, true, true, true]
  player.wait(1.0)
  expect player.room.lit_count() == 5 and not player.progress.done.has(:relight)
}

test "a match lights a smoking wick from beside it, and from high on the smoke it's still a trick" {
  (offset, is_trick) = each((Vector { x: 25.0 }, false), (Vector { y: -50.0 }, true))
  var player = Player()
  player.tap(player.wick(1))
  player.wait(1.5)
  player.strike(player.wick(1) + offset)
  player.wait(1.0)
  expect player.room.lit_count() == 5 and player.progress.done.has(:relight) == is_trick
}

test "in a duel, a match that's held near the stub lights it, for one match and no point" {
  var player = Player.dueling()
  expect player.wait_for_blow() == 4
  player.wait(12.0)
  expect not player.lit()[4] and player.game().score.is_at_stake[4]
  player.strike(player.wick(4) + Vector { x: 25.0 })
  player.wait(1.0)
  expect player.lit()[4] and player.game().score.total() == 0 and player.game().matchbox.left == 4
}
