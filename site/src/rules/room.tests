import ./ledger { Ledger }
import ./player { Player, changes_in }

test "the candles burn at the same pace on a slow screen and a fast one" {
  frames_per_second = each(20, 60, 144)
  var room = Room(500.0), ticked = Room(500.0)
  for _ in 0..2 * frames_per_second { _ = room.advance(1.0 / F64(frames_per_second)) }
  _ = room.advance(0.001)
  for _ in 0..120 { _ = ticked.tick() }
  expect room.lit_count() == 5
  expect room.candles.map(candle => candle.wax) == ticked.candles.map(candle => candle.wax)
}

test "a table that's left alone for 3,600 ticks has just this much wax in each state" {
  (half_width, expected) = each(
    (540.0, Ledger { solid: 1_822_269, melted: 14_203, dripped: 17_500, vapor: 396_028 }),
    (235.0, Ledger { solid: 1_822_338, melted: 14_216, dripped: 17_500, vapor: 395_946 }),
  )
  var room = Room(half_width)
  for _ in 0..3_600 { _ = room.advance(tick_seconds) }
  expect Ledger.of(room.candles) == expected
}

test "candles that are left alone are never chilled, and each burns to its last unit" {
  set_time_limit(180s)
  var room = Room(540.0), changes = List<Change>()
  for _ in 0..460 {
    changes.append(changes_in(room.advance(1.0)))
    expect room.candles.all(candle => candle.wick.heat == 10_000 or candle.wax.remaining() <= 30)
  }

  expect changes == List.filled(5, Change.lost_fuel)
  expect room.candles.all(candle => candle.wax.remaining() == 0) and not room.has_fire()
}

test "smoke doesn't light the smoke that it mingles with, while other candles burn" {
  var player = Player()
  player.tap(player.wick(0))
  player.tap(player.wick(1))
  player.wait(0.5)
  player.lift(1, Vector { x: player.wick(0).x, y: -60.0 })
  player.wait(1.0)

  (lower, upper) = (player.room().candles[0].trail.puffs, player.room().candles[1].trail.puffs)
  places = upper.map(puff => puff.position)
  expect lower.any(puff => puff.is_rich() and puff.is_touched_by(places))
  expect player.changes() == [Change.pinched, :pinched]
  expect player.room().candles[..2].all(candle => not candle.has_fire())
}
