import ./player { Player }
import ./room { Room }

fn sizes(places: [F64?]) -> List<Int> {
  find(places.map(place => place.map(x => Vector { x }))).map(huddle => huddle.size)
}

test "neighbors join, and so do their neighbors, in whatever order they come" {
  expect sizes([0.0, 48.0, 97.0]) == [2, 2, 1]
  expect sizes([0.0, 120.0, 40.0, 300.0, 80.0]) == [4, 4, 4, 1, 4]
  expect sizes([]) == []
}

test "a candle that's out joins nothing, and nor does one that's far lower" {
  expect sizes([0.0, none, 64.0]) == [1, 1, 1]
  expect find([Vector {}, Vector { x: 32.0, y: 63.0 }]) == [Huddle {}, Huddle {}]
}

fn tips_over_a_second(edit player: Player, index: Int) -> List<F64> {
  var heights = List<F64>()
  for _ in 0..30 {
    player.wait(1.0 / 30.0)
    heights.push(player.wick(index).y - player.flame_tip(index).y)
  }

  heights
}

test "two candles side by side share one tall flicker, until they're parted" {
  var player = Player()
  lone = tips_over_a_second(edit player, 1).max() else 0.0
  player.move_candle(2, player.wick(1).x + 20.0)
  shared = tips_over_a_second(edit player, 1)
  expect shared.all(height => height > 1.2 * lone)
  expect (shared.max() else 0.0) - (shared.min() else 0.0) > 25.0
  for _ in 0..30 {
    player.wait(1.0 / 30.0)
    expect player.flame_tip(1).x.is_near(player.flame_tip(2).x, 8.0)
  }

  player.move_candle(2, -162.0)
  expect tips_over_a_second(edit player, 1).all(height => height < 1.1 * lone)
}

test "one quick swipe blows out a whole huddle, and its tatters don't light it again" {
  var player = Player()
  player.move_candle(0, -300.0)
  player.move_candle(2, -280.0)
  expect player.room().largest_huddle() == 3
  player.jump_to(player.wick(1) + Vector { x: -200.0, y: -15.0 })
  player.stroke_to(player.wick(1) + Vector { x: 120.0, y: -15.0 }, each(1_800.0, 5_000.0))
  player.wait(3.0)
  expect player.lit() == [false, false, false, true, true]
}

test "a huddle of any size burns on, at full heat" {
  set_time_limit(120s)
  size = each(2..=5)
  var room = Room(540.0)

  // The stub is too low to join the others, unless it's held up.
  for i in 0..size {
    room.carry(i, Vector { x: -480.0 + 32.0 * F64(i), y: if i == 4 { -110.0 } else { 0.0 } })
  }

  expect room.advance(10.0) == []
  expect room.largest_huddle() == size
  expect room.candles.all(candle => candle.wick.heat == 10_000)
}

test "a flame beside a candle that's out has nothing to share" {
  var player = Player()
  player.tap(player.wick(1))
  player.wait(9.0)
  player.move_candle(2, player.wick(1).x + 20.0)
  expect player.places()[1..3] == [-292.0, -260.0]
  expect player.lit() == [true, false, true, true, true] and player.room().largest_huddle() == 1
}

test "a shared flame pulses two or three times in a second, and never faster" {
  huddle = Huddle { size: each(2..=5) }
  vigors = List.filled_by(601, tick => huddle.vigor(Vector {}, F64(tick) / 60.0))
  var peaks = 0
  for i in 1..600 {
    if vigors[i - 1] < vigors[i] and vigors[i] >= vigors[i + 1] { peaks += 1 }
  }

  expect 20 <= peaks < 30
}
