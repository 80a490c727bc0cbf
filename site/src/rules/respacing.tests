import ./drawn { Across, HalfWidth, Which }
import ./player { Player }

test "a table that shrinks keeps every candle on it, and none on top of another" {
  var player = Player()
  for index, x in [-32.0, -540.0] {
    player.room().carry(index, Vector { x })
    player.room().put_down(index)
  }

  player.resize(235.0)
  player.wait(2.0)
  places = player.places().sorted()
  expect places[0] >= -201.0 and places[4] <= 201.0
  for i in 1..5 { expect places[i] - places[i - 1] >= 32.0 }
  expect player.room().lit_count() == 5
}

test "turning a phone spills no wax and chills no flame" {
  var player = Player()
  player.resize(235.0)
  player.wait(0.3)
  expect player.changes() == []
  expect player.room().candles.all(candle => candle.wax.dripped == 0 and candle.wick.heat > 9_900)
}

test "turning a phone takes a candle's smoke along with it" {
  var player = Player()
  player.tap(player.wick(0))
  player.wait(2.0)
  player.resize(235.0)
  player.use_match(player.wick(0) - Vector { y: 75.0 }, 0.3)
  player.wait(1.0)
  expect player.changes() is [:pinched, :caught(:leap(leap))] and leap > 55.0
}

test "a window that's slowly narrowed merges no flames, and the row comes back as it's widened" {
  var player = Player()
  for step in 1..=610 {
    player.resize(235.0 + F64((step - 305).abs()))
    player.wait(player.frame_seconds)
  }

  expect player.tricks() == []
  expect player.places() == [-421.0, -292.0, -162.0, -32.0, 97.0]
}

test "a huddle is still a huddle after a phone is turned, and turned back" {
  var player = Player()
  player.move_candle(1, -389.0)
  player.move_candle(2, -357.0)
  for half_width in [235.0, 540.0] {
    player.resize(half_width)
    player.wait(1.0)
    expect player.room().largest_huddle() == 3
  }

  expect player.places() == [-421.0, -389.0, -357.0, -32.0, 97.0]
}

test "a candle that's moved after a phone is turned keeps its place through two more turns" {
  var player = Player()
  player.resize(235.0)
  player.move_candle(4, 150.0)
  expect player.places() == [-183.0, -127.0, -71.0, -14.0, 150.0]
  player.resize(540.0)
  expect player.places()[4] == 345.0
  player.resize(235.0)
  expect player.places() == [-183.0, -127.0, -71.0, -14.0, 150.0]
}

// The candles from left to right, each with the size of its huddle.
fn row_of(room: Room) -> List<(Int, Int)> {
  List
    .filled_by(5, index => (index, room.huddles()[index].size))
    .sorted_by(((index, _)) => room.candles[index].footing.position.x)
}

test "resizing keeps the candles' order and huddles, and going back restores every place" (
  first: HalfWidth,
  moves: [(HalfWidth?, Which, Across); 4],
  others: List<HalfWidth>,
  villain_x: Across,
) {
  set_time_limit(180s)
  var player = Player(half_width: F64(first))
  player.room().move_villain(F64(villain_x))
  for (resized_to, index, x) in moves {
    if resized_to is some(half_width) { player.resize(F64(half_width)) }
    player.room().carry(index, Vector { x: F64(x) })
    player.room().put_down(index)
  }

  // Without ticks, no flame goes out on the way.
  for _ in 0..300 { player.room().glide(tick_seconds) }
  arranged = copy player
  for half_width in others {
    player.resize(F64(half_width))
    for _ in 0..60 { player.room().glide(tick_seconds) }
    expect row_of(player.room()) == row_of(arranged.room())
    (places, reach) = (player.places().sorted(), player.room().reach())
    expect -reach <= places[0] and places[4] <= reach
    for i in 1..5 { expect places[i] - places[i - 1] >= 32.0 }
  }

  player.resize(arranged.room().half_width)
  expect player.places() == arranged.places()
  expect player.room().villain.x.is_near(arranged.room().villain.x, 0.001)
}
