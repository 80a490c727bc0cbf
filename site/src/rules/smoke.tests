// How smoke drifts: it stays rich enough for a match, and keeps clear of the other flames.
import ./candle { Change }
import ./drawn { HalfWidth, Which }
import ./player { Player, changes_in }
import ./room { Room }
import ./vector { Vector }

test "smoke that's left alone is rich for its first two seconds, whatever the draft is doing" {
  set_time_limit(180s)
  var room = Room(540.0)
  for _ in 0..90 {
    _ = room.advance(1.0)
    var smoking = copy room
    smoking.pinch(room.candles[1].source())
    _ = smoking.advance(2.0)
    expect smoking.candles[1].trail.puffs.all(puff => puff.is_rich())
  }
}

test "on the narrowest table, no smoke finds a flame by itself, whatever the draft is doing" {
  set_time_limit(180s)
  var room = Room(235.0)
  for _ in 0..90 {
    _ = room.advance(1.0)
    for index in [1, 4] {
      var smoking = copy room
      smoking.pinch(room.candles[index].source())
      expect changes_in(smoking.advance(4.0)) == [:pinched]
    }
  }
}

test "on a phone's table, the stub's smoke doesn't wander into the tall flame beside it" {
  var player = Player(half_width: 235.0)
  player.wait(2.0)
  player.flick(player.wick(4) - Vector { y: 20.0 }, 200.0, 2_500.0)
  player.wait(10.0)
  expect player.changes() == [Change.blown_out]
}

test "on a phone's table, a candle that a flick blows out stays out" {
  set_time_limit(180s)
  (index, direction) = (each(0..5), each(-1.0, 1.0))
  (length, speed) = (each(100.0, 140.0, 200.0), each(1_800.0, 2_500.0))
  var player = Player(half_width: 235.0)
  player.flick(player.wick(index) - Vector { y: 20.0 }, direction * length, speed)
  player.wait(10.0)
  expect player.changes().all(change => change is :blown_out)
  expect not player.tricks().has(:relight)
  if length == 200.0 { expect not player.lit()[index] }
}

test "blowing out a second candle doesn't relight the first" {
  var player = Player()
  for index in [2, 1] {
    player.flick(player.wick(index) - Vector { y: 20.0 }, 140.0, 2_500.0)
    player.wait(2.0)
  }

  expect player.changes() == [Change.blown_out, :blown_out]
}

test "on a phone's table, a match lights the white smoke of a candle that was blown out" {
  var player = Player(half_width: 235.0)
  player.flick(player.wick(1) - Vector { y: 20.0 }, 100.0, 1_800.0)
  player.wait(2.0)
  expect player.lit() == [true, false, true, true, true]
  player.use_match(player.wick(1) - Vector { y: 50.0 }, 0.3)
  player.wait(1.0)
  expect player.changes() is [:blown_out, :caught(_)] and player.tricks().has(:relight)
  expect player.room().lit_count() == 5
}

type Tenths = Int where 0 <= it <= 40
type Miss = Int where -100 <= it <= 100
type Length = Int where 100 <= it <= 600
type Speed = Int where 1_500 <= it <= 8_000
type Height = Int where -20 <= it <= 80

// It's aimed `aside` from a wick and `height` above it, after a pause.
data Swipe {
  pause: Tenths,
  index: Which,
  aside: Miss,
  height: Height,
  length: Length,
  goes_left: Bool,
  speed: Speed,
}

fn make_swipe(edit player: Player, swipe: Swipe) {
  player.wait(0.1 * F64(swipe.pause))
  middle = player.wick(swipe.index) + Vector { x: F64(swipe.aside), y: F64(-swipe.height) }
  player.flick(
    middle,
    F64(if swipe.goes_left { -swipe.length } else { swipe.length }),
    F64(swipe.speed),
  )
}

test "on a fresh table of any size, no run of level swipes lights a candle" (
  half_width: HalfWidth,
  swipes: [Swipe; 4],
) {
  set_time_limit(180s)

  // The candles stand closest on the narrowest table, so every run is tried there too.
  for width in [F64(half_width), 235.0] {
    var player = Player(half_width: width)
    for swipe in swipes { make_swipe(edit player, swipe) }
    player.wait(7.0)
    expect player.changes().all(change => change is :blown_out)
  }
}

test "on a table of any size, a match lights the smoke two seconds after any swipe" (
  half_width: HalfWidth,
  swipe: Swipe,
) {
  set_time_limit(180s)
  var player = Player(half_width: F64(half_width))
  make_swipe(edit player, swipe)
  player.wait(2.0)
  if player.lit().find(false) is some(index) {
    player.use_match(player.wick(index) - Vector { y: 50.0 }, 0.3)
    player.wait(1.0)
    expect player.lit()[index]
  }
}
