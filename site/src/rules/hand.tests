import ./drawn { HalfWidth, HuddleGap, Which }
import ./candle { Change }
import ./player { Player, changes_in }

fn swipe_past_first_candle(speed: F64, height: F64, frames_per_second: Int) -> Player {
  var player = Player(frames_per_second: frames_per_second)
  middle = player.wick(0) - Vector { y: height }
  player.jump_to(middle - Vector { x: 200.0 })
  player.stroke_to(middle + Vector { x: 55.0 }, speed)
  player
}

test "a slow wave leans a flame the way that it goes, and the flame stands up again" {
  var player = swipe_past_first_candle(350.0, 25.0, each(30, 60, 144))
  player.wait(0.1)
  expect player.flame_tip(0).x > player.wick(0).x + 20.0
  player.wait(2.0)
  expect player.flame_tip(0).x.is_near(player.wick(0).x, 4.0)
  expect player.changes() == []
}

test "a brisk wave makes a flame gutter, and it recovers" {
  var player = swipe_past_first_candle(950.0, 10.0, each(30, 60, 144))
  player.wait(0.1)
  expect player.room().candles[0].wick.thirst() < 16
  player.wait(2.0)
  expect player.room().candles[0].wick.thirst() == 22 and player.changes() == []
}

test "a quick swipe blows out the candle that it crosses, and no other" {
  var player = swipe_past_first_candle(each(1_600.0, 6_000.0), each(0.0, 25.0), each(30, 60, 144))
  player.wait(2.0)
  expect player.lit() == [false, true, true, true, true]
  expect player.changes() == [Change.blown_out]
}

test "on a phone's table, a candle that a flick blows out stays out" {
  set_time_limit(180s)
  (index, direction) = (each(0..5), each(-1.0, 1.0))
  (length, speed) = (each(100.0, 140.0, 200.0), each(1_800.0, 2_500.0))
  var player = Player(half_width: 235.0)
  player.flick(player.wick(index) - Vector { y: 20.0 }, direction * length, speed)
  player.wait(10.0)
  expect player.changes().all(change => change is :blown_out)
  expect not player.tricks().has(:relight)
  if length == 200.0 { expect not player.lit()[index] }
}

test "on a phone's table, a swipe takes one flame, whether or not the finger has circled first" {
  var player = Player(frames_per_second: 144, half_width: 235.0)
  player.circle(Vector { x: -140.0, y: -237.0 }, each(0.0, 8.0, 10.0))
  player.stroke_to(player.pointer + Vector { x: 140.0 }, 2_800.0)
  player.wait(1.0)
  expect player.changes() == [Change.blown_out]
}

test "on a phone's table, the stub's smoke doesn't wander into the tall flame beside it" {
  var player = Player(half_width: 235.0)
  player.wait(2.0)
  player.flick(player.wick(4) - Vector { y: 20.0 }, 200.0, 2_500.0)
  player.wait(10.0)
  expect player.changes() == [Change.blown_out]
}

test "blowing out a second candle doesn't relight the first" {
  var player = Player()
  for index in [2, 1] {
    player.flick(player.wick(index) - Vector { y: 20.0 }, 140.0, 2_500.0)
    player.wait(2.0)
  }

  expect player.changes() == [Change.blown_out, :blown_out]
}

test "on a phone's table, a match lights the white smoke of a candle that was blown out" {
  var player = Player(half_width: 235.0)
  player.flick(player.wick(1) - Vector { y: 20.0 }, 100.0, 1_800.0)
  player.wait(2.0)
  expect player.lit() == [true, false, true, true, true]
  player.use_match(player.wick(1) - Vector { y: 50.0 }, 0.3)
  player.wait(1.0)
  expect player.changes() is [:blown_out, :caught(_)] and player.tricks().has(:relight)
  expect player.room().lit_count() == 5
}

test "a quick swipe well above the flames blows nothing out" {
  var player = swipe_past_first_candle(6_000.0, 120.0, 60)
  player.wait(2.0)
  expect player.changes() == []
}

test "a hand that leaves and comes back on the other side hasn't crossed the flames" {
  var player = Player()
  player.jump_to(player.wick(0) - Vector { x: 100.0 })
  player.jump_to(player.wick(3) + Vector { x: 100.0 })
  expect player.room().air.gusts.is_empty()
}

test "a tap on a flame pinches it out, but not a tap elsewhere or one that's interrupted" {
  var player = Player()
  player.tap(player.wick(1) - Vector { y: 30.0 })
  player.tap(player.wick(2) - Vector { y: 120.0 })
  player.jump_to(player.wick(3))
  player.press()
  player.jump_to(player.wick(3))
  player.release()
  player.wait(1.0)
  expect player.lit() == [true, false, true, true, true]
}

test "a tap high on a shared flame pinches it out" {
  var player = Player()
  player.move_candle(2, -260.0)
  player.tap(player.wick(1) + Vector { x: 16.0, y: -85.0 })
  player.wait(2.0)
  expect player.lit() == [true, false, false, true, true]
}

type Crowd = Int where 1 <= it <= 4
type Breeze = Int where -400 <= it <= 400
type Aside = Int where -100 <= it <= 100
type Percent = Int where 0 <= it <= 99

test "a tap anywhere along a flame pinches it, however it leans and wherever the villain is" (
  crowd: Crowd,
  gap: HuddleGap,
  breeze: Breeze,
  villain_aside: Aside,
  along: Percent,
) {
  set_time_limit(180s)
  var player = Player(frames_per_second: 20)
  for i in 1..crowd { player.move_candle(i, -421.0 + F64(i * gap)) }
  middle = player.wick(0) - Vector { y: 30.0 }
  player.room().move_villain(middle.x + F64(villain_aside))
  player.room()
    .stir(middle - Vector { x: 90.0 }, middle + Vector { x: 90.0 }, Vector { x: F64(breeze) })

  player.wait(0.2)

  flame = player.room().candles[0].trail.flames()
  player.game.move_hand(flame[flame.size * along / 100], :pointer(2))
  player.press()
  player.release()
  player.wait(0.1)
  expect player.changes().has(:pinched) and not player.lit()[0]
}

test "a match in the smoke of a candle that was blown out relights it from far above" {
  var player = swipe_past_first_candle(2_000.0, 20.0, each(30, 60, 144))
  player.wait(each(1.5, 3.5))
  player.use_match(player.wick(0) - Vector { y: 75.0 }, 0.3)
  player.wait(1.0)
  expect player.changes() is [:blown_out, :caught(:leap(leap))] and leap > 55.0
}

test "a match does nothing beside the smoke, or once the smoke is stale" {
  (delay, aside) = each((2.0, 50.0), (9.0, 0.0))
  var player = Player()
  player.tap(player.wick(0))
  player.wait(delay)
  player.use_match(player.wick(0) + Vector { x: aside, y: -75.0 }, 1.0)
  player.wait(1.0)
  expect player.changes() == [Change.pinched]
}

test "a match can be carried briskly into smoke without cutting it" {
  var player = Player()
  player.tap(player.wick(0))
  player.jump_to(player.wick(0) + Vector { x: 200.0, y: -160.0 })
  player.press()
  player.wait(1.5)
  player.stroke_to(player.wick(0) - Vector { y: 80.0 }, 700.0)
  player.wait(1.5)
  expect player.lit() == [true, true, true, true, true]
}

test "a press that moves off strikes no match, and one that strikes a match pinches nothing" {
  var player = Player()
  player.jump_to(Vector { y: -450.0 })
  player.press()
  player.stroke_to(Vector { x: 50.0, y: -450.0 }, 300.0)
  player.wait(1.0)
  expect not player.room().matchstick.has_fire()
  player.use_match(player.wick(0), 0.2)
  player.wait(0.5)
  expect player.changes() == [] and not player.room().matchstick.has_fire()
}

test "a candle is carried, drops to the table beside its neighbor, and stays alight" {
  var player = Player()
  player.lift(0, Vector { x: -25.0, y: -200.0 }, speed: each(400.0, 9_000.0))
  player.wait(1.5)
  expect player.room().candles[0].footing.position.y.round() == -200.0
  player.release()
  player.wait(1.0)
  expect player.places() == [0.0, -292.0, -162.0, -32.0, 97.0]
  expect player.room().candles[0].footing.position.y.round() == 0.0
  expect player.changes() == []
}

test "a press on a candle picks it up, even at the edge of a neighbor's flame" {
  var player = Player()
  player.move_candle(4, 0.0)
  place = Vector { x: -9.0, y: -132.0 }
  expect player.room().candles[4].is_within_pinch(place)
  player.jump_to(place)
  player.press()
  expect player.game.hand.grip is :carrying(3, _)
}

test "one long, quick carry can blow a candle out" {
  var player = Player()
  player.lift(0, Vector { x: 506.0, y: -300.0 }, speed: 1_200.0)
  player.wait(0.4)
  player.release()
  player.wait(2.0)
  expect player.changes() == [Change.blown_out]
}

test "a candle can't be carried off the table, and is put down if the hand is called away" {
  var player = Player()
  player.lift(4, Vector { x: 2_000.0, y: -2_000.0 }, speed: 2_000.0)
  expect player.room().candles[4].footing.position.y.round() == -300.0
  player.jump_to(Vector { y: -500.0 })
  player.wait(1.5)
  expect player.room().candles[4].footing.position.distance_to(Vector { x: 506.0 }) < 0.5
}

test "one candle's flame relights another down its smoke" {
  var player = Player()
  player.tap(player.wick(3))
  player.lift(4, Vector { x: 60.0, y: -200.0 })
  player.wait(0.7)
  player.stroke_to(Vector { x: -32.0, y: -200.0 }, 300.0)
  player.wait(1.5)
  expect player.changes() is [:pinched, :caught(:leap(leap))] and leap > 55.0
}

type Tenths = Int where 0 <= it <= 40
type Length = Int where 100 <= it <= 600
type Speed = Int where 1_500 <= it <= 8_000
type Height = Int where -20 <= it <= 80

// It's aimed `aside` from a wick and `height` above it, after a pause.
data Swipe {
  pause: Tenths,
  index: Which,
  aside: Aside,
  height: Height,
  length: Length,
  goes_left: Bool,
  speed: Speed,
}

fn make_swipe(edit player: Player, swipe: Swipe) {
  player.wait(0.1 * F64(swipe.pause))
  middle = player.wick(swipe.index) + Vector { x: F64(swipe.aside), y: F64(-swipe.height) }
  player.flick(
    middle,
    F64(if swipe.goes_left { -swipe.length } else { swipe.length }),
    F64(swipe.speed),
  )
}

test "on a fresh table of any size, no run of level swipes lights a candle" (
  half_width: HalfWidth,
  swipes: [Swipe; 4],
) {
  set_time_limit(180s)

  // The candles stand closest on the narrowest table, so every run is tried there too.
  for width in [F64(half_width), 235.0] {
    var player = Player(half_width: width)
    for swipe in swipes { make_swipe(edit player, swipe) }
    player.wait(7.0)
    expect player.changes().all(change => change is :blown_out)
  }
}

test "on the narrowest table, no smoke finds a flame by itself, whatever the draft is doing" {
  set_time_limit(180s)
  var room = Room(235.0)
  for _ in 0..90 {
    _ = room.advance(1.0)
    for index in [1, 4] {
      var smoking = copy room
      smoking.pinch(room.candles[index].source())
      expect changes_in(smoking.advance(4.0)) == [:pinched]
    }
  }
}

test "smoke that's left alone is rich for its first two seconds, whatever the draft is doing" {
  set_time_limit(180s)
  var room = Room(540.0)
  for _ in 0..90 {
    _ = room.advance(1.0)
    var smoking = copy room
    smoking.pinch(room.candles[1].source())
    _ = smoking.advance(2.0)
    expect smoking.candles[1].trail.puffs.all(puff => puff.is_rich())
  }
}

test "on a table of any size, a match lights the smoke two seconds after any swipe" (
  half_width: HalfWidth,
  swipe: Swipe,
) {
  set_time_limit(180s)
  var player = Player(half_width: F64(half_width))
  make_swipe(edit player, swipe)
  player.wait(2.0)
  if player.lit().find(false) is some(index) {
    player.use_match(player.wick(index) - Vector { y: 50.0 }, 0.3)
    player.wait(1.0)
    expect player.lit()[index]
  }
}

type Radius = Int where 0 <= it <= 16
type Turns = Int where 1 <= it <= 6
type Lingering = Int where 0 <= it <= 150
type Pace = Int where 300 <= it <= 3_000
type FrameRate = Int where 20 <= it <= 144

// Moves 100 to the right. Returns how far above or below `middle` that could have leaned a flame.
fn reach_of_move(edit player: Player, middle: Vector, speed: F64) -> Int {
  player.stroke_to(player.pointer + Vector { x: 100.0 }, speed)
  var reach = 0
  for _ in 0..10 {
    for y in -300..=300 by 4 {
      places = [0.0, 50.0, 100.0, 150.0].map(x => middle + Vector { x, y: F64(y) })
      if places.any(place => player.room().air.stirring_at(place).length() > 25.0) {
        reach = max(reach, y.abs())
      }
    }

    player.wait(0.1)
  }

  reach
}

test "a move reaches no further for any lingering that came before it" (
  radius: Radius,
  turns: Turns,
  tenths: Lingering,
  speed: Pace,
  frames_per_second: FrameRate,
) {
  set_time_limit(180s)
  middle = Vector { y: -700.0 }
  var lingerer = Player(frames_per_second: frames_per_second), rested = copy lingerer
  lingerer.circle(middle, 0.1 * F64(tenths), radius: F64(radius), turns_a_second: F64(turns))
  rested.jump_to(lingerer.pointer)

  // The circle has a wind of its own, which is `radius` further out. The rest is for the grid.
  expect reach_of_move(edit lingerer, middle, F64(speed))
    <= reach_of_move(edit rested, middle, F64(speed)) + radius + 8
}
