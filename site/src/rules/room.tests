import ./drawn { HalfWidth, Which }
import ./ledger { Ledger }
import ./player { Player, changes_in }

test "the candles burn at the same pace on a slow screen and a fast one" {
  frames_per_second = each(20, 60, 144)
  var room = Room(500.0), ticked = Room(500.0)
  for _ in 0..2 * frames_per_second { _ = room.advance(1.0 / F64(frames_per_second)) }
  _ = room.advance(0.001)
  for _ in 0..120 { _ = ticked.tick() }
  expect room.lit_count() == 5
  expect room.candles.map(candle => candle.wax) == ticked.candles.map(candle => candle.wax)
}

test "a table that's left alone for 3,600 ticks has just this much wax in each state" {
  (half_width, expected) = each(
    (540.0, Ledger { solid: 1_822_269, melted: 14_203, dripped: 17_500, vapor: 396_028 }),
    (235.0, Ledger { solid: 1_822_338, melted: 14_216, dripped: 17_500, vapor: 395_946 }),
  )
  var room = Room(half_width)
  for _ in 0..3_600 { _ = room.advance(tick_seconds) }
  expect Ledger.of(room.candles) == expected
}

test "a table that shrinks keeps every candle on it, and none on top of another" {
  var player = Player()
  for index, x in [-32.0, -540.0] {
    player.room().carry(index, Vector { x })
    player.room().put_down(index)
  }

  player.resize(235.0)
  player.wait(2.0)
  places = player.places().sorted()
  expect places[0] >= -201.0 and places[4] <= 201.0
  for i in 1..5 { expect places[i] - places[i - 1] >= 32.0 }
  expect player.room().lit_count() == 5
}

test "turning a phone spills no wax and chills no flame" {
  var player = Player()
  player.resize(235.0)
  player.wait(0.3)
  expect player.changes() == []
  expect player.room().candles.all(candle => candle.wax.dripped == 0 and candle.wick.heat > 9_900)
}

test "turning a phone takes a candle's smoke along with it" {
  var player = Player()
  player.tap(player.wick(0))
  player.wait(2.0)
  player.resize(235.0)
  player.use_match(player.wick(0) - Vector { y: 75.0 }, 0.3)
  player.wait(1.0)
  expect player.changes() is [:pinched, :caught(:leap(leap))] and leap > 55.0
}

test "a window that's slowly narrowed merges no flames, and the row comes back as it's widened" {
  var player = Player()
  for step in 1..=610 {
    player.resize(235.0 + F64((step - 305).abs()))
    player.wait(player.frame_seconds)
  }

  expect player.tricks() == []
  expect player.places() == [-421.0, -292.0, -162.0, -32.0, 97.0]
}

test "a huddle is still a huddle after a phone is turned, and turned back" {
  var player = Player()
  player.move_candle(1, -389.0)
  player.move_candle(2, -357.0)
  for half_width in [235.0, 540.0] {
    player.resize(half_width)
    player.wait(1.0)
    expect player.room().largest_huddle() == 3
  }

  expect player.places() == [-421.0, -389.0, -357.0, -32.0, 97.0]
}

test "a candle that's moved after a phone is turned keeps its place through two more turns" {
  var player = Player()
  player.resize(235.0)
  player.move_candle(4, 150.0)
  expect player.places() == [-183.0, -127.0, -71.0, -14.0, 150.0]
  player.resize(540.0)
  expect player.places()[4] == 345.0
  player.resize(235.0)
  expect player.places() == [-183.0, -127.0, -71.0, -14.0, 150.0]
}

fn is_pinched_from(x: F64, y: F64) -> Bool {
  var room = Room(540.0)
  room.pinch(room.candles[2].source() + Vector { x, y })
  changes_in(room.advance(0.1)) == [:pinched]
}

test "a pinch has to be on the flame, or very near it" {
  expect is_pinched_from(each(-21.0, 21.0), each(-69.0, 11.0))
  expect not is_pinched_from(-23.0, 0.0) and not is_pinched_from(23.0, 0.0)
  expect not is_pinched_from(0.0, -71.0) and not is_pinched_from(0.0, 13.0)
}

test "candles that are left alone are never chilled, and each burns to its last unit" {
  set_time_limit(180s)
  var room = Room(540.0), changes = List<Change>()
  for _ in 0..460 {
    changes.append(changes_in(room.advance(1.0)))
    expect room.candles.all(candle => candle.wick.heat == 10_000 or candle.wax.remaining() <= 30)
  }

  expect changes == List.filled(5, Change.lost_fuel)
  expect room.candles.all(candle => candle.wax.remaining() == 0) and not room.has_fire()
}

test "smoke doesn't light the smoke that it mingles with, while other candles burn" {
  var player = Player()
  player.tap(player.wick(0))
  player.tap(player.wick(1))
  player.wait(0.5)
  player.lift(1, Vector { x: player.wick(0).x, y: -60.0 })
  player.wait(1.0)

  (lower, upper) = (player.room().candles[0].trail.puffs, player.room().candles[1].trail.puffs)
  places = upper.map(puff => puff.position)
  expect lower.any(puff => puff.is_rich() and puff.is_touched_by(places))
  expect player.changes() == [Change.pinched, :pinched]
  expect player.room().candles[..2].all(candle => not candle.has_fire())
}

test "a flame's tip can be pinched, but not the air above it" {
  var player = Player()
  player.tap(player.flame_tip(0) - Vector { y: 25.0 })
  player.tap(player.flame_tip(1) - Vector { y: 8.0 })
  player.wait(0.5)
  expect player.lit() == [true, false, true, true, true]
}

type Across = Int where -700 <= it <= 700
type Up = Int where -60 <= it <= 600
type Pace = Int where 1 <= it <= 8

type Gesture =
  | stroke(Across, Up, Pace)
  | reach_for_flame(Which, Pace)
  | reach_for_holder(Which)
  | press
  | release
  | come_back(Across, Up)
  | pause(Pace)
  | resize(Pace)

fn perform(edit player: Player, gesture: Gesture) {
  match gesture {
    :stroke(x, up, pace) => player.stroke_to(Vector { x: F64(x), y: F64(-up) }, 600.0 * F64(pace))
    :reach_for_flame(index, pace) => {
      player.stroke_to(player.wick(index) - Vector { y: 20.0 }, 600.0 * F64(pace))
    }
    :reach_for_holder(index) => player.jump_to(player.room().candles[index].footing.position)
    :press => player.press()
    :release => player.release()
    :come_back(x, up) => player.jump_to(Vector { x: F64(x), y: F64(-up) })
    :pause(pace) => player.wait(0.1 * F64(pace))
    :resize(pace) => player.resize(235.0 + 43.0 * F64(pace - 1))
  }
}

test "after any gestures, the candles stand apart on the table, and the air settles" (
  gestures: [Gesture; 10],
) {
  set_time_limit(180s)
  var player = Player(frames_per_second: 20)
  for gesture in gestures { perform(edit player, gesture) }
  player.game.leave()
  player.wait(2.5)

  room = player.room()
  places = player.places().sorted()
  expect places[0] > -room.half_width and places[4] < room.half_width
  for i in 1..5 { expect places[i] - places[i - 1] >= 32.0 }
  expect room.candles.all(candle => candle.footing.position.y.abs() < 0.1)
  expect room.air.gusts.is_empty() and not room.matchstick.has_fire()
  for puffs in room.trails() {
    expect puffs.size <= 280 and puffs.all(puff => puff.position.length() < 5_000.0)
  }
}

// The candles from left to right, each with the size of its huddle.
fn row_of(room: Room) -> List<(Int, Int)> {
  List
    .filled_by(5, index => (index, room.huddles()[index].size))
    .sorted_by(((index, _)) => room.candles[index].footing.position.x)
}

test "resizing keeps the candles' order and huddles, and going back restores every place" (
  first: HalfWidth,
  moves: [(HalfWidth?, Which, Across); 4],
  others: List<HalfWidth>,
  villain_x: Across,
) {
  set_time_limit(180s)
  var player = Player(half_width: F64(first))
  player.room().move_villain(F64(villain_x))
  for (resized_to, index, x) in moves {
    if resized_to is some(half_width) { player.resize(F64(half_width)) }
    player.room().carry(index, Vector { x: F64(x) })
    player.room().put_down(index)
  }

  // Without ticks, no flame goes out on the way.
  for _ in 0..300 { player.room().glide(tick_seconds) }
  arranged = copy player
  for half_width in others {
    player.resize(F64(half_width))
    for _ in 0..60 { player.room().glide(tick_seconds) }
    expect row_of(player.room()) == row_of(arranged.room())
    (places, reach) = (player.places().sorted(), player.room().reach())
    expect -reach <= places[0] and places[4] <= reach
    for i in 1..5 { expect places[i] - places[i - 1] >= 32.0 }
  }

  player.resize(arranged.room().half_width)
  expect player.places() == arranged.places()
  expect player.room().villain.x.is_near(arranged.room().villain.x, 0.001)
}

type Tenths = Int where 0 <= it <= 60
type Slope = Int where -10 <= it <= 60

test "on a row of any size, a breath blows out one flame, which stays out, and whose smoke burns" (
  half_width: HalfWidth,
  pause: Tenths,
  breaths: [(Which, Bool, Slope); 4],
) {
  set_time_limit(180s)
  for width in [F64(half_width), 235.0] {
    var player = Player(frames_per_second: 20, half_width: width)
    player.wait(0.1 * F64(pause))
    for (index, is_from_left, slope) in breaths {
      var expected = player.lit()
      expected[index] = false
      was_lit = player.lit()[index]
      aim = player.room().candles[index].heart()
      player.room()
        .blow(aim - Vector { x: if is_from_left { 80.0 } else { -80.0 }, y: F64(slope) }, aim)
      player.wait(0.2)
      expect player.lit() == expected

      // The match is alight 1.5 seconds after the breath.
      player.wait(0.9)
      var rival = copy player
      rival.use_match(rival.wick(index) - Vector { y: 50.0 }, 0.15)
      rival.wait(0.5)
      if was_lit {
        expect rival.changes().last() is some(:caught(:leap(leap))) and leap >= 30.0
      }

      // This is the soonest that the villain can blow again.
      player.wait(1.5)
    }

    player.wait(4.0)
    expect player.changes().all(change => change is :blown_out)
  }
}

type Ticks = Int where 0 <= it <= 12

test "a swipe that missed every flame isn't brought down on one by a resize" (
  from: HalfWidth,
  to: HalfWidth,
  x: Across,
  up: Up,
  delay: Ticks,
) {
  var player = Player(half_width: F64(from))
  player.jump_to(Vector { x: F64(x), y: F64(-up) })
  player.stroke_to(Vector { x: F64(x) + 60.0, y: F64(-up) }, 3_000.0)
  player.wait(F64(delay) * tick_seconds)
  var resized = copy player
  resized.resize(F64(to))
  player.wait(1.0)
  resized.wait(1.0)
  if player.tricks().is_empty() { expect resized.changes() == [] and resized.tricks() == [] }
}

test "a breath blows out its own flame and no other, however soon the table is resized" (
  from: HalfWidth,
  to: HalfWidth,
  index: Which,
  delay: Ticks,
) {
  var player = Player(half_width: F64(from))
  aim = player.room().candles[index].heart()
  player.room().blow(aim + Vector { x: 80.0 }, aim)
  player.wait(F64(delay) * tick_seconds)
  player.resize(F64(to))
  player.wait(1.0)
  expect player.lit() == List.filled_by(5, i => i != index)
}

type Lift = Int where 0 <= it <= 300

test "a candle that's held at any height is set down by a resize, and no trick is ticked" (
  from: HalfWidth,
  to: HalfWidth,
  index: Which,
  lift: Lift,
) {
  set_time_limit(180s)
  var player = Player(frames_per_second: 20, half_width: F64(from))
  var untouched = copy player
  player.lift(index, player.room().candles[index].footing.position - Vector { y: F64(lift) })
  player.wait(0.5)
  player.resize(F64(to))
  untouched.resize(F64(to))
  player.wait(2.0)
  expect player.changes() == [] and player.tricks() == []
  expect player.places() == untouched.places()
  expect player.room().candles[index].footing.position.y.abs() < 0.1
}

test "a jump through a flame blows it out if the pointer then leaves, and not if there's a resize" {
  var player = Player()
  start = player.wick(1) + Vector { x: -60.0, y: -20.0 }
  player.jump_to(start)
  player.game.move_hand(start + Vector { x: 120.0 }, :pointer(1))

  var left = copy player, resized = copy player
  left.game.leave()
  left.wait(2.0)
  expect left.lit() == [true, false, true, true, true] and left.tricks() == [:lean, :blow_out]
  resized.resize(each(540.0, 235.0))
  resized.wait(2.0)
  expect resized.room().lit_count() == 5 and resized.tricks() == []
}

test "a candle that's held above a neighbor merges with it when a resize lets go" {
  (half_width, places) = each(
    (540.0, [-421.0, -292.0, -260.0, -32.0, 97.0]),
    (235.0, [-183.0, -127.0, -95.0, -14.0, 42.0]),
  )
  var player = Player()
  player.lift(2, Vector { x: -162.0, y: -200.0 })
  player.stroke_to(Vector { x: -280.0, y: -200.0 }, 400.0)
  player.wait(1.0)
  expect player.tricks() == []
  player.resize(half_width)
  player.wait(2.0)
  expect player.places() == places and player.room().lit_count() == 5
  expect player.tricks() == [:merge]
}

test "a resize puts out a duel's match, and the press that goes on strikes no other" {
  var player = Player.dueling()
  player.strike(Vector { y: -450.0 })
  player.wait(0.5)
  player.resize(each(540.0, 235.0))
  expect not player.room().matchstick.has_fire()
  player.game.move_hand(Vector { x: 1.0, y: -450.0 }, :pointer(1))
  player.wait(2.0)
  expect not player.room().matchstick.has_fire() and player.duel().matchbox.left == 4
}
