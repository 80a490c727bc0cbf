import ./drawn { HalfWidth, HuddleGap, Which }
import ./player { Player, changes_in }
import ./vector { Vector }

fn tricks_from_a_stroke(speed: F64) -> List<Trick> {
  var player = Player()
  middle = player.wick(0) - Vector { y: 20.0 }
  player.jump_to(middle - Vector { x: 200.0 })
  player.stroke_to(middle + Vector { x: 55.0 }, speed)
  player.wait(2.0)
  player.tricks()
}

test "the faster the stroke, the more it does" {
  expect tricks_from_a_stroke(60.0) == []
  expect tricks_from_a_stroke(300.0) == [:lean]
  expect tricks_from_a_stroke(950.0) == [:lean, :gutter]
  expect tricks_from_a_stroke(2_000.0) == [:lean, :blow_out]
}

test "a slow wave there and back leans a flame, whenever it begins, and nothing gutters" {
  var player = Player()
  player.wait(0.7 * F64(each(0..10)))
  middle = player.wick(1) - Vector { y: 30.0 }
  player.jump_to(middle - Vector { x: 70.0 })
  for aside in [70.0, -70.0] { player.stroke_to(middle + Vector { x: aside }, 150.0) }
  expect player.room().candles.all(candle => candle.wick.heat == 10_000)
  player.wait(2.0)
  expect player.tricks() == [:lean]
}

test "a move that's well above the flames ticks nothing, though the finger has circled first" {
  set_time_limit(120s)
  var player = Player(frames_per_second: each(20, 30, 60, 144))
  player.circle(Vector { y: -450.0 }, each(10.0, 15.0))
  player.stroke_to(player.pointer + Vector { x: 100.0 }, 100.0 / 0.15)
  player.wait(2.0)
  expect player.tricks() == [] and player.room().lit_count() == 5
}

test "nothing is ticked on a table that's left alone for a minute" {
  var player = Player(half_width: each(235.0, 540.0))
  player.wait(60.0)
  expect player.tricks() == []
}

test "a pinch isn't a blow, and lighting the wick itself isn't relighting the smoke" {
  var player = Player()
  player.tap(player.wick(0))
  player.wait(2.0)
  player.use_match(player.wick(0), 0.3)
  player.wait(2.0)
  expect player.lit()[0] and player.tricks() == []
  player.tap(player.wick(0))
  player.wait(2.0)
  player.use_match(player.wick(0) - Vector { y: 70.0 }, 0.3)
  player.wait(2.0)
  expect player.tricks() == [:relight]
  expect player.game.progress.suggestion(player.room(), none) == :lean
}

test "a match that's brought up beside a smoking wick isn't relighting the smoke" {
  var player = Player()
  player.tap(player.wick(1))
  player.wait(each(0.5, 1.0, 1.5))
  player.bring_match_beside(1)
  expect player.lit()[1] and not player.tricks().has(:relight)
}

test "in slow motion a match is struck as soon as ever, and its fire takes its time down the smoke" {
  var player = Player()
  player.game.toggle_slow_motion()
  player.tap(player.wick(1))
  player.wait(6.0)
  player.jump_to(player.wick(1) - Vector { y: 80.0 })
  player.press()
  player.wait(1.0)
  expect player.room().matchstick.has_fire() and player.room().lit_count() == 4
  expect player.tricks() == []
  player.wait(1.5)
  expect player.room().lit_count() == 5 and player.tricks() == [:relight]
}

test "merging takes two flames, and darkness takes all five" {
  var player = Player()
  player.move_candle(0, -300.0)
  expect player.tricks() == [:merge]
  for index in 2..5 { player.tap(player.wick(index)) }
  player.wait(1.0)
  expect player.tricks() == [:merge]
  player.tap(player.wick(0).toward(player.wick(1), 0.5) - Vector { y: 30.0 })
  player.wait(3.0)
  expect player.tricks() == [:merge, :darkness] and player.room().lit_count() == 0
}

test "in the dark the hint says how to get a light, and at the end how to get more wax" {
  set_time_limit(120s)
  var player = Player(frames_per_second: 20)
  for index in 0..5 { player.tap(player.wick(index)) }
  player.wait(0.2)
  expect player.game.progress.hint(player.room(), none)
    .starts_with("Press and hold to strike a match.")
  expect not player.game.progress.hint(player.room(), none).contains("challenge the villain")
  expect player.game.progress.hint(player.room(), :merge)
    == "Drag one tall candle up against another."

  player = Player(frames_per_second: 20)
  player.wait(480.0)
  expect player.changes() == List.filled(5, Change.lost_fuel)
  expect player.game.progress.hint(player.room(), none).starts_with("The wax is all gone.")
}

// The fourth candle, which is the last alight, was pinched 15 seconds ago with this much wax.
fn after_pinching_the_last(units: Int) -> Player {
  var player = Player()
  while player.room().candles[3].wax.remaining() > units { _ = player.room().advance(1.0 / 60.0) }
  expect player.lit() == [false, false, false, true, false]
  player.room().pinch(player.wick(3))
  player.wait(15.0)
  player
}

test "the hint doesn't ask for a match when the last candle is left with too little for a flame" {
  set_time_limit(120s)
  player = after_pinching_the_last(2_736)
  expect player.room().candles[3].wax.remaining() == 3
  expect player.game.progress.hint(player.room(), none)
    == "The wax is all gone. Press the round arrow for fresh candles."
}

test "the hint asks for a match while the last candle has the wax for one to light it" {
  set_time_limit(120s)
  var player = after_pinching_the_last(10_000)
  expect player.game.progress.hint(player.room(), none)
    .starts_with("Press and hold to strike a match.")
  player.use_match(player.wick(3) + Vector { x: 25.0 }, 1.0)
  expect player.lit()[3]
}

type Tenths = Int where 0 <= it <= 70
type Percent = Int where 0 <= it <= 100
type Slant = Int where -40 <= it <= 40
type Speed = Int where 150 <= it <= 9_000
type FrameRate = Int where 10 <= it <= 240

test "a wave across any part of a flame, at 150 or more, ticks Lean" (
  half_width: HalfWidth,
  index: Which,
  pause: Tenths,
  along: Percent,
  slant: Slant,
  goes_left: Bool,
  drawn_speed: Speed,
  frames_per_second: FrameRate,
) {
  set_time_limit(180s)
  for speed in [150.0, F64(drawn_speed)] {
    var player = Player(frames_per_second: frames_per_second, half_width: F64(half_width))
    player.wait(0.1 * F64(pause))
    middle = player.wick(index).toward(player.flame_tip(index), F64(along) / 100.0)
    half = Vector { x: if goes_left { -40.0 } else { 40.0 }, y: F64(slant) }
    player.jump_to(middle - half)
    player.stroke_to(middle + half, speed)
    player.wait(0.3)
    expect player.tricks().has(:lean)
  }
}

type Crowd = Int where 2 <= it <= 4

test "flames that lean in to each other never tick Lean" (crowd: Crowd, gap: HuddleGap) {
  set_time_limit(180s)
  var player = Player(frames_per_second: 20)
  for i in 1..crowd { player.move_candle(i, -421.0 + F64(i * gap)) }
  player.wait(8.0)
  expect player.room().largest_huddle() == crowd and not player.tricks().has(:lean)
}

test "once every trick is done, the hint offers the duel, even in the dark that the last one left" {
  var player = Player()
  player.game.progress = Progress { done: Trick.all.filter(trick => trick != :darkness) }
  expect player.game.progress.hint(player.room(), none).starts_with("Put out every flame")
  for index in 0..5 { player.tap(player.wick(index)) }
  player.wait(0.2)
  for room in [player.room(), Room(540.0)] {
    expect player.game.progress.hint(room, none).contains("challenge the villain")
  }

  expect player.game.progress.hint(player.room(), :lean) == "Wave slowly through a flame."
}

type Aside = Int where -40 <= it <= 40
type Height = Int where -30 <= it <= 90
type Ticks = Int where 1 <= it <= 20

// Where the finger is in each tick, as it goes from one place to the next and then rests.
fn route(wick: Vector, stops: [(Aside, Height, Ticks)]) -> List<Vector> {
  var places = List<Vector>()
  for (x, height, ticks) in stops {
    to = wick + Vector { x: F64(x), y: F64(-height) }
    from = places.last() else to
    places.append(List.filled_by(ticks, i => from.toward(to, F64(i + 1) / F64(ticks))))
  }

  places + List.filled(60, places[places.size - 1])
}

test "wherever a match goes, a lighting counts just if its fire caught 30 away with no finger close" (
  pause: Tenths,
  routes: [[(Aside, Height, Ticks); 3]; 8],
) {
  set_time_limit(180s)
  var smoking = Room(540.0)
  smoking.pinch(smoking.candles[1].source())
  _ = smoking.advance(0.3 + 0.05 * F64(pause))
  for stops in routes {
    // Fire can't pass another fire, so the one that gets to the wick is the one that began in the
    // newest smoke. A puff is known by the tick in which it left the wick.
    var room = copy smoking, burnt = Set<Int>(), newest_start = -1_000, counts = false
    for tick, finger in route(room.candles[1].source(), stops) {
      room.hold_match(finger, Vector {}, finger)
      changes = changes_in(room.advance(room.until_tick))
      wick = room.candles[1].source()
      for puff in room.candles[1].trail.puffs {
        born = tick - puff.age
        if not puff.is_burning or burnt.has(born) { continue }
        burnt.add(born)
        if born > newest_start and puff.is_touched_by(room.matchstick.trail.flames()) {
          newest_start = born
          counts = puff.position.distance_to(wick) >= 30.0 and finger.distance_to(wick) > 30.0
        }
      }

      if room.candles[1].wick.is_lit {
        expect changes.any(is_relight) == counts
        break
      }
    }
  }
}
