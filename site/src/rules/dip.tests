import ./candle { Change }
import ./drawn { HalfWidth, Which }
import ./player { Player }
import ./puff { Puff }
import ./room { Report, Room }
import ./tricks
import ./wax { Wax }
import ./wick { Wick }

// The finger goes round `xs`, a tick at each, for two seconds. The wicks stand level with it, at
// `places`. Returns the tick at which each wick is lit and its index, in order.
fn lightings(places: [F64], xs: [F64]) -> List<(Int, Int)> {
  var dip = Dip(), lit = List<(Int, Int)>()
  var wicks: List<Vector?> = places.map(x => some(Vector { x }))
  for tick in 1..=120 {
    dip.tick(Vector { x: xs[(tick - 1) % xs.size] }, wicks)
    for index in 0..wicks.size {
      if dip.contact(index) != :touching { continue }
      lit.push((tick, index))
      wicks[index] = none
    }
  }

  lit
}

test "a wick is close at 30 units, and not beyond" {
  expect lightings([0.0], [each(-30.0, 0.0, 30.0)]) == [(27, 0)]
  expect lightings([0.0], [each(-30.01, 30.01)]) == []
}

test "a match is only passing for a fifth of a second" {
  var dip = Dip()
  for tick in 1..=13 {
    dip.tick(Vector {}, [Vector { x: 20.0 }, Vector { x: -25.0 }, Vector { y: 31.0 }, none])
    expect List.filled_by(4, index => dip.contact(index))
      == if tick <= 12 {
        [Contact.passing, :passing, :far, :far]
      } else {
        [Contact.dipping, :waiting, :far, :far]
      }
  }
}

test "moving away for one tick starts the count again" {
  expect lightings([0.0], List.filled(26, 25.0) + [31.0]) == []
}

test "the nearer wick is first, or the leftmost on a tie, wherever it is in the row" {
  expect lightings([-20.0, 20.0], [0.5]) == [(27, 1), (42, 0)]
  expect lightings([-20.0, 20.0], [-0.5]) == [(27, 0), (42, 1)]
  expect lightings([-20.0, 20.0], [each(0.0, 0.001)]) == [(27, 0), (42, 1)]
  expect lightings([20.0, -20.0], [each(0.0, 0.001)]) == [(27, 1), (42, 0)]
}

test "a finger that trembles between two wicks lights them just as soon" {
  expect lightings([-20.0, 20.0], [1.0, -1.0]) == [(27, 1), (42, 0)]
}

test "a finger that comes to rest nearer to a second wick lights that first, unless a dip has begun" {
  (ticks, order) = each((12, [(39, 1), (54, 0)]), (13, [(27, 0), (42, 1)]))
  expect lightings([-20.0, 20.0], List.filled(ticks, -15.0) + List.filled(120, 5.0)) == order
}

fn let_go_cold(edit player: Player, indexes: [Int]) {
  for index in indexes { player.tap(player.wick(index)) }
  player.wait(25.0)
  player.reports.clear()
}

fn with_second_cold(half_width: F64 = 540.0) -> Player {
  var player = Player(half_width: half_width)
  let_go_cold(edit player, [1])
  player
}

test "a match that's held near a cold wick lights it within a second, and ticks no trick" {
  set_time_limit(120s)
  cold = with_second_cold(half_width: each(540.0, 235.0))
  for (x, y) in [(0.0, -25.0), (-25.0, 0.0), (25.0, 0.0), (18.0, -18.0)] {
    var player = copy cold
    player.strike(player.wick(1) + Vector { x, y })
    player.wait(1.0)
    expect player.room().lit_count() == 5 and player.changes() == [Change.caught(:close_match)]
    expect not player.tricks().has(:relight)
  }
}

test "a match that's further off, or only passing, leaves a cold wick out" {
  var player = with_second_cold()
  wick = player.wick(1)
  player.strike(wick + Vector { x: 40.0 })
  player.wait(3.0)
  player.strike(wick - Vector { y: 50.0 })
  player.wait(3.0)
  player.strike(wick + Vector { x: -80.0, y: -25.0 })
  player.stroke_to(wick + Vector { x: 80.0, y: -25.0 }, 400.0)
  player.wait(2.0)
  expect player.changes() == []
}

test "a match between two cold wicks lights the nearer within a second, and both within two" {
  var player = Player()
  player.move_candle(2, -248.0)
  let_go_cold(edit player, [1, 2])
  player.strike(Vector { x: -267.0, y: player.wick(2).y - 5.0 })
  for _ in 0..60 {
    if player.changes().is_empty() { player.frame() }
  }

  expect player.lit() == [true, false, true, true, true]
  player.wait(1.0)
  expect player.room().lit_count() == 5 and not player.tricks().has(:relight)
}

test "a finger that trembles between two cold wicks lights each with a flame that's seen on it" {
  set_time_limit(120s)
  period = each(3, 8, 24)
  var player = Player()
  player.move_candle(2, -248.0)
  let_go_cold(edit player, [1, 2])
  place = player.wick(1).toward(player.wick(2), 0.5) + Vector { x: 2.0, y: -10.0 }
  player.strike(place)
  for tick in 1..120 {
    aside = if tick / period % 2 == 0 { 2.0 } else { -2.0 }
    player.game.move_hand(place + Vector { x: aside }, :pointer(1))
    player.reports.clear()
    player.frame()
    for index in wicks_in(player.reports) {
      flames = player.painted_flame(5) + player.painted_flame(3 - index)
      expect flames.any(flame => flame.distance_to(player.wick(index)) <= 13.0)
    }

    if tick == 59 { expect player.room().lit_count() >= 4 }
  }

  expect player.room().lit_count() == 5 and not player.tricks().has(:relight)
}

test "a match scorches from where its flame is painted, all through a dip" {
  var player = with_second_cold()
  player.strike(player.wick(1) + Vector { x: 29.0 })
  for _ in 0..60 {
    player.frame()
    expect player.game.hand.flames(player.room()) == player.painted_flame(5)
  }

  expect player.lit()[1]
}

test "a match lights a smoking wick from beside it, and from high on the smoke it's still a trick" {
  (offset, is_trick) = each((Vector { x: 25.0 }, false), (Vector { y: -50.0 }, true))
  var player = Player()
  player.tap(player.wick(1))
  player.wait(1.5)
  player.strike(player.wick(1) + offset)
  player.wait(1.0)
  expect player.room().lit_count() == 5 and player.tricks().has(:relight) == is_trick
}

test "in a duel, a match that's held near the stub lights it, for one match and no point" {
  var player = Player.dueling()
  expect player.wait_for_blow() == 4
  player.wait(12.0)
  expect not player.lit()[4] and player.duel().score.is_at_stake[4]
  player.strike(player.wick(4) + Vector { x: 25.0 })
  player.wait(1.0)
  expect player.lit()[4] and player.duel().score.total() == 0 and player.duel().matchbox.left == 4
}

test "a wick that isn't lit yet stays out, whenever the match is let go or moved away" {
  set_time_limit(120s)
  var player = Player()
  player.tap(player.wick(1))
  player.wait(each(1.5, 25.0))
  player.strike(player.wick(1) + Vector { x: 29.0 })

  // The match has burned for one tick already, and has begun to dip by the 13th.
  var ticks = 1
  while not player.room().candles[1].has_fire() {
    var released = copy player, moved = copy player
    released.release()
    moved.game.move_hand(player.wick(1) + Vector { x: 31.0 }, :pointer(1))
    released.wait(0.6)
    moved.wait(0.6)
    expect not released.lit()[1] and not moved.lit()[1]
    player.frame()
    ticks += 1
  }

  expect 15 < ticks <= 27 and player.lit()[1]
}

test "a duel's match that burns out first lights nothing" {
  (delay, is_lit) = each((2.4, true), (2.75, false))
  var player = Player.dueling()
  player.tap(player.wick(0))
  player.strike(player.wick(0) + Vector { x: 32.0 })
  player.wait(delay)
  player.stroke_to(player.wick(0) + Vector { x: 28.0 }, 120.0)
  player.wait(2.0)
  expect player.lit()[0] == is_lit and player.duel().matchbox.left == 4
}

test "it takes as long on any screen, and four times as long in slow motion" {
  var player = Player.dueling(frames_per_second: each(10, 60, 144))
  player.tap(player.wick(0))
  player.wait(1.0)
  player.game.is_slow = each(false, true)
  pace = if player.game.is_slow { 4.0 } else { 1.0 }
  player.strike(player.wick(0) + Vector { x: 25.0 })
  player.wait(0.1 * pace)
  expect not player.lit()[0]
  player.wait(0.4 * pace)
  expect player.lit()[0]
}

test "a wick that he blows out beside a held match is lit within a second, in spite of his wind" {
  var player = Player.dueling()
  expect player.wait_for_breath() == 4
  player.strike(player.wick(4) + Vector { x: -25.0 })
  while player.lit()[4] { player.frame() }
  player.wait(1.0)
  expect player.changes() == [Change.blown_out, :caught(:close_match)]
    and player.duel().score.total() == 0
}

test "a match that's drawn slowly across a cold wick still lights it by touch" {
  var player = with_second_cold()
  player.strike(player.wick(1) + Vector { x: -80.0, y: -10.0 })
  player.stroke_to(player.wick(1) + Vector { x: 80.0, y: -10.0 }, each(140.0, 200.0))
  expect player.lit()[1]
}

test "fire that's already on its way down the smoke is still a trick, if it gets there first" {
  var player = Player()
  player.tap(player.wick(1))
  player.wait(2.0)
  player.strike(player.wick(1) - Vector { y: 75.0 })
  player.wait(0.1)
  player.game.move_hand(player.wick(1) + Vector { x: 29.0 }, :pointer(2))
  while player.room().matchstick.dip.contact(1) != :dipping and not player.lit()[1] {
    player.frame()
  }

  expect not player.lit()[1]
  player.wait(0.5)
  expect player.tricks().has(:relight)
}

test "a candle that has burned away stays out, and doesn't keep the match from one that's further" {
  set_time_limit(120s)
  var player = Player(frames_per_second: 10)
  while player.room().candles[4].wax.remaining() > 0 { player.frame() }
  player.tap(player.wick(3))
  player.reports.clear()

  // The two wicks can only be this close while the spent candle is off the table.
  player.room().carry(4, player.wick(3) + Vector { x: 40.0, y: 71.0 })
  player.wait(2.0)
  player.strike(player.wick(3) + Vector { x: 25.0 })
  expect player.pointer.distance_to(player.wick(4)).is_near(15.0, 1.0)
  player.wait(2.0)
  expect player.changes() == [Change.pinched, :caught(:close_match)]
  expect player.lit() == [true, true, true, true, false]
}

type Tenths = Int where 1 <= it <= 100
type Offset = Int where -32 <= it <= 32
type Gale = Int where -1_800 <= it <= 1_800

// A match whose finger is here never dips, wherever its head is.
const far_away = Vector { y: -900.0 }

// The match is in the room's own hands, so it can be anywhere, and stirs no air.
fn hold(edit room: Room, head: Vector, finger: Vector, ticks: Int) -> List<Report> {
  var reports = List<Report>()
  room.hold_match(head, Vector {}, finger)
  for _ in 0..ticks { reports.append(room.advance(room.until_tick)) }
  reports
}

fn wicks_in(reports: [Report]) -> List<Int> { reports.map(report => report.index) }

// All that fire can change in each candle, apart from what it would count for.
fn without_origins(room: Room) -> List<(Wax, Wick, List<Puff>)> {
  room.candles.map(candle => {
    (candle.wax, candle.wick, candle.trail.puffs.map(puff => Puff { ..puff, origin: :own_flame }))
  })
}

// Candle `other` stands up against candle `index`, and they've all been out for `seconds`.
fn dark_room(half_width: F64, index: Int, other: Int, seconds: F64) -> Room {
  var room = Room(half_width)
  for candle in copy room.candles { room.pinch(candle.source()) }
  room.carry(other, room.candles[index].footing.position)
  room.put_down(other)
  _ = room.advance(seconds)
  room
}

test "in any wind, a match lights only what it touches as it passes, and a close wick within a second" (
  half_width: HalfWidth,
  index: Which,
  pause: Tenths,
  x: Offset,
  y: Offset,
  gale: Gale,
) {
  set_time_limit(180s)
  var room = dark_room(F64(half_width), index, index, 0.1 * F64(pause))
  wick = room.candles[index].source()
  finger = wick + Vector { x: F64(x), y: F64(y) }.limited_to(29.5)
  room.stir(wick - Vector { x: 150.0 }, wick + Vector { x: 150.0 }, Vector { x: F64(gale) })

  var plain = copy room
  expect wicks_in(hold(edit room, finger, finger, 12))
    == wicks_in(hold(edit plain, finger, far_away, 12))
  expect without_origins(room) == without_origins(plain)
  _ = hold(edit room, finger, finger, 48)
  expect room.candles[index].wick.is_lit
}

test "of two cold wicks side by side, the close ones light, nearest first and as no trick" {
  set_time_limit(180s)
  (index, other) = each((1, 2), (2, 0), (0, 3))
  cold = dark_room(540.0, index, other, 25.0)
  wicks = cold.candles.map(candle => candle.source())
  for x in -48..=48 by 4 {
    for y in -28..=28 by 4 {
      finger = wicks[index].toward(wicks[other], 0.5) + Vector { x: F64(x) + 0.5, y: F64(y) + 0.5 }
      distances = wicks.map(wick => finger.distance_to(wick))
      close = [index, other].filter(i => distances[i] <= 30.0)
      if close.is_empty() { continue }
      is_tie = distances[index].is_near(distances[other], 0.1)

      // A flame that stands right under the further wick lights it while the match is only passing.
      var room = copy cold, plain = copy cold
      early = hold(edit plain, finger, far_away, 12)
      touched = wicks_in(early).filter(i => close.has(i))
      rest = close
        .filter(i => not touched.has(i))
        .sorted_by(i => if is_tie { wicks[i].x } else { distances[i] })
      reports = hold(edit room, finger, finger, 60)
      expect wicks_in(reports).filter(i => close.has(i)) == touched + rest
      expect reports.all(it => not close.has(it.index) or not tricks.is_relight(it.change))

      // A wick that isn't close is lit only if the flame's tip would have lit it anyway.
      usual = wicks_in(early + hold(edit plain, finger, far_away, 48))
      expect wicks_in(reports).all(i => close.has(i) or usual.has(i))
    }
  }
}

test "a match's flame lights the wick that it's under first, though that's over 30 from the finger" {
  var room = dark_room(540.0, 0, 3, 25.0)
  (near, far) = (room.candles[0].source(), room.candles[3].source())
  finger = near + Vector { x: 0.75 * (far.x - near.x), y: 12.0 }
  expect finger.distance_to(near) < 30.0 and finger.distance_to(far) > 30.0
  expect wicks_in(hold(edit room, finger, finger, 60)) == [3, 0]
}

type Gap = Int where 32 <= it <= 56
type Turns = Int where 0 <= it <= 10

test "however the finger circles, wicks that it stays close to are lit in time" (
  gap: Gap,
  x: Offset,
  y: Offset,
  turns: Turns,
  pause: Tenths,
  is_pair: Bool,
) {
  set_time_limit(180s)
  var player = Player()
  player.move_candle(2, -292.0 + F64(gap))
  out: List<Int> = if is_pair { [1, 2] } else { [0] }
  for index in out { player.room().pinch(player.wick(index)) }
  player.wait(0.25 * F64(pause))

  // The circle is as wide as it can be.
  (first, last) = (player.wick(out[0]), player.wick(out[out.size - 1]))
  slack = 29.5 - first.distance_to(last) / 2.0
  aside = Vector { x: F64(x), y: F64(y) }.limited_to(slack)
  (middle, radius) = (first.toward(last, 0.5) + aside, slack - aside.length())
  player.strike(first.toward(last, 0.5) - Vector { y: slack })
  for tick in 1..120 {
    angle = 6.28 * F64(turns * tick) / 60.0
    player.game.move_hand(middle + Vector { x: angle.cos(), y: angle.sin() } * radius, :pointer(1))
    player.frame()
    if tick == 59 { expect out.any(index => player.lit()[index]) }
  }

  expect player.room().lit_count() == 5
}
