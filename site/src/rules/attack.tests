import ./candle { Change }
import ./drawn { HalfWidth }
import ./player { Player, changes_in }

// The villain in a room, with no duel around him.
data Siege { room: Room, attack: Attack = Attack(5), now: Int = 0, changes: List<Change> = [] }

fn Siege.tick(edit self) -> Int? {
  @now += 1
  @changes.append(changes_in(@room.advance(tick_seconds)))
  @attack.tick(edit @room, @now, [])
}

fn Siege.run_to_breath(edit self) {
  while @attack.phase is not :drawing_breath(_, _, _, _) { _ = @tick() }
}

// Returns the candle that he blows at.
fn Siege.run_to_blow(edit self) -> Int {
  loop {
    if @tick() is some(target) { return target }
  }
}

fn Siege.stand(edit self, index: Int, x: F64) {
  @room.carry(index, Vector { x })
  @room.put_down(index)
  _ = @room.advance(2.0)
}

test "he walks and draws breath at the pace of the hour, and then gloats for 2 seconds" {
  (second, stride, breath) =
    each((0, 2.0, 90), (28, 2.0, 90), (30, 3.0, 60), (58, 3.0, 60), (60, 4.0, 36))
  var siege = Siege { room: Room(540.0), now: 60 * second }
  start = siege.room.villain.x
  _ = siege.tick()
  expect (start - siege.room.villain.x).is_near(stride, 0.001)
  siege.run_to_breath()
  began = siege.now
  expect siege.run_to_blow() == 4 and siege.now - began == breath
  for _ in 0..119 { _ = siege.tick() }
  expect siege.room.villain.manner == :gloating and siege.room.villain.x.round() == 197.0
  _ = siege.tick()
  expect siege.attack.phase == :walking(3)
}

test "a breath keeps the length that it started with, as the pace quickens and a flame joins it" {
  var siege = Siege { room: Room(540.0), now: 60 * 29 }
  siege.room.move_villain(68.0)
  siege.room.pinch(siege.room.candles[4].source())
  siege.run_to_breath()
  began = siege.now
  siege.room.carry(2, Vector { x: -64.0 })
  expect siege.run_to_blow() == 3 and siege.now - began == 90
  expect siege.now > 60 * 30 and siege.room.has_shared_flame(3)
}

test "he draws breath at a shared flame for 3 seconds" {
  var siege = Siege { room: Room(540.0) }
  siege.stand(2, -64.0)
  expect siege.run_to_blow() == 4
  siege.run_to_breath()
  began = siege.now
  expect siege.run_to_blow() == 3 and siege.now - began == 180
}

test "of two candles that are as near as each other, he takes the one on the left" {
  var siege = Siege { room: Room(540.0) }
  siege.stand(0, 297.0)
  (x, target) = each((197.0, 4), (198.0, 0))
  siege.room.move_villain(x)
  expect siege.attack.choice(siege.room) == target
}

test "he takes the candle that he's left longest, however near the others are" {
  room = Room(540.0)
  expect Attack { blown_at: [500, 100, 300, 200, 400] }.choice(room) == 1
  expect Attack { blown_at: [0, 0, 300, 200, 400] }.choice(room) == 1
}

test "he chooses again if his candle goes out first, and waits if none is lit" {
  var siege = Siege { room: Room(540.0) }
  if each(true, false) { siege.run_to_breath() } else { _ = siege.tick() }
  siege.room.pinch(siege.room.candles[4].source())
  for _ in 0..2 { _ = siege.tick() }
  expect siege.attack.phase == :walking(3)
  for index in 0..4 { siege.room.pinch(siege.room.candles[index].source()) }
  for _ in 0..200 { expect siege.tick() is none }
  expect siege.attack.phase == :choosing and siege.room.villain.manner == :idle
}

test "he faces his candle from either side, and goes round it if the table ends on his" {
  (x, start, place, facing) =
    each((90.0, -50.0, -10.0, 1.0), (90.0, 100.0, 190.0, -1.0), (120.0, 190.0, 20.0, 1.0))
  var siege = Siege { room: Room(235.0) }
  siege.stand(4, x)
  for index in 0..4 { siege.room.pinch(siege.room.candles[index].source()) }
  siege.room.move_villain(start)
  siege.run_to_breath()
  expect siege.room.villain.x.is_near(place, 0.6) and siege.room.villain.facing == facing
  expect siege.run_to_blow() == 4
  _ = siege.room.advance(0.2)
  expect siege.room.lit_count() == 0
}

test "he catches up with a candle that's carried to and fro" {
  var siege = Siege { room: Room(540.0) }
  (speed, width) = (each(1.0, 2.5, 4.0), each(30.0, 150.0, 400.0))
  while siege.now < 300 and siege.attack.phase is not :drawing_breath(_, _, _, _) {
    x = width * (speed * F64(siege.now) * tick_seconds).sin()
    siege.room.carry(4, Vector { x: 97.0 + x, y: -280.0 })
    _ = siege.tick()
  }

  expect siege.attack.phase is :drawing_breath(_, aim, _, _)
    and (aim.x - siege.room.villain.x).abs().is_near(100.0, 14.0)
}

type Second = Int where 0 <= it <= 70
type Percent = Int where -100 <= it <= 100

test "from anywhere on a table of any size, he blows out each candle with one breath" (
  half_width: HalfWidth,
  second: Second,
  start: Percent,
) {
  set_time_limit(180s)
  var siege = Siege { room: Room(F64(half_width)), now: 60 * second }
  siege.room.move_villain(F64(half_width * start) / 100.0)
  for count in 1..=5 {
    target = siege.run_to_blow()
    for _ in 0..10 { _ = siege.tick() }
    expect not siege.room.candles[target].wick.is_lit
    expect siege.changes == List.filled(count, Change.blown_out)
  }
}

fn marks(player: Player) -> Int { player.room().villain.marks.size }

test "a match on his chest scorches him in half a second, and not again until he has blown" {
  var player = Player.dueling(half_width: each(235.0, 540.0))
  _ = player.wait_for_breath()
  player.jump_to(player.villain_chest())
  player.press()
  while not player.room().matchstick.has_fire() { player.frame() }
  player.wait(0.45)
  expect marks(player) == 0
  while marks(player) == 0 { player.frame() }
  scorched_at = player.duel().ticks
  expect player.room().villain.marks[0].distance_to(Vector { y: -100.0 }) < 1.0
  player.release()

  player.use_match(player.villain_chest(), 2.0)
  expect marks(player) == 1 and player.room().villain.fright > 0.9
  while player.duel().attack.phase is :cowering(_) { player.frame() }
  expect player.duel().ticks == scorched_at + 240 and player.changes() == []

  expect player.wait_for_breath() == 4
  player.use_match(player.villain_chest(), 0.8)
  expect marks(player) == 1 and player.wait_for_blow() == 4
  player.use_match(player.villain_chest(), 0.55)
  expect marks(player) == 2 and player.duel().attack.phase is :cowering(_)
}

test "a breath doesn't restart the half second that scorches him" {
  var player = Player.dueling()
  _ = player.wait_for_breath()
  player.wait(0.8)
  player.strike(player.villain_chest())
  began = player.duel().ticks
  while marks(player) == 0 { player.frame() }
  expect player.duel().score.breaths == 1 and player.duel().ticks == began + 29
}

test "touches that are each shorter than half a second don't add up" {
  var player = Player.dueling()
  _ = player.wait_for_breath()
  for _ in 0..4 { player.use_match(player.villain_chest(), 0.35) }
  expect marks(player) == 0 and player.duel().matchbox.struck == 4
}

test "a match beside him or over his hat doesn't scorch him" {
  var player = Player.dueling()
  _ = player.wait_for_breath()
  offset = each(Vector { y: -210.0 }, Vector { x: 60.0, y: -130.0 }, Vector { x: -60.0, y: 10.0 })
  player.use_match(player.room().villain.feet() + offset, 1.0)
  expect marks(player) == 0 and player.duel().matchbox.struck == 1
}

test "a carried flame scorches him, and the same flame doesn't once it's standing there" {
  var player = Player.dueling()
  _ = player.wait_for_breath()
  player.lift(4, Vector { x: player.room().villain.x })
  is_held = each(true, false)
  if not is_held { player.release() }
  player.wait(1.0)
  expect player.room().candles[4].trail
    .flames()
    .all(place => player.room().villain.has_paper_at(place))
  expect marks(player) == (if is_held { 1 } else { 0 })
}

test "his paper turns round and rises with him" {
  var player = Player.dueling()
  player.room().move_villain(-500.0)
  player.room().pinch(player.wick(0))
  player.frame()
  expect player.wait_for_breath() == 1
  villain = player.room().villain
  expect villain.facing == 1.0
    and villain.mouth().y.is_near(player.room().candles[1].heart().y, 5.0)
  player.use_match(villain.feet() + Vector { x: 60.0, y: -125.0 }, 0.55)
  expect player.room().villain.marks is [mark]
    and mark.distance_to(Vector { x: -60.0, y: -125.0 }) < 5.0
}
