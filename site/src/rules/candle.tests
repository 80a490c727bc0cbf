import ./clock { tick_seconds }

// Returns all that happened to the candle.
fn run(edit candle: Candle, edit air: Air, ticks: Int, flames: [Vector] = []) -> List<Change> {
  var changes = List<Change>()
  for _ in 0..ticks {
    air.tick()
    candle.glide(tick_seconds)
    if candle.tick(air, flames, Huddle {}) is some(change) { changes.push(change) }
  }

  changes
}

fn blow_past(edit air: Air, place: Vector, speed: F64) {
  air.stir(place - Vector { x: 150.0 }, place + Vector { x: 150.0 }, Vector { x: speed })
}

// A candle that was blown out two seconds ago.
fn smoking() -> (Candle, Air) {
  var candle = Candle(0.0, 300_000), air = Air()
  _ = run(edit candle, edit air, 60)
  blow_past(edit air, candle.source(), 1_800.0)
  expect run(edit candle, edit air, 120) == [:blown_out]
  (candle, air)
}

fn smoke_of_age(candle: Candle, age: Int) -> Vector {
  (candle.trail.puffs.first_where(puff => puff.age == age) else panic("no such puff")).position
}

test "a steady flame burns 22 units in each tick, and is a chain of 22 puffs" {
  // Air that isn't ticked stays at the moment when a flame at x = 0 doesn't waver.
  var candle = Candle(0.0, 300_000)
  for _ in 0..100 { expect candle.tick(Air(), [], Huddle {}) is none }
  expect candle.wax.vapor == 2_200
  expect candle.trail.puffs.size == 22 and candle.trail.flames().size == 22
}

test "a candle burns to its last unit, goes out for want of fuel, and can't be lit again" {
  var candle = Candle(0.0, 9_000), air = Air()
  expect run(edit candle, edit air, 900) == [:lost_fuel]
  expect candle.wax.remaining() == 0
  expect run(edit candle, edit air, 120, flames: [candle.source()]) == []
}

test "31 units feed a flame for one more tick, and 30 don't" {
  var enough = Candle(0.0, 31), too_little = Candle(0.0, 30), air = Air()
  expect run(edit enough, edit air, 1) == [] and run(edit enough, edit air, 1) == [:lost_fuel]
  expect run(edit too_little, edit air, 1) == [:lost_fuel]
}

test "a flame outlasts a spill at any tilt" {
  var candle = Candle(0.0, 300_000)
  candle.footing.tilt = 1.0
  for _ in 0..600 { expect candle.tick(Air(), [], Huddle {}) is none }
  expect candle.wax.dripped >= 2_000
}

test "a flame touched to fresh smoke runs down it, and takes a while to arrive" {
  var (candle, air) = smoking()
  expect run(edit candle, edit air, 1, flames: [smoke_of_age(candle, 70)]) == []
  expect run(edit candle, edit air, 20) == []
  expect run(edit candle, edit air, 20) is [:caught(:leap(leap))] and 80.0 < leap < 120.0
  expect run(edit candle, edit air, 120) == [] and candle.wick.is_lit
}

test "an ember's smoke holds all the wax that has left the wick since the flame died" {
  var candle = Candle(0.0, 300_000), air = Air()
  _ = run(edit candle, edit air, 60)
  burned = candle.wax.vapor
  candle.pinch()
  expect run(edit candle, edit air, 50) == [:pinched]
  expect candle.wax.vapor - burned == 400
  expect candle.trail.puffs.map(puff => puff.fuel) == List.filled(50, 8)
}

test "old smoke is too lean to catch" {
  var (candle, air) = smoking()
  _ = run(edit candle, edit air, 120)
  expect run(edit candle, edit air, 1, flames: [smoke_of_age(candle, 170)]) == []
  expect not candle.has_fire()
}

test "fire stops where a hand has cut the smoke" {
  var (candle, air) = smoking()
  cut = smoke_of_age(candle, 30)
  air.stir(cut - Vector { x: 30.0 }, cut + Vector { x: 30.0 }, Vector { x: 900.0 })
  _ = run(edit candle, edit air, 12)
  _ = run(edit candle, edit air, 1, flames: [smoke_of_age(candle, 92)])
  expect candle.trail.has_fire()
  expect run(edit candle, edit air, 120) == [] and not candle.has_fire()
}

test "a candle that's left out stops smoking, its pool sets, and a flame at its wick lights it" {
  var (candle, air) = smoking()
  expect run(edit candle, edit air, 1_200) == []
  expect candle.trail.puffs.is_empty() and candle.wax.melted == 0
  expect run(edit candle, edit air, 30, flames: [candle.source()]) is [:caught(:leap(leap))]
    and leap < 15.0
  expect run(edit candle, edit air, 120) == [] and candle.wick.thirst() == 22
}

test "a pool stays liquid under an ember, and then sets by 8 units in each tick" {
  var (candle, air) = smoking()
  _ = run(edit candle, edit air, 300)
  expect candle.wax.melted >= 2_300
  _ = run(edit candle, edit air, 120)
  solid = candle.wax.solid
  _ = run(edit candle, edit air, 10)
  expect candle.wax.solid == solid + 80
}

test "a candle in still air drips now and then, and one in a breeze drips down its far side" {
  var still = Candle(0.0, 300_000), windy = Candle(0.0, 300_000), calm = Air(), breeze = Air()
  _ = run(edit still, edit calm, 600)
  expect still.wax.dripped == 500
  for _ in 0..60 {
    blow_past(edit breeze, windy.source(), 200.0)
    _ = run(edit windy, edit breeze, 10)
  }

  expect windy.wax.dripped >= 5_000
  expect windy.drips.runnels.all(runnel => runnel.side > 0.5 or runnel.units == 0)
}

test "a flame gutters when it's rushed along the table, and then recovers" {
  var candle = Candle(0.0, 300_000), air = Air()
  candle.send_to(Vector { x: 600.0 })
  expect run(edit candle, edit air, 40) == [] and candle.wick.thirst() < 14
  expect run(edit candle, edit air, 120) == [] and candle.wick.thirst() == 22
}

test "a full pool spills when its candle is rushed along the table" {
  var candle = Candle(0.0, 300_000), air = Air()
  candle.send_to(Vector { x: 400.0 })
  _ = run(edit candle, edit air, 40)
  expect candle.wax.dripped >= 1_500
}
