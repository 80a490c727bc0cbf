// A puff is the vapor that leaves a wick in one tick. It's flame while it burns, and smoke
// otherwise.
import ./air { Air }
import ./huddle { Huddle }
import ./vector { Vector }
import ./wax { Units }

// Vapor is too lean to burn once it has more than this much air to each unit of fuel.
pub const leanest_mix = 50

// A puff leaves the wick already mixed with this much air.
pub const first_air = 100

// Two puffs that have drifted further apart than this have a gap between them.
pub const widest_link = 16.0

// A flame lights the vapor that's this close to it.
pub const flame_reach = 13.0

// Smoke that's further than this to the side of its wick has been pulled too thin to burn. That's
// half the space between candles on the narrowest table, so rich smoke can't get to the next flame.
const widest_stray = 28.0

// This much more air leaves any ember's smoke too lean to burn.
pub const spoiling_air = 1_000

// Smoke has faded from sight at this age, in ticks.
pub const oldest_age = 280

// Where a fire began.
pub type Origin =
  // It's the flame of the wick or the match that gave the vapor off.
  | own_flame
  // It caught the smoke while a match was held close to the wick.
  | close_match
  // It caught the smoke this far from the wick, with no match close.
  | leap(distance: F64)

pub data Puff {
  position: Vector,
  velocity: Vector = Vector {},
  fuel: Units,
  air: Int = first_air,
  age: Int = 0,
  is_burning: Bool = false,
  // That of the fire that's burning it, if one is.
  origin: Origin = :own_flame,
  // False if the wick paused, or its flame was torn off, just before this puff left it.
  follows_on: Bool = true,
}

pub fn Puff.is_rich(self) -> Bool {
  claim result == (@fuel > 0 and @air <= 50 * @fuel)

  @fuel > 0 and @fuel >= @air.ceil_div(leanest_mix)
}

// Whether the trail is unbroken between this puff and the one that left the wick after it.
pub fn Puff.is_linked_to(self, next: Puff) -> Bool {
  claim result == (next.follows_on and @position.distance_to(next.position) <= 16.0)

  next.follows_on and @position.distance_to(next.position) <= widest_link
}

pub spec fn Puff.is_within_reach(self, flames: [Vector]) -> Bool {
  any flame in flames { flame.distance_to(@position) <= 13.0 }
}

pub spec fn Puff.starts_fire(self, flames: [Vector]) -> Bool {
  @is_burning or (@is_rich() and @is_within_reach(flames))
}

pub fn Puff.is_touched_by(self, flames: [Vector]) -> Bool {
  claim result == @is_within_reach(flames)

  flames.any(flame => flame.distance_to(@position) <= flame_reach)
}

pub fn Puff.is_gone(self) -> Bool { @fuel == 0 or @age >= oldest_age }

// Whether this is what `was` becomes in a tick, leaving aside whether it burns.
pub spec fn Puff.is_aged_from(self, was: Puff) -> Bool {
  @age == was.age + 1
    and @fuel == was.fuel_after_tick()
    and (if was.is_burning { @air == was.air } else { @air > was.air })
    and identical(@position, was.position)
    and @follows_on == was.follows_on
}

pub spec fn Puff.fuel_after_tick(self) -> Int {
  if @is_burning { max(@fuel - 1, 0) } else { @fuel }
}

pub spec fn Puff.burns_on(self) -> Bool { @is_burning and @fuel_after_tick() > 0 }

pub spec fn Puff.is_gone_after_tick(self) -> Bool {
  @fuel_after_tick() == 0 or @age + 1 >= oldest_age
}

// A burning puff uses one unit of fuel in each tick, so a flame is as tall as its wick is generous.
// Smoke keeps its fuel and takes in air, the faster the harder the wind blows. `source` is where
// its trail begins.
pub fn Puff.tick(edit self, air: Air, source: Vector, huddle: Huddle) {
  claim @is_aged_from(old self) and @is_burning == old @burns_on()
  claim identical(@origin, old @origin)

  // Lean vapor never turns rich again.
  claim if @is_rich() { old @is_rich() }

  wind = air.wind_at(@position)
  @age += 1
  if @is_burning {
    @fuel = max(@fuel - 1, 0)
    @is_burning = @fuel > 0

    // Hot gas is so light that the wind throws it about far more than it does smoke.
    push = (wind + huddle.indraft(@position)) * 2.0
    @velocity = @velocity.toward(push + Vector { y: -340.0 }, 0.085)
  } else {
    @air += 2 + (wind.length() / 22.0).to_int_clamped(0, 100)
    if (@position.x - source.x).abs() > widest_stray { @air += spoiling_air }
    @velocity = @velocity.toward(wind + Vector { y: -92.0 } + @wandering(air), 0.12)
  }
}

// Smoke rises in a straight thread while it's warm, and gives way to the eddies as it cools. That's
// late enough for it to stay above its wick while it's rich, unless it's blown aside.
fn Puff.wandering(self, air: Air) -> Vector {
  coolness = min(F64(@age) / 200.0, 1.0)
  air.eddy_at(@position) * (2.0 + 34.0 * coolness * coolness)
}
