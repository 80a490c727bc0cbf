// A puff is the vapor that leaves a wick in one tick. It's flame while it burns, and smoke
// otherwise.
import ./vector { Vector }
import ./wax { Units }

// Vapor is too lean to burn once it has more than this much air to each unit of fuel.
pub const leanest_mix = 50

// A puff leaves the wick already mixed with this much air.
pub const first_air = 100

// Two puffs that have drifted further apart than this have a gap between them.
pub const widest_link = 16.0

// A flame lights the vapor that's this close to it.
pub const flame_reach = 13.0

pub data Puff {
  position: Vector,
  velocity: Vector = Vector {},
  fuel: Units,
  air: Int = first_air,
  age: Int = 0,
  is_burning: Bool = false,
  // False if the wick paused, or its flame was torn off, just before this puff left it.
  follows_on: Bool = true,
}

pub fn Puff.is_rich(self) -> Bool { @fuel > 0 and @fuel >= @air.ceil_div(leanest_mix) }

// Whether the trail is unbroken between this puff and the one that left the wick after it.
pub fn Puff.is_linked_to(self, next: Puff) -> Bool {
  next.follows_on and @position.distance_to(next.position) <= widest_link
}

pub fn Puff.is_touched_by(self, flames: [Vector]) -> Bool {
  flames.any(flame => flame.distance_to(@position) <= flame_reach)
}
