// A wick's heat, and whether a flame stands on it.
import ./wax { Units }

pub const full_heat = 10_000

// A wick that's cooler than this can't hold a flame.
pub const flame_heat = 4_000

// Nor can one that's given fewer units of wax than this in a tick.
pub const least_fuel = 2

// Fire that comes down the smoke leaves the wick at least this hot.
const kindled_heat = 5_500

// A wick that's out gives off one unit of vapor in a tick for this much heat.
const heat_per_unit_of_smoke = 450

pub type Heat = Int where 0 <= it <= full_heat

pub type Wick { pub readonly heat: Heat = 0, pub readonly is_lit: Bool = false }
  claim if @is_lit { @heat >= flame_heat }

pub fn Wick.cold() -> Wick { Wick {} }
pub fn Wick.burning() -> Wick { Wick { heat: full_heat, is_lit: true } }

// Heat alone never makes a flame. That takes burning vapor.
pub fn Wick.warm(edit self, heat: Heat) {
  claim @is_lit == old @is_lit and @heat == min(old @heat + heat, full_heat)

  @heat = min(@heat + heat, full_heat)
}

// A flame that loses too much heat goes out. However hard it was hit, it leaves a glowing ember,
// which is where the smoke comes from.
pub fn Wick.cool(edit self, heat: Heat) {
  claim @is_lit == (old @is_lit and old @heat - heat >= flame_heat)

  floor = if @is_lit { flame_heat - 1 } else { 0 }
  @heat = max(@heat - heat, floor)
  if @heat < flame_heat { @is_lit = false }
}

// Tells the wick how much wax reached it in this tick.
pub fn Wick.feed(edit self, fuel: Units) {
  claim @is_lit == (old @is_lit and fuel >= least_fuel)

  if @is_lit and fuel < least_fuel { self = Wick { heat: flame_heat - 1 } }
}

pub fn Wick.kindle(edit self) {
  claim @is_lit

  self = Wick { heat: max(@heat, kindled_heat), is_lit: true }
}

// How many units the wick would turn to vapor in a tick: from 5 to 22 under a flame, and up to 8
// as an ember.
pub fn Wick.thirst(self) -> Units {
  if @is_lit {
    // The square makes a flame shrink well before it's in danger, which is what guttering is.
    (spare, most) = (@heat - flame_heat, full_heat - flame_heat)
    5 + 17 * spare * spare / (most * most)
  } else {
    min(@heat, flame_heat) / heat_per_unit_of_smoke
  }
}
