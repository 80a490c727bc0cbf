// Where a candle's holder is, and how it gets to where it's wanted.
import ./vector { Vector }

// The foot closes its distance to the goal at this rate, and never goes faster than `top_speed`, so
// one trip along the table makes a candle gutter but doesn't blow it out.
const eagerness = 13.0
const top_speed = 760.0

// How many radians a candle leans at top speed.
const steepest_tilt = 0.3

pub data Footing {
  // The middle of the holder's foot.
  position: Vector,
  goal: Vector,
  velocity: Vector = Vector {},
  tilt: F64 = 0.0,
}

pub fn Footing.new(x: F64) -> Footing { Footing { position: Vector { x }, goal: Vector { x } } }

pub fn Footing.glide(edit self, seconds: F64) {
  @velocity = ((@goal - @position) * eagerness).limited_to(top_speed)
  @position += @velocity * seconds
  @tilt += (-steepest_tilt * @velocity.x / top_speed - @tilt) * 9.0 * seconds
}

// The point that's this far up the candle's own axis.
pub fn Footing.up(self, distance: F64) -> Vector {
  @position + Vector { x: @tilt.sin(), y: -@tilt.cos() } * distance
}

// Candles stand on whole units.
pub fn nearest_place(x: F64) -> Int { x.round().to_int_clamped(-9_999, 9_999) }

// Two candles can't stand closer than this, middle to middle.
pub const closest = 32

// The place nearest to `wanted` that's within `reach` of the middle and clear of the other candles.
// It's none if there's no room at all.
pub fn free_place(wanted: Int, others: [Int], reach: Int) -> Int? {
  claim if result is some(x) {
    -reach <= x <= reach and every other in others { (x - other).abs() >= closest }
  }

  var places: List<Int> = [wanted, -reach, reach]
  for other in others { places.extend([other - closest, other + closest]) }
  places.retain(x => -reach <= x <= reach and others.all(other => (x - other).abs() >= closest))
  places.min_by(x => (x - wanted).abs())
}
