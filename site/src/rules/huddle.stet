// Flames that stand close together draw on the same air, so they lean in and flicker as one.
import math { tau }
import ./vector { Vector }

// Two flames join if their wicks are within this much of each other, across and up.
pub const joining_width = 48
const joining_height = 62.0

// A shared flame pulses this many times in a second. It's kept under three, since faster flashing
// can harm some people.
const flicker_rate = 2.8

// The flame that a wick is part of. `middle` is the average of its wicks' places.
pub data Huddle { size: Int = 1, middle: Vector = Vector {} }

// A candle comes to rest a hair from its place, so the width is rounded.
fn are_close(a: Vector, b: Vector) -> Bool {
  (a.x - b.x).abs().round() <= F64(joining_width) and (a.y - b.y).abs() <= joining_height
}

// Takes the place of each wick that's lit, or none for one that's out. A neighbor's neighbor is in
// the same huddle.
pub fn find(wicks: [Vector?]) -> List<Huddle> {
  var groups = List.filled_by(wicks.size, index => index)
  for i, wick in wicks {
    for j in 0..i {
      if wick is some(a) and wicks[j] is some(b) and are_close(a, b) {
        (from, to) = (groups[i], groups[j])
        groups = groups.map(group => if group == from { to } else { group })
      }
    }
  }

  groups.map(group => huddle_of(group, groups, wicks))
}

fn huddle_of(group: Int, groups: [Int], wicks: [Vector?]) -> Huddle {
  var size = 0, sum = Vector {}
  for i, wick in wicks {
    if groups[i] == group and wick is some(place) {
      size += 1
      sum += place
    }
  }

  if size < 2 { Huddle {} } else { Huddle { size, middle: sum / F64(size) } }
}

// How many times its usual wax a wick draws. Wicks in a huddle heat each other, which makes their
// flame tall, and all of them pulse to the same clock. A lone flame just wavers, in its own time.
pub fn Huddle.vigor(self, wick: Vector, seconds: F64) -> F64 {
  if @size < 2 {
    return 1.0
      + 0.045 * (3.1 * seconds + wick.x).sin()
      + 0.03 * (7.7 * seconds + 2.0 * wick.x).sin()
  }

  // A wick that's lower than the rest has further to send its puffs, to reach the same tip.
  catching_up = ((wick.y - @middle.y) / 110.0).clamp(-0.25, 0.25)
  pulse = (tau * flicker_rate * seconds).sin() + 0.4 * (4.3 * seconds).sin()
  1.15 + 0.2 * F64(@size) + catching_up + 0.17 * pulse
}

// The air that a huddle sucks toward its middle, at `place`.
pub fn Huddle.indraft(self, place: Vector) -> Vector {
  if @size < 2 { Vector {} } else { Vector { x: (@middle.x - place.x) * 2.2 } }
}
