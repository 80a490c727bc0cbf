// The air in the room: a faint draft, and the gusts that a hand or a breath leaves behind.
import ./clock { tick_seconds }
import ./vector { Vector }

const gust_radius = 88.0
const fastest_gust = 1_800.0

// A gust spreads as it ages, and takes no more moves once it's wider than this.
const widest_pile = gust_radius + 4.0

// A gust keeps this share of its speed from one tick to the next.
const gust_persistence = 0.93

// How much of a gust curls back round its own edges.
const gust_swirl = 0.22

// A breath is narrow, to fit between the candles of the shortest table.
const breath_radius = 42.0

// A gust drifts as far as it's fast. So a breath is several slow ones on top of each other, which
// are strong enough together to blow a flame out, and stop short of the next.
const breath_gusts = 7
const breath_gust_speed = 220.0

pub data Gust {
  position: Vector,
  velocity: Vector,
  radius: F64 = gust_radius,
  is_breath: Bool = false,
}

pub type Air { pub readonly gusts: List<Gust> = [], pub readonly seconds: F64 = 0.0 }

pub fn Air.new() -> Air { Air {} }

// Something has moved from `from` to `to`, and has dragged the air along at `velocity`. Each
// stretch of its path gets a gust in proportion to its length, so the frame rate makes no
// difference.
pub fn Air.stir(edit self, from: Vector, to: Vector, velocity: Vector) {
  // Whatever was in the air before, a move's wind starts out reaching 92 units at most.
  claim every i, gust in @gusts {
    gust.radius <= 92.0 or (i < old @gusts.size and identical(gust, (old @gusts)[i]))
  }

  length = from.distance_to(to)
  count = (length / (gust_radius / 2.0)).ceil().to_int_clamped(0, 40)
  for i in 0..count {
    @add(Gust {
      position: from.toward(to, (F64(i) + 0.5) / F64(count)),
      velocity: velocity.limited_to(fastest_gust) * min(length / F64(count) / gust_radius, 0.5),
    })
  }
}

// A breath from `mouth` arrives at `aim`.
pub fn Air.blow(edit self, mouth: Vector, aim: Vector) {
  velocity = (aim - mouth).with_length(breath_gust_speed)
  @gusts.grow_by(breath_gusts, Gust {
    position: aim,
    velocity,
    radius: breath_radius,
    is_breath: true,
  })
}

pub fn Air.still_hand_wind(edit self) {
  claim every gust in @gusts { gust.is_breath }

  @gusts.retain(gust => gust.is_breath)
}

// Moves a gust that's at `place` by `shift_at(place)`.
pub fn Air.shift(edit self, shift_at: fn(Vector) -> Vector) {
  for edit gust in @gusts { gust.position += shift_at(gust.position) }
}

// Small moves pile into one gust, or a fast screen would make hundreds.
fn Air.add(edit self, gust: Gust) {
  if @gusts.last() is some(last)
      and not last.is_breath
      and last.radius <= widest_pile
      and last.position.distance_to(gust.position) < gust_radius / 5.0 {
    @gusts[@gusts.size - 1].velocity += gust.velocity
  } else {
    @gusts.push(gust)
  }
}

pub fn Air.tick(edit self) {
  @seconds += tick_seconds
  for edit gust in @gusts {
    gust.position += gust.velocity * (0.3 * tick_seconds)
    gust.velocity = gust.velocity * gust_persistence
    gust.radius += 30.0 * tick_seconds
  }

  @gusts.retain(gust => gust.velocity.length() > 3.0)
}

pub fn Air.wind_at(self, place: Vector) -> Vector {
  Vector { x: @draft_at(place.x) } + @stirring_at(place)
}

// The part of the wind that a hand or a breath has made.
pub fn Air.stirring_at(self, place: Vector) -> Vector {
  var wind = Vector {}
  for gust in @gusts {
    offset = (place - gust.position) / gust.radius
    nearness = 1.0 - offset.dot(offset)
    if nearness <= 0.0 { continue }

    sideways = offset.turned()
    curl = sideways * (6.0 * gust_swirl * sideways.dot(gust.velocity))
    wind += (gust.velocity * nearness - curl) * (nearness * nearness)
  }

  wind
}

// The last part is a quick quiver that all the flames share, which keeps the shadow trembling.
fn Air.draft_at(self, x: F64) -> F64 {
  7.0 * (0.9 * @seconds + x / 170.0).sin()
    + 5.0 * (2.3 * @seconds - x / 90.0).sin()
    + (9.0 + 4.0 * (0.7 * @seconds).sin()) * (13.0 * @seconds + x / 400.0).sin()
}

// The small eddies that fold smoke into curls. They're three waves that rise along with it, each
// blowing across its own direction, so they bend a trail without bunching it up.
pub fn Air.eddy_at(self, place: Vector) -> Vector {
  risen = place + Vector { y: 70.0 * @seconds }
  shear(risen, Vector { x: 0.012, y: 0.062 }, 0.9 * @seconds)
    + shear(risen, Vector { x: 0.071, y: -0.029 }, -0.7 * @seconds) * 0.8
    + shear(risen, Vector { x: -0.031, y: -0.023 }, 0.5 * @seconds) * 0.7
}

fn shear(place: Vector, wave: Vector, phase: F64) -> Vector {
  wave.turned().with_length((place.dot(wave) + phase).sin())
}
