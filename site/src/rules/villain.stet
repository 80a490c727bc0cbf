// The paper villain, who stands on a stick behind the candles. He hates the light.
import ./air { Air }
import ./lighting { Light }
import ./vector { Vector }

// His feet are this far above the table, and his hat this far above his feet.
pub const stick_height = 44.0
pub const height = 225.0

// He's painted a little smaller than that, since he stands behind the candles.
const paper_height = 200.0

// His mouth is this far in front of his feet, and this far above them.
const mouth_ahead = 24.0
const mouth_height = 130.0

// His stick is long enough to bring his mouth up to the tallest candle's flame.
const highest_rise = 80.0

// `share` is how much of it he has done.
pub type Manner =
  | idle
  | walking
  | drawing_breath(share: F64)
  | blowing(share: F64)
  | gloating
  | cowering

pub type Villain {
  pub readonly x: F64,
  pub readonly is_dueling: Bool = false,
  // This is -1 while he faces left, and 1 while he faces right.
  pub readonly facing: F64 = -1.0,
  // How much higher than usual he is on his stick.
  pub readonly rise: F64 = 0.0,
  pub readonly manner: Manner = :idle,
  // What he's after, if anything. He faces it, and rises toward its height.
  pub readonly aim: Vector? = none,
  // Where he's been scorched, measured from his feet as if he faced left.
  pub readonly marks: List<Vector> = [],
  // How many radians the wind has bent him over.
  pub readonly sway: F64 = 0.0,
  // These go from 0 to 1. He cowers before a tall flame, and gloats as the candles go out.
  pub readonly fright: F64 = 0.0,
  pub readonly glee: F64 = 0.0,
  sway_speed: F64 = 0.0,
  // His shadow is thrown as if he stood this much further to the left.
  shadow_setback: F64 = 0.0,
}

pub fn Villain.new(x: F64) -> Villain { Villain { x } }
pub fn Villain.move_to(edit self, x: F64) { @x = x }
pub fn Villain.set_shadow_back(edit self, distance: F64) { @shadow_setback = distance }
pub fn Villain.challenge(edit self) { @is_dueling = true }
pub fn Villain.startle(edit self) { @fright = 1.0 }

pub fn Villain.act(edit self, manner: Manner, aim: Vector? = none) {
  @manner = manner
  @aim = aim
  if aim is some(place) {
    @facing = if place.x > @x { 1.0 } else { -1.0 }
  }
}

pub fn Villain.upright(self) -> Villain { Villain { ..self, sway: 0.0 } }
pub fn Villain.feet(self) -> Vector { Vector { x: @x, y: -stick_height - @rise } }

// How full of air he is, from 0 to 1.
pub fn Villain.fullness(self) -> F64 {
  match @manner {
    :drawing_breath(share) => share.sqrt()
    :blowing(share) => 1.0 - share
    else => 0.0
  }
}

pub fn Villain.mouth(self) -> Vector {
  @feet() + Vector { x: @facing * mouth_ahead, y: -mouth_height }
}

// He's taken to be three boxes: his body on its stick, his arm and mustache, and his cape.
pub fn Villain.covers(self, place: Vector) -> Bool {
  (across, up) = (@facing * (@x - place.x), -place.y - @rise)
  (across.abs() < 42.0 and 0.0 < up < stick_height + height)
    or (-86.0 < across < 0.0 and 115.0 < up < 190.0)
    or (0.0 < across < 79.0 and 78.0 < up < 150.0)
}

// His paper is all of that, from his feet to the top of his hat as it's painted.
pub fn Villain.has_paper_at(self, place: Vector) -> Bool {
  @covers(place) and 0.0 < @feet().y - place.y < paper_height
}

pub fn Villain.scorch(edit self, place: Vector) {
  @marks.push(Vector { x: @facing * (@x - place.x), y: place.y - @feet().y })
  @startle()
}

// `dark_share` is the share of the candles that are out.
pub fn Villain.advance(edit self, seconds: F64, air: Air, dark_share: F64, largest_huddle: Int) {
  // His stick is a spring.
  wind = air.wind_at(@feet() - Vector { y: height * 0.6 }).x.clamp(-900.0, 900.0)
  @sway_speed += (wind * 0.018 - 70.0 * @sway - 3.5 * @sway_speed) * seconds
  @sway += @sway_speed * seconds

  wanted_rise = if @aim is some(place) { -place.y - stick_height - mouth_height } else { 0.0 }
  @rise += (wanted_rise.clamp(0.0, highest_rise) - @rise) * 6.0 * seconds

  dread = if @manner is :cowering { 1.0 } else { (F64(largest_huddle - 1) * 0.42).clamp(0.0, 1.0) }
  @fright += (dread - @fright) * 1.3 * seconds
  delight = if @manner is :gloating { 1.0 } else { dark_share }
  @glee += (delight * (1.0 - @fright) - @glee) * 2.5 * seconds
}

// Where the feet of his shadow fall on the wall, how large it is, and how much of the light it
// takes.
pub data Shadow { feet: Vector, size: F64, darkness: F64 }

// Each light throws its own shadow, away from itself. True ones would be spread all over the wall,
// so these are drawn together until they overlap, and a flame's lean counts for more than it
// should.
pub fn Villain.shadows(self, lights: [Light]) -> List<Shadow> {
  total = lights.sum(light => light.strength)
  var middle = Vector {}, shared_lean = Vector {}
  for light in lights {
    middle += light.position * (light.strength / total)
    shared_lean += light.lean * (light.strength / total)
  }

  feet = @feet() - Vector { x: @shadow_setback }
  lights.map(light => {
    away = feet - Vector { y: height / 2.0 } - middle.toward(light.position, 0.04)
    lean = shared_lean.toward(light.lean, 0.1)
    Shadow {
      feet: Vector { x: feet.x + away.x * 0.28 - lean.x * 2.6, y: away.y * 0.3 - 36.0 },
      size: 1.85 + 110.0 / (away.length() + 170.0) + 0.002 * (lean.y + 30.0),
      darkness: 1.0 - 0.14.pow(light.strength / total),
    }
  })
}
