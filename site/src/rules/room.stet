// The row of candles, and the air that they share.
import ./air { Air }
import ./candle { Candle, Change }
import ./clock { tick_seconds }
import ./vector { Vector }
import ./wax { Units }

// Each candle's place, as a share of the way from the table's middle to its end, and its wax. The
// stub is there so that people see one burn out without a long wait.
const setting: List<(F64, Units)> = [
  (-0.78, 490_000),
  (-0.54, 540_000),
  (-0.3, 510_000),
  (-0.06, 560_000),
  (0.18, 150_000),
]

pub type Room {
  pub readonly candles: List<Candle>,
  pub readonly air: Air = Air(),
  // How far the table reaches to each side of x = 0.
  pub readonly half_width: F64,
  until_tick: F64 = tick_seconds,
}

pub fn Room.new(half_width: F64) -> Room {
  Room { candles: setting.map(((share, units)) => Candle(share * half_width, units)), half_width }
}

pub fn Room.has_fire(self) -> Bool { @candles.any(candle => candle.has_fire()) }
pub fn Room.lit_count(self) -> Int { @candles.count(candle => candle.wick.is_lit) }

pub fn Room.stir(edit self, from: Vector, to: Vector, velocity: Vector) {
  @air.stir(from, to, velocity)
}

// Pinches out the flame at `place`, if there is one.
pub fn Room.pinch(edit self, place: Vector) {
  for edit candle in @candles {
    offset = place - candle.source()
    if offset.x.abs() < 22.0 and -70.0 < offset.y < 12.0 { candle.pinch() }
  }
}

// Lets time pass, and returns what happened to the candles.
pub fn Room.advance(edit self, seconds: F64) -> List<Change> {
  var changes = List<Change>(), left = seconds
  while left >= @until_tick {
    @glide(@until_tick)
    left -= @until_tick
    @until_tick = tick_seconds
    changes.append(@tick())
  }

  @glide(left)
  @until_tick -= left
  changes
}

fn Room.glide(edit self, seconds: F64) {
  for edit candle in @candles { candle.glide(seconds) }
}

fn Room.tick(edit self) -> List<Change> {
  @air.tick()
  var changes = List<Change>()
  for i in 0..@candles.size {
    flames = @flames_apart_from(i)
    if @candles[i].tick(@air, flames) is some(change) { changes.push(change) }
  }

  changes
}

fn Room.flames_apart_from(self, index: Int) -> List<Vector> {
  var flames = List<Vector>()
  for i, candle in @candles {
    if i != index { flames.append(candle.trail.flames()) }
  }

  flames
}
