// A match that's held close to a wick that's out dips to it, and lights it. The lighting takes just
// one tick, so an attempt that ends sooner leaves nothing behind.
import ./clock { ticks_per_second }
import ./vector { Vector }

// A finger is close to a wick that's no further away than this.
const close_enough = 30.0

// A match is only passing for this many ticks, and then takes this many more to light the wick.
const passing_ticks = ticks_per_second / 5
const dipping_ticks = ticks_per_second / 4

// It's seen to cover most of the way to the wick, or back, in this many seconds.
const lag = 0.07

// A candle comes to rest a hair from its place, so distances that differ by this little are a tie.
const hair = 0.1

// What a match is to one wick. A wick that's `waiting` is close, but another is nearer.
pub type Contact = passing | waiting | dipping | touching

pub type Dip {
  // For how many ticks running the finger has been close to each wick.
  held_ticks: List<Int> = [],
  nearest: Int? = none,
  // How far from the finger the match is seen, and where that's heading. Only the picture uses
  // these.
  pub readonly offset: Vector = Vector {},
  goal: Vector = Vector {},
}

pub fn Dip.new() -> Dip { Dip {} }
pub spec fn Dip.is_idle(self) -> Bool { @held_ticks.is_empty() }

fn Dip.held(self, index: Int) -> Int { @held_ticks.get(index) else 0 }

pub fn Dip.contact(self, index: Int) -> Contact {
  claim (result == :passing) == (@held(index) <= 12)

  if @held(index) <= passing_ticks { return :passing }
  if @nearest != index { return :waiting }
  if @held(index) < passing_ticks + dipping_ticks { :dipping } else { :touching }
}

// Takes the place of each wick that could be lit, or none for one that couldn't.
pub fn Dip.tick(edit self, finger: Vector, wicks: [Vector?]) {
  // A wick's count goes up by no more than the ticks that pass, and only while it's close.
  claim every i, wick in wicks {
    if wick is some(place) and finger.distance_to(place) <= 30.0 {
      @held(i) == old @held(i) + 1 or @held(i) == 13 <= old @held(i)
    } else {
      @held(i) == 0
    }
  }

  // A wick that had to wait gets a whole dip of its own.
  has_touched = @nearest is some(index) and @contact(index) == :touching
  @held_ticks = List.filled_by(wicks.size, index => {
    held = if has_touched { min(@held(index), passing_ticks) } else { @held(index) }
    if is_close(finger, wicks[index]) { held + 1 } else { 0 }
  })

  @nearest = nearest(finger, wicks)
  @goal = if @nearest is some(index)
      and @contact(index) != :passing
      and wicks[index] is some(place) {
    place - finger
  } else {
    Vector {}
  }
}

pub fn Dip.glide(edit self, seconds: F64) {
  @offset = @offset.toward(@goal, 1.0 - (-seconds / lag).exp())
}

fn is_close(finger: Vector, wick: Vector?) -> Bool {
  wick is some(place) and finger.distance_to(place) <= close_enough
}

// The nearest wick that's close, or the leftmost on a tie.
fn nearest(finger: Vector, wicks: [Vector?]) -> Int? {
  var close = List<(Int, Vector)>()
  for index, wick in wicks {
    if wick is some(place) and is_close(finger, wick) { close.push((index, place)) }
  }

  least = try close.map(((_, place)) => finger.distance_to(place)).min()
  close.retain(((_, place)) => finger.distance_to(place) <= least + hair)
  close.min_by(((_, place)) => place.x).map(((index, _)) => index)
}
