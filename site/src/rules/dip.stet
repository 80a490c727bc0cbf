// A match that's held close to a wick that's out dips to it. Its flame goes with it, and lights the
// wick as any flame would.
import ./clock { ticks_per_second }
import ./vector { Vector }

// A finger is close to a wick that's no further away than this.
const close_enough = 30.0

// A match is only passing for this many ticks, and then takes this many more to get right to the
// wick.
const passing_ticks = ticks_per_second / 5
const dipping_ticks = ticks_per_second / 4

// It covers most of the way to the wick, or back, in this many seconds.
const lag = 0.07

// A candle comes to rest a hair from its place, so distances that differ by this little are a tie.
const hair = 0.1

// What a match is to one wick that's out. In all but the first, the finger is close to it. A wick
// is `waiting` while it's another's turn.
pub type Contact = far | passing | waiting | dipping | touching

pub fn Contact.is_close(self) -> Bool { self != :far }

// The wick that a match is dipping to, and for how many ticks it has been.
data Target { index: Int, place: Vector, ticks: Int = 0 }

pub type Dip {
  // For how many ticks running the finger has been close to each wick.
  held_ticks: List<Int> = [],
  target: Target? = none,
  // How far the match's head is from where the hand alone would have it.
  pub readonly offset: Vector = Vector {},
}
  claim every ticks in @held_ticks { ticks >= 0 }

pub fn Dip.new() -> Dip { Dip {} }
pub spec fn Dip.is_idle(self) -> Bool { @held_ticks.is_empty() and @target is none }

fn Dip.held(self, index: Int) -> Int { @held_ticks.get(index) else 0 }

pub fn Dip.contact(self, index: Int) -> Contact {
  claim (result == :far) == (@held(index) == 0)
  claim (result == :passing) == (0 < @held(index) <= 12)

  if @held(index) == 0 { return :far }
  if @held(index) <= passing_ticks { return :passing }
  target = @target else return :waiting
  if target.index != index { return :waiting }
  if target.ticks < dipping_ticks { :dipping } else { :touching }
}

// Takes the place of each wick that could be lit, or none for one that couldn't.
pub fn Dip.tick(edit self, finger: Vector, wicks: [Vector?]) {
  // A wick's count goes up by one in a tick, and only while it's close.
  claim every i, wick in wicks {
    if wick is some(place) and finger.distance_to(place) <= 30.0 {
      @held(i) == old @held(i) + 1
    } else {
      @held(i) == 0
    }
  }

  @held_ticks = List.filled_by(wicks.size, index => {
    if is_close(finger, wicks[index]) { @held(index) + 1 } else { 0 }
  })

  @review_target(finger, wicks)
  if @target is none
      and nearest(finger, wicks) is some(next)
      and @held(next.index) > passing_ticks {
    @target = next
  }

  if edit @target is some(target) { target.ticks += 1 }
}

// A dip keeps to its wick even if another becomes nearer, or a trembling finger would reach
// neither.
fn Dip.review_target(edit self, finger: Vector, wicks: [Vector?]) {
  target = @target else return
  place = wicks[target.index] else {
    // A flame lights a wick from some way off, but the match still goes all the way.
    if target.ticks >= dipping_ticks or not is_close(finger, target.place) { @target = none }
    return
  }

  if is_close(finger, place) {
    @target = Target { ..target, place }
  } else {
    // It's snatched back, so that it doesn't light a wick that the finger has left.
    @target = none
    @offset = Vector {}
  }
}

// A match that's dipping keeps its course, though the hand moves by `step`.
pub fn Dip.steady(edit self, step: Vector) {
  if @target is not none { @offset -= step }
}

// `head` is where the hand alone would have the match's head.
pub fn Dip.glide(edit self, seconds: F64, head: Vector) {
  goal = if @target is some(target) { target.place - head } else { Vector {} }
  @offset = @offset.toward(goal, 1.0 - (-seconds / lag).exp())
}

fn is_close(finger: Vector, wick: Vector?) -> Bool {
  wick is some(place) and finger.distance_to(place) <= close_enough
}

// The nearest wick that's close, or the leftmost on a tie.
fn nearest(finger: Vector, wicks: [Vector?]) -> Target? {
  var close = List<(Int, Vector)>()
  for index, wick in wicks {
    if wick is some(place) and is_close(finger, wick) { close.push((index, place)) }
  }

  least = try close.map(((_, place)) => finger.distance_to(place)).min()
  close.retain(((_, place)) => finger.distance_to(place) <= least + hair)
  close.min_by(((_, place)) => place.x).map(((index, place)) => Target { index, place })
}
