// The player's hand, which follows a pointer and acts on the room.
import ./room { Room }
import ./vector { Vector }

// Pointers report in jumps, so the hand trails by this many seconds, which evens out its speed.
const lag = 0.025

// A press that wanders further than this is a sweep, and not a tap.
const tap_slack = 14.0

pub type Grip = open | pressing(start: Vector) | sweeping

pub type Hand {
  // This is none while the hand is away from the room.
  pub readonly position: Vector? = none,
  pub readonly grip: Grip = :open,
  target: Vector = Vector {},
}

pub fn Hand.new() -> Hand { Hand {} }

// A hand that has been away arrives without crossing the room, so it stirs nothing.
pub fn Hand.move_to(edit self, place: Vector) {
  @target = place
  if @position is none { @position = place }
  if @grip is :pressing(start) and start.distance_to(place) > tap_slack { @grip = :sweeping }
}

pub fn Hand.press(edit self) {
  if @position is not none and @grip is :open { @grip = :pressing(@target) }
}

pub fn Hand.release(edit self, edit room: Room) {
  if @grip is :pressing(start) { room.pinch(start) }
  @grip = :open
}

// Ends whatever the hand was doing, without finishing it. A stroke's last stretch still stirs the
// air, since a quick swipe often ends between two frames.
pub fn Hand.leave(edit self, edit room: Room) {
  if @position is some(from) { room.stir(from, @target, (@target - from) / (lag * 2.0)) }
  self = Hand {}
}

pub fn Hand.advance(edit self, edit room: Room, seconds: F64) {
  from = @position else return
  to = from.toward(@target, 1.0 - (-seconds / lag).exp())
  @position = to
  room.stir(from, to, (to - from) / seconds)
}
