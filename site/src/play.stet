// All that the page remembers, and the ways to change it.
import ./rules/hand { Hand }
import ./rules/lighting { Lighting }
import ./rules/room { Room }
import ./rules/vector { Vector }

pub var room = Room(540.0)
pub var hand = Hand()
pub var lighting = Lighting()

pub fn set_table(half_width: F64) {
  @hand = Hand()
  @room = Room(half_width)
}

pub fn resize_table(half_width: F64) {
  if half_width == @room.half_width { return }
  leave()
  @room.resize(half_width)
}

pub fn advance(seconds: F64) {
  @hand.advance(edit @room, seconds)
  _ = @room.advance(seconds)

  // For someone who has asked for less motion, the wall's light and shadows follow only slowly.
  lag = if Window.matches_media("(prefers-reduced-motion: reduce)") { 0.9 } else { 0.04 }
  @lighting.follow(@room.trails(), 1.0 - (-seconds / lag).exp())
}

pub fn move_hand(place: Vector) { @hand.move_to(place) }
pub fn press() { @hand.press(@room) }
pub fn release() { @hand.release(edit @room) }
pub fn leave() { @hand.leave(edit @room) }
