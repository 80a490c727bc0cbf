// All that a resize does to the game, in order. The page's own share is to notice it, and to let go
// of the arrow keys.
part of game

// The window has changed its size, though the table may keep its length.
pub fn Game.resize(edit self, half_width: F64) {
  claim laws.have_only_moved(old @room.candles, @room.candles)
  claim @hand.grip is :open and @hand.position is none and not @room.matchstick.has_fire()
  claim if half_width == old @room.half_width {
    identical(@room.air, old @room.air)
  } else {
    every gust in @room.air.gusts { gust.is_breath }
  }

  // Each pixel is now another place in the room, so the pointer's next move isn't a stroke.
  @hand.leave_without_stirring(edit @room)
  if half_width == @room.half_width { return }

  // A hand's wind is wide enough to come down on flames that it had missed, once they've moved.
  @room.still_hand_wind()

  // The candles and the villain take their places on the new table. Smoke goes with its candle, and
  // so does a breath that has been blown, or one that he's still drawing.
  before = copy @room
  @room.respace(half_width)
  if edit @duel is some(duel) { duel.aim_again(edit @room, before) }
}
