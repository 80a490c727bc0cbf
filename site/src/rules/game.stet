// The whole game, apart from the page. The page plays it through these methods, and so do the
// tests.
import ./clock
import ./duel { Duel }
import ./hand { Guide, Hand }
import ./laws
import ./room { Report, Room }
import ./tricks { Progress, Trick }
import ./vector { Vector }

part resize

pub data Game {
  room: Room,
  hand: Hand = Hand(),
  // A duel stays here after it has ended, for as long as its result is shown.
  duel: Duel? = none,
  progress: Progress = Progress(),
  is_slow: Bool = false,
}

// What happened to the candles in a frame, and the tricks that it ticked.
pub data Outcome { reports: List<Report>, tricks: List<Trick> = [] }

pub fn Game.new(half_width: F64) -> Game { Game { room: Room(half_width) } }

pub fn Game.set_table(edit self, half_width: F64) {
  @hand = Hand()
  @room = Room(half_width)
  @duel = none
  @progress.forget_flames()
}

pub fn Game.begin_duel(edit self) {
  @set_table(@room.half_width)
  @duel = Duel.begin(edit @room)
}

pub fn Game.toggle_slow_motion(edit self) { @is_slow = not @is_slow }

pub fn Game.move_hand(edit self, place: Vector, guide: Guide) { @hand.move_to(place, guide) }
pub fn Game.press(edit self) { @hand.press(@room) }
pub fn Game.release(edit self) { @hand.pinch_or_let_go(edit @room) }
pub fn Game.leave(edit self) { @hand.leave_stirring(edit @room) }

// Lets a frame pass, which lasts for `seconds` of ours.
pub fn Game.advance(edit self, seconds: F64) -> Outcome {
  if edit @duel is some(duel) {
    return Outcome { reports: duel.advance(edit @room, edit @hand, seconds, @is_slow) }
  }

  // The hand keeps its own pace in slow motion, so a gesture does what it always does.
  @hand.advance(edit @room, seconds)
  reports = @room.advance(clock.room_seconds(seconds, @is_slow))
  tricks = @progress.watch(@room, reports)
  Outcome { reports, tricks }
}
