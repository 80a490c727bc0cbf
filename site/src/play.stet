// All that the page remembers, and the ways to change it.
import storage
import ./rules/best { Best }
import ./rules/clock
import ./rules/duel { Duel }
import ./rules/hand { Guide, Hand }
import ./rules/lighting { Lighting }
import ./rules/room { Room }
import ./rules/tricks { Progress, Trick }
import ./rules/vector { Vector }

pub var room = Room(540.0)
pub var hand = Hand()

// A duel stays here after it has ended, for as long as its result is shown.
pub var duel: Duel? = none
pub var lighting = Lighting()
pub var progress = Progress()
pub var asked_about: Trick? = none
pub var retort: Text? = none
pub var is_slow = false
pub var shows_workings = false
pub var wants_less_motion = false

live saved = storage.slot("best", Best {}, shows_notice: false)
pub live best = @saved.value.score
pub live is_best_unsaved = @saved.has_failed

pub fn set_table(half_width: F64) {
  @hand = Hand()
  @room = Room(half_width)
  @duel = none
  @progress.forget_flames()
}

pub fn begin_duel() {
  set_table(@room.half_width)
  @duel = Duel.begin(edit @room)
  @retort = none
}

// The window has changed its size, though the table may keep its length.
pub fn resize(half_width: F64) {
  @hand.vanish(edit @room)
  if half_width == @room.half_width { return }
  if edit @duel is some(duel) {
    duel.resize(edit @room, half_width)
  } else {
    @room.resize(half_width)
  }
}

pub fn advance(seconds: F64) {
  if edit @duel is some(duel) {
    was_on = duel.ending is none
    _ = duel.advance(edit @room, edit @hand, seconds, @is_slow)
    if was_on and duel.counts_for_best() { save_best(copy duel) }
  } else {
    practice(seconds)
  }

  // For someone who has asked for less motion, the wall's light and shadows follow only slowly.
  @wants_less_motion = Window.matches_media("(prefers-reduced-motion: reduce)")
  lag = if @wants_less_motion { 0.9 } else { 0.04 }
  @lighting.follow(@room.trails(), 1.0 - (-seconds / lag).exp())
}

fn save_best(won: Duel) { @saved.change(it => it = it.after(won)) }

fn practice(seconds: F64) {
  // The hand keeps its own pace in slow motion, so a gesture does what it always does.
  @hand.advance(edit @room, seconds)
  changes = @room.advance(clock.room_seconds(seconds, @is_slow))
  for trick in @progress.watch(@room, changes) {
    say(trick.retort)
    if @asked_about == trick { @asked_about = none }
  }
}

pub fn toggle_slow_motion() { @is_slow = not @is_slow }
pub fn toggle_workings() { @shows_workings = not @shows_workings }

pub fn move_hand(place: Vector, guide: Guide) { @hand.move_to(place, guide) }
pub fn press() { @hand.press(@room) }
pub fn release() { @hand.release(edit @room) }
pub fn leave() { @hand.leave(edit @room) }

// Asking a second time goes back to the usual order of hints.
pub fn ask_about(trick: Trick) {
  @asked_about = if @asked_about == trick { none } else { trick }
}

action say(words: Text) {
  restart if running

  @retort = words
  await sleep(5s)
  @retort = none
}
