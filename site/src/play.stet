// All that the page remembers, and the ways to change it.
import storage
import ./rules/best { Best }
import ./rules/duel { Duel }
import ./rules/game { Game }
import ./rules/hand { Guide }
import ./rules/lighting { Lighting }
import ./rules/tricks { Trick }
import ./rules/vector { Vector }

pub var game = Game(540.0)
pub var lighting = Lighting()
pub var asked_about: Trick? = none
pub var retort: Text? = none
pub var shows_workings = false
pub var wants_less_motion = false

live saved = storage.slot("best", Best {}, shows_notice: false)
pub live best = @saved.value.score
pub live is_best_unsaved = @saved.has_failed

pub fn set_table(half_width: F64) { @game.set_table(half_width) }
pub fn resize(half_width: F64) { @game.resize(half_width) }

pub fn begin_duel() {
  @game.begin_duel()
  @retort = none
}

pub fn advance(seconds: F64) {
  was_undecided = @game.duel?.ending is none
  outcome = @game.advance(seconds)
  if was_undecided and @game.duel is some(duel) and duel.counts_for_best() { save_best(copy duel) }
  for trick in outcome.tricks {
    say(trick.retort)
    if @asked_about == trick { @asked_about = none }
  }

  // For someone who has asked for less motion, the wall's light and shadows follow only slowly.
  @wants_less_motion = Window.matches_media("(prefers-reduced-motion: reduce)")
  lag = if @wants_less_motion { 0.9 } else { 0.04 }
  @lighting.follow(@game.room.trails(), 1.0 - (-seconds / lag).exp())
}

fn save_best(won: Duel) { @saved.change(it => it = it.after(won)) }

pub fn toggle_slow_motion() { @game.toggle_slow_motion() }
pub fn toggle_workings() { @shows_workings = not @shows_workings }

pub fn move_hand(place: Vector, guide: Guide) { @game.move_hand(place, guide) }
pub fn press() { @game.press() }
pub fn release() { @game.release() }
pub fn leave() { @game.leave() }

// Asking a second time goes back to the usual order of hints.
pub fn ask_about(trick: Trick) {
  @asked_about = if @asked_about == trick { none } else { trick }
}

action say(words: Text) {
  restart if running

  @retort = words
  await sleep(5s)
  @retort = none
}
