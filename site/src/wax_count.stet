// Shows how many units of wax are in each state.
import ./play
import ./rules/ledger { Ledger }
import ./stage

var counts = Ledger.of([])

// Figures that changed in every frame couldn't be read.
task take_count {
  // Otherwise they'd catch up with the room a moment after it had stopped.
  restart on stage.is_paused

  loop {
    @counts = Ledger.of(play.game.room.candles)
    await sleep(250ms)
  }
}

pub view WaxCount() {
  <section class="wax" aria-label="Units of wax">
    <div class="wax-bar" aria-hidden="true">
      <span class="solid" style.flex-grow={@counts.solid}></span>
      <span class="melted" style.flex-grow={@counts.melted}></span>
      <span class="dripped" style.flex-grow={@counts.dripped}></span>
      <span class="vapor" style.flex-grow={@counts.vapor}></span>
    </div>
    <dl>
      <div class="solid"><dt>"Solid wax"</dt><dd>{@counts.solid.with_commas()}</dd></div>
      <div class="melted"><dt>"Melted"</dt><dd>{@counts.melted.with_commas()}</dd></div>
      <div class="dripped"><dt>"Dripped"</dt><dd>{@counts.dripped.with_commas()}</dd></div>
      <div class="vapor"><dt>"Vapor"</dt><dd>{@counts.vapor.with_commas()}</dd></div>
    </dl>
  </section>
}
