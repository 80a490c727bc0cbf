// How a duel stands, and how it ended.
import ./play
import ./toolbar

live seconds_left = play.game.duel?.seconds_left() else 0
live score = play.game.duel?.score.total() else 0
live matches_left = play.game.duel?.matchbox.left else 0
live ending = play.game.duel?.ending
live had_slow_motion = play.game.duel?.had_slow_motion else false

pub view Scoreboard() {
  <dl class="scoreboard" aria-label="The duel">
    <div>
      <dt>"Time left"</dt><dd>"{@seconds_left / 60}:{(@seconds_left % 60).zero_pad(2)}"</dd>
    </div>
    <div><dt>"Score"</dt><dd aria-live="polite">{@score}</dd></div>
    <div><dt>"Matches"</dt><dd>{@matches_left}</dd></div>
  </dl>
}

fn go_back() {
  toolbar.run(:fresh_candles)
  Window.focus("room")
}

// The focus goes to the panel and not to a button, which a Space that was meant for a match would
// press.
pub view Result() {
  shown = @ending else return

  <section class="result" aria-labelledby="result-title" tabindex="-1" autofocus>
    <h2 id="result-title">{shown.result}</h2>
    <dl>
      <div><dt>"Score"</dt><dd>{@score}</dd></div>
      <div>
        <dt>"Your best"</dt>
        <dd>
          if play.best is some(best) { {best} } else { "none yet" }
        </dd>
      </div>
    </dl>
    if shown == :won and @had_slow_motion {
      <p>"A win with slow motion can't be your best."</p>
    } else if play.is_best_unsaved {
      <p>"This browser wouldn't save your best."</p>
    }
    <div class="choices">
      <button class="primary" on.click={toolbar.run(:duel)}>"Again"</button>
      <button on.click={go_back()}>"Back to the table"</button>
    </div>
  </section>
}
