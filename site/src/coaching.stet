// The list of tricks, the hint for one of them, and what the villain has to say about it.
import icons { Icon }
import ./play
import ./rules/tricks { Trick }

live shown = play.game.progress.suggestion(play.game.room, play.asked_about)

live advice: Text = if play.game.duel is some(duel) {
  duel.hint()
} else {
  play.game.progress.hint(play.game.room, play.asked_about)
}

live retort: Text? = if play.game.duel?.ending is some(ending) {
  ending.retort
} else {
  play.retort
}

pub view Hint() {
  <p class="hint" aria-live="polite">{@advice}</p>
}

pub view TrickList() {
  <ul class="tricks" aria-label="Tricks to try">
    for trick in Trick.all {
      is_done = play.game.progress.done.has(trick)
      <li>
        <button
          class="plain"
          class.done={is_done}
          aria-pressed={@shown == trick}
          aria-label={if is_done { "{trick.title}, done" } else { "{trick.title}" }}
          on.click={play.ask_about(trick)}
        >
          <Icon name={if is_done { icons.flame } else { icons.circle_dashed }}/>
          {trick.title}
        </button>
      </li>
    }
  </ul>
}

pub view Retort() {
  <p class="retort" role="status">
    if @retort is some(words) { <q key={words}>{words}</q> }
  </p>
}
