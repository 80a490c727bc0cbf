// The list of tricks, the hint for one of them, and what the villain has to say about it.
import icons { Icon }
import ./play
import ./rules/tricks { Trick }

// The hint is for the first trick that's still to do, unless someone has asked about another.
live shown = if play.asked_about is none { play.progress.next() } else { play.asked_about }

pub view Hint() {
  live hint = if play.is_out_of_wax {
    "The wax is all gone. Bring out fresh candles."
  } else {
    @shown?.hint
      else "That's every trick. Try four in a huddle, or carry one flame to another's smoke."
  }

  <p class="hint" aria-live="polite">{@hint}</p>
}

pub view TrickList() {
  <ul class="tricks" aria-label="Tricks to try">
    for trick in Trick.all {
      is_done = play.progress.done.has(trick)
      <li>
        <button
          class="plain"
          class.done={is_done}
          aria-pressed={@shown == trick}
          aria-label={if is_done { "{trick.title}, done" } else { "{trick.title}" }}
          on.click={play.ask_about(trick)}
        >
          <Icon name={if is_done { icons.flame } else { icons.circle_dashed }}/>
          {trick.title}
        </button>
      </li>
    }
  </ul>
}

pub view Retort() {
  <p class="retort" role="status">
    if play.retort is some(words) { <q key={words}>{words}</q> }
  </p>
}
