// The buttons in the corner, and the keys that do the same.
import icons { Icon }
import widgets/shortcuts
import widgets/tooltips
import ./play
import ./stage

pub type Command = duel | fresh_candles | slow_motion | workings | help

pub const commands: List<shortcuts.Command<Command>> = [
  shortcuts.Command { id: Command.duel, label: "Challenge the villain", keys: "d" },
  shortcuts.Command { id: Command.fresh_candles, label: "Fresh candles", keys: "f" },
  shortcuts.Command { id: Command.slow_motion, label: "Slow motion", keys: "s" },
  shortcuts.Command { id: Command.workings, label: "Show the puffs and the air", keys: "p" },
  shortcuts.Command { id: Command.help, label: "How to play", keys: "?" },
]

pub var shows_help = false

pub fn close_help() { @shows_help = false }

pub fn run(command: Command) {
  match command {
    :duel => {
      play.begin_duel()

      // Space would otherwise press the button again, and not strike a match.
      Window.focus("room")
    }
    :fresh_candles => play.set_table(play.game.room.half_width)
    :slow_motion => play.toggle_slow_motion()
    :workings => play.toggle_workings()
    :help => {
      stage.call_hand_away()
      @shows_help = true
    }
  }
}

pub view Toolbar() {
  <div class="toolbar" role="group" aria-label="Controls">
    <Tool command={:duel}>
      <Icon name={icons.swords}/>
      <span class="wide-only">"Challenge the villain"</span>
    </Tool>
    <Tool command={:fresh_candles}><Icon name={icons.rotate_ccw}/></Tool>
    <Tool command={:slow_motion} is_on={play.game.is_slow}><Icon name={icons.snail}/></Tool>
    <Tool command={:workings} is_on={play.shows_workings}><Icon name={icons.wind}/></Tool>
    <Tool command={:help}><Icon name={icons.circle_help}/></Tool>
  </div>
  <tooltips.Tooltips/>
}

// `is_on` is none for a button that isn't a switch.
view Tool(command: Command, is_on: Bool? = none, children: view()) {
  entry = commands.first_where(it => it.id == command) else return

  <button
    class="ghost icon"
    aria-label={entry.label}
    aria-pressed={is_on}
    data-tip={entry.label}
    data-tip-keys={entry.keys.upper_ascii()}
    on.click={run(command)}
  >
    children()
  </button>
}
