import widgets/shortcuts
import ./coaching { Hint, Retort }
import ./footer { Footer }
import ./help { Help }
import ./keyboard
import ./rules/air { Air }
import ./rules/candle { Candle }
import ./rules/duel { Duel }
import ./rules/game { Game }
import ./rules/hand { Hand }
import ./rules/matchbox { Matchbox }
import ./rules/matchstick { Matchstick }
import ./rules/room { Room }
import ./rules/score { Score }
import ./rules/trail { Trail }
import ./rules/villain { Villain }
import ./rules/wax { Wax }
import ./rules/wick { Wick }
import ./scoreboard { Result }
import ./stage { Stage }
import ./toolbar { Toolbar }

// Wax, heat and fire change only as time passes, whatever handlers or tasks are added later. Only a
// fresh table brings new wax and lit wicks.
claim never uses Wax.new except [Room.new]
claim never uses Wax.melt except [Room.new, Room.advance]
claim never uses Wax.harden except [Room.advance]
claim never uses Wax.drip except [Room.advance]
claim never uses Wax.evaporate except [Room.advance]
claim never uses Wick.burning except [Room.new]
claim never uses Wick.cold
claim never uses Wick.warm except [Room.advance]
claim never uses Wick.cool except [Room.advance]
claim never uses Wick.feed except [Room.advance]
claim never uses Wick.kindle except [Room.advance]
claim never uses Trail.feed except [Room.advance]
claim never uses Trail.burn except [Room.advance]
claim never uses Trail.tick except [Room.advance]
claim never uses Trail.detach except [Room.advance]

// Only the hand pinches a flame or strikes a match.
claim never uses Candle.pinch except [Hand.pinch_or_let_go]
claim never uses Matchstick.hold_at except [Hand.advance]

// Only the room moves the villain, and it keeps him on the table.
claim never uses Villain.move_to except [Room.new, Room.move_villain, Room.respace]

// The table changes its length only by the steps in resize.stet.
claim never uses Room.respace except [Game.resize]

// Nothing but a duel's own clock has the villain blow, or changes its score or its matches.
claim never uses Air.blow except [Duel.advance]
claim never uses Score.note_breath except [Duel.advance]
claim never uses Score.note_change except [Duel.advance]
claim never uses Matchbox.strike except [Duel.advance]

var listener = shortcuts.Listener()

view Page() {
  <main
    class="dark"
    on.keydown={
      if @listener.press(event, toolbar.commands) is some(command) and not event.repeat {
        toolbar.run(command)
      }
      keyboard.key_down(event)
    }
    on.keyup={keyboard.key_up(event)}
  >
    <div class="stage">
      <Stage/>
      <header><div><h1>"Teasing the Candles"</h1><Hint/></div><Toolbar/></header>
      <Result/>
      <Retort/>
    </div>
    <Footer/>
    if toolbar.shows_help { <Help on.close={toolbar.close_help()}/> }
  </main>
}
