// The strip below the candles: the tricks or a duel's figures, and the count of wax.
import ./coaching { TrickList }
import ./play
import ./scoreboard { Scoreboard }
import ./wax_count { WaxCount }

pub view Footer() {
  <footer>
    if play.game.duel is none { <TrickList/> } else { <Scoreboard/> }
    <WaxCount/>
  </footer>
}
