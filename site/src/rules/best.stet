// The best score, which is the one thing that's saved.
import json { Json }
import ./duel { Duel }

// `score` is none until a duel has been won.
pub data Best { score: Size? = none }
pub Best is Json

pub fn Best.after(self, duel: Duel) -> Best {
  spec counts = duel.ending == :won and not duel.had_slow_motion
  spec is_higher = if @score is some(best) { duel.score.points.size > best } else { true }
  claim result.score == (if counts and is_higher { some(duel.score.points.size) } else { @score })

  if not duel.counts_for_best() { return self }
  Best { score: max(@score else 0, duel.score.total()) }
}
