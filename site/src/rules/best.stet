// The best score, which is the one thing that's saved.
import json { Json }
import ./duel { Duel }

// `score` is none until a duel has been won.
pub data Best { score: Size? = none }
pub Best is Json

pub fn Best.after(self, duel: Duel) -> Best {
  if not duel.counts_for_best() { return self }
  Best { score: max(@score else 0, duel.score.total()) }
}
