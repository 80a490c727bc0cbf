// The proof that burning a candle's trail keeps the laws of fire. Nothing here runs.
import ./candle { Candle }
import ./fire { Destination }
import ./laws
import ./vector { Vector }

// Whether the only fire on the trail is what burns on from `was`, and the wick's own flame.
pub spec fn has_not_spread(was: Candle, now: Candle) -> Bool {
  every i, puff in now.trail.puffs {
    puff.is_burning == laws.burns_already(was, now, i)
      and if puff.is_burning {
        identical(puff.origin, laws.origin_at_start(was, now, false, i))
      }
  }
}

// `unburnt` is the candle in the middle of its tick, just before its trail is burned.
pub proof fn burning_keeps_laws(
  was: Candle,
  unburnt: Candle,
  now: Candle,
  flames: [Vector],
  destination: Destination,
) {
  require has_not_spread(was, unburnt)
  require now.trail.is_burnt_from(unburnt.trail, flames, destination)
  require identical(now.wick, unburnt.wick), identical(now.source(), destination.wick)
  claim laws.keeps_fire_law(was, now, flames)
  claim laws.keeps_leap_law(was, now, flames, destination.is_match_close)

  prove every i, puff in unburnt.trail.puffs {
    puff.starts_fire(flames) == laws.is_start(was, now, flames, i)
  }

  prove every i, puff in unburnt.trail.puffs {
    identical(
      destination.origin_from(puff),
      laws.origin_at_start(was, now, destination.is_match_close, i),
    )
  }
}
