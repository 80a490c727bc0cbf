// The brief's rules, as they apply to a candle's whole tick. Nothing here runs: the claims of
// candle.stet and room.stet name it. `was` is a candle before a tick, and `now` is the same one
// after it.
import ./air { Air }
import ./candle { Candle }
import ./wick { flame_heat, full_heat }

// A flame gives its own wick this much heat in a tick.
const own_heat = 90

// A candle with no more wax than this can't feed a flame.
const dregs = 30

// How many units left the wick.
pub spec fn vapor_made(was: Candle, now: Candle) -> Int { now.wax.vapor - was.wax.vapor }

// Only fingers and the wind take a flame's heat.
pub spec fn heat_left(was: Candle, air: Air) -> Int {
  if was.is_pinched { 0 } else { min(was.wick.heat + own_heat, full_heat) - was.chill(air) }
}

// A flame goes out when its wick loses heat or fuel, and at no other time.
pub spec fn keeps_flame_law(was: Candle, now: Candle, air: Air) -> Bool {
  if not was.wick.is_lit { return true }
  if heat_left(was, air) < flame_heat or was.wax.remaining() <= dregs { return not now.wick.is_lit }
  now.wick.is_lit and now.wick.heat == heat_left(was, air)
}

// The trail's old puffs have aged, and lean ones are still lean. If any wax left the wick, there's
// one new puff, whose fuel is that wax.
pub spec fn keeps_vapor_law(was: Candle, now: Candle) -> Bool {
  (lasting, puffs, made) = (was.trail.lasting(), now.trail.puffs, vapor_made(was, now))
  has_died = was.wick.is_lit and not now.wick.is_lit

  puffs.size == lasting.size + (if made > 0 { 1 } else { 0 })
    and now.trail.is_attached == (made > 0)
    and (every i, puff in lasting {
      puffs[i].is_aged_from(puff) and (puff.is_rich() or not puffs[i].is_rich())
    })
    and (every puff in puffs[lasting.size..] {
      puff.fuel == made
        and puff.age == 0
        and identical(puff.position, now.source())
        and puff.follows_on == (was.trail.is_attached and not has_died)
    })
}
