// The brief's rules, as they apply to a whole candle and to the room. Nothing here runs: the claims
// of candle.stet, room.stet and hand.stet name it. `was` is a thing before a change, and `now` is
// the same one after it. Keep these apart from the code that they judge, however alike they look.
import ./air { Air }
import ./candle { Candle, Change }
import ./fire
import ./matchstick { Matchstick }
import ./puff { Origin }
import ./room { Room }
import ./vector { Vector }

// These limits are written out again, so that a slip in the code's own can't move them too.
const full_heat = 10_000
const flame_heat = 4_000
const least_fuel = 2
const links_per_tick = 3

// A flame gives its own wick this much heat in a tick.
const own_heat = 90

// A candle with no more wax than this can't feed a flame.
const dregs = 30

// How many units left the wick.
pub spec fn vapor_made(was: Candle, now: Candle) -> Int { now.wax.vapor - was.wax.vapor }

// No wax is made or lost, and what has burned or dripped never comes back.
pub spec fn keeps_wax_law(was: Candle, now: Candle) -> Bool {
  now.wax.total == was.wax.total
    and now.wax.vapor >= was.wax.vapor
    and now.wax.dripped >= was.wax.dripped
}

// Only fingers and the wind take a flame's heat.
pub spec fn heat_left(was: Candle, air: Air) -> Int {
  if was.is_pinched { 0 } else { min(was.wick.heat + own_heat, full_heat) - was.chill(air) }
}

// A flame goes out when its wick loses heat or fuel, and at no other time.
pub spec fn keeps_flame_law(was: Candle, now: Candle, air: Air) -> Bool {
  if not was.wick.is_lit { return true }
  if heat_left(was, air) < flame_heat or was.wax.remaining() <= dregs { return not now.wick.is_lit }
  now.wick.is_lit and now.wick.heat == heat_left(was, air)
}

// The trail's old puffs have aged, and lean ones are still lean. If any wax left the wick, there's
// one new puff, whose fuel is that wax.
pub spec fn keeps_vapor_law(was: Candle, now: Candle) -> Bool {
  (lasting, puffs, made) = (was.trail.lasting(), now.trail.puffs, vapor_made(was, now))
  has_died = was.wick.is_lit and not now.wick.is_lit

  puffs.size == lasting.size + (if made > 0 { 1 } else { 0 })
    and now.trail.is_attached == (made > 0)
    and (every i, puff in lasting {
      puffs[i].is_aged_from(puff) and (puff.is_rich() or not puffs[i].is_rich())
    })
    and (every puff in puffs[lasting.size..] {
      puff.fuel == made
        and puff.age == 0
        and identical(puff.position, now.source())
        and puff.follows_on == (was.trail.is_attached and not has_died)
    })
}

// Whether puff i burns before any fire spreads: it burns on from the last tick, or a flame made it.
pub spec fn burns_already(was: Candle, now: Candle, i: Int) -> Bool {
  require i >= 0

  lasting = was.trail.lasting()
  if i < lasting.size { lasting[i].burns_on() } else { was.wick.is_lit and now.wick.is_lit }
}

// Fire starts from a puff that burns already, or from a rich one that one of `flames` touches.
pub spec fn is_start(was: Candle, now: Candle, flames: [Vector], i: Int) -> Bool {
  require 0 <= i < now.trail.puffs.size

  puff = now.trail.puffs[i]
  burns_already(was, now, i) or (puff.is_rich() and puff.is_within_reach(flames))
}

// From there it travels along every unbroken trail of rich vapor, and nowhere else.
pub spec fn keeps_fire_law(was: Candle, now: Candle, flames: [Vector]) -> Bool {
  puffs = now.trail.puffs
  every i, puff in puffs {
    puff.is_burning == any source, _ in puffs {
      is_start(was, now, flames, source) and fire.reaches(puffs, source, i, links_per_tick)
    }
  }
}

// A puff that burns on keeps its origin, and a new one that burns is the wick's own flame. A fire
// that has just caught has leapt its distance from the wick, unless a match is held close to that.
pub spec fn origin_at_start(was: Candle, now: Candle, is_match_close: Bool, i: Int) -> Origin {
  require 0 <= i < now.trail.puffs.size

  lasting = was.trail.lasting()
  if burns_already(was, now, i) {
    return if i < lasting.size { lasting[i].origin } else { :own_flame }
  }

  if is_match_close { return :close_match }
  :leap(now.trail.puffs[i].position.distance_to(now.source()))
}

// A fire takes its origin along with it, and never past the start of another.
pub spec fn keeps_leap_law(
  was: Candle,
  now: Candle,
  flames: [Vector],
  is_match_close: Bool,
) -> Bool {
  puffs = now.trail.puffs
  every i, puff in puffs {
    not puff.is_burning or any source, _ in puffs {
      is_start(was, now, flames, source)
        and fire.reaches(puffs, source, i, links_per_tick)
        and identical(puff.origin, origin_at_start(was, now, is_match_close, source))
        and every k, _ in puffs {
          not (is_start(was, now, flames, k) and fire.is_on_way(k, source, i))
        }
    }
  }
}

// Whether this is the origin of the fire that's at the candle's wick.
pub spec fn has_origin_at_wick(candle: Candle, origin: Origin) -> Bool {
  candle.trail.puffs.last() is some(newest)
    and newest.is_burning
    and identical(newest.origin, origin)
}

// A wick that's out lights just when the vapor that's leaving it burns, and is enough for a flame.
pub spec fn keeps_lighting_law(was: Candle, now: Candle) -> Bool {
  is_reached = now.trail.puffs.last() is some(newest) and newest.is_burning
  was.wick.is_lit or now.wick.is_lit == (is_reached and vapor_made(was, now) >= least_fuel)
}

// Each change is reported: a lighting with the origin of its fire, and a death with its true cause.
pub spec fn is_true_report(was: Candle, now: Candle, air: Air, change: Change?) -> Bool {
  match change {
    none => now.wick.is_lit == was.wick.is_lit
    some(:caught(origin)) =>
      now.wick.is_lit and not was.wick.is_lit and has_origin_at_wick(now, origin)
    some(cause) => was.wick.is_lit
      and not now.wick.is_lit
      and (cause is :pinched) == was.is_pinched
      and (cause is :lost_fuel) == (heat_left(was, air) >= flame_heat)
  }
}

// All that a tick owes a candle.
pub spec fn keeps_laws(
  was: Candle,
  now: Candle,
  air: Air,
  flames: [Vector],
  is_match_close: Bool,
) -> Bool {
  opaque

  keeps_wax_law(was, now)
    and keeps_flame_law(was, now, air)
    and keeps_vapor_law(was, now)
    and keeps_fire_law(was, now, flames)
    and keeps_leap_law(was, now, flames, is_match_close)
    and keeps_lighting_law(was, now)
}

pub spec fn flames_of(candles: [Candle]) -> [Vector] {
  candles.flat_map(candle => candle.trail.burning_places())
}

// The fire that can touch a candle's smoke: the match's, and each other candle's. They take their
// ticks in order, so those before it have had theirs.
pub spec fn flames_around(was: Room, now: Room, index: Int) -> [Vector] {
  require 0 <= index < was.candles.size, index < now.candles.size

  now.matchstick.trail.burning_places()
    + flames_of(now.candles[..index])
    + flames_of(was.candles[index + 1..])
}

// Whether a match is alight, with the finger within 30 units of a wick that could be lit.
pub spec fn is_close(matchstick: Matchstick, candle: Candle) -> Bool {
  matchstick.head is not none
    and not candle.wick.is_lit
    and candle.wax.remaining() > dregs
    and matchstick.finger.distance_to(candle.source()) <= 30.0
}

// To any other wick, a match is just its own flame.
pub spec fn keeps_dip_law(matchstick: Matchstick, index: Int, candle: Candle) -> Bool {
  (matchstick.dip.contact(index) != :far) == is_close(matchstick, candle)
}

// A tick keeps every candle's laws, and strikes no match.
pub spec fn is_tick(was: Room, now: Room) -> Bool {
  identical(now.matchstick.head, was.matchstick.head)
    and identical(now.matchstick.finger, was.matchstick.finger)
    and now.candles.size == was.candles.size
    and (every i, candle in was.candles { keeps_dip_law(now.matchstick, i, candle) })
    and every i, candle in was.candles {
      keeps_laws(
        candle,
        now.candles[i],
        now.air,
        flames_around(was, now, i),
        is_close(now.matchstick, candle),
      )
    }
}

// Between ticks things only move, so no wax changes its state, and nothing lights or goes out.
pub spec fn has_only_moved(was: Candle, now: Candle) -> Bool {
  identical(now.wax, was.wax)
    and identical(now.wick, was.wick)
    and now.trail.is_moved_from(was.trail)
}

// A pinch is only noted, and takes the flame's heat in the next tick.
pub spec fn are_only_moved_or_pinched(was: [Candle], now: [Candle]) -> Bool {
  now.size == was.size and every i, candle in was { has_only_moved(candle, now[i]) }
}

pub spec fn have_only_moved(was: [Candle], now: [Candle]) -> Bool {
  are_only_moved_or_pinched(was, now)
    and every i, candle in was { now[i].is_pinched == candle.is_pinched }
}

pub spec fn is_motion(was: Room, now: Room) -> Bool {
  have_only_moved(was.candles, now.candles)
    and identical(now.matchstick.head, was.matchstick.head)
    and identical(now.matchstick.finger, was.matchstick.finger)
    and now.matchstick.trail.is_moved_from(was.matchstick.trail)
}

pub spec data History { rooms: [Room] }

pub spec fn History.then(self, room: Room) -> History { History { rooms: @rooms + [room] } }

// Whether the rooms lead from `was` to `now` by nothing but ticks and motion.
pub spec fn History.leads(self, was: Room, now: Room) -> Bool {
  @rooms.size > 0
    and identical(@rooms[0], was)
    and identical(@rooms[@rooms.size - 1], now)
    and every i in 1..@rooms.size { is_step(@rooms[i - 1], @rooms[i]) }
}

pub spec fn is_step(was: Room, now: Room) -> Bool {
  opaque

  is_tick(was, now) or is_motion(was, now)
}
