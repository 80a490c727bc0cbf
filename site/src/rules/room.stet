// The row of candles and the air that they share, and how time passes for them.
import ./air { Air }
import ./candle { Candle, Change }
import ./clock { tick_seconds }
import ./footing
import ./huddle { Huddle }
import ./laws
import ./matchstick { Matchstick }
import ./puff { Puff }
import ./seating { Seating }
import ./setting
import ./vector { Vector }
import ./villain { Villain }

part carrying, respacing

// Something that happened to the candle at `index`.
pub data Report { index: Int, change: Change }

pub type Room {
  pub readonly candles: List<Candle>,
  pub readonly air: Air = Air(),
  pub readonly matchstick: Matchstick = Matchstick(),
  pub villain: Villain,
  // How far the table reaches to each side of x = 0.
  pub readonly half_width: F64,
  seating: Seating,
  // Where someone last left the villain, as a share of the table's reach.
  villain_left_at: F64? = none,
  pub readonly until_tick: F64 = tick_seconds,
}
  // No wax is ever made or lost.
  claim @candles.sum(candle => candle.wax.total) == 2_250_000

pub fn Room.new(half_width: F64) -> Room {
  candles = setting.fresh_candles(half_width)
  var villain = Villain(0.0)
  setting.place_villain(edit villain, half_width)
  Room { candles, villain, half_width, seating: Seating { places: places_of(candles), half_width } }
}

pub fn Room.has_fire(self) -> Bool {
  @matchstick.has_fire() or @candles.any(candle => candle.has_fire())
}

pub fn Room.lit_count(self) -> Int { @candles.count(candle => candle.wick.is_lit) }

// The puffs of each candle, and of the match.
pub fn Room.trails(self) -> List<List<Puff>> {
  // What's painted is the very puffs that the laws of fire are about.
  claim result.size == @candles.size + 1
  claim every i, candle in @candles { identical(result[i], candle.trail.puffs) }
  claim identical(result[@candles.size], @matchstick.trail.puffs)

  @candles.map(candle => candle.trail.puffs) + [@matchstick.trail.puffs]
}

// The huddle that each candle is in.
fn Room.huddles(self) -> List<Huddle> {
  huddle.find(@candles.map(candle => if candle.wick.is_lit { some(candle.source()) } else { none }))
}

pub fn Room.has_shared_flame(self, index: Int) -> Bool { @huddles()[index].size >= 2 }
pub fn Room.largest_huddle(self) -> Int { @huddles().map(it => it.size).max() else 0 }

pub fn Room.stir(edit self, from: Vector, to: Vector, velocity: Vector) {
  @air.stir(from, to, velocity)
}

pub fn Room.blow(edit self, mouth: Vector, aim: Vector) { @air.blow(mouth, aim) }
pub fn Room.still_hand_wind(edit self) { @air.still_hand_wind() }

pub fn Room.hold_match(edit self, head: Vector, velocity: Vector, finger: Vector) {
  @matchstick.hold_at(head, velocity, finger)
}

pub fn Room.put_match_away(edit self) { @matchstick.put_away() }

// Pinches out the flame at `place`, if there is one.
pub fn Room.pinch(edit self, place: Vector) {
  claim laws.are_only_moved_or_pinched(old @candles, @candles)

  // A finger that touches any part of a flame pinches it.
  claim every i, was in old @candles {
    if was.wick.is_lit
        and (any puff in was.trail.puffs {
          puff.is_burning and puff.position.distance_to(place) <= 16.0
        }) {
      @candles[i].is_pinched
    }
  }

  for edit candle in @candles {
    if candle.is_within_pinch(place) { candle.pinch() }
  }
}

// Lets time pass, and returns what happened to the candles.
pub fn Room.advance(edit self, seconds: F64) -> List<Report> {
  // A room with no fire in it stays dark, until someone strikes a match.
  claim if @has_fire() { old @has_fire() }

  // However long it is, all that happens is motion, and ticks that keep the laws.
  claim any history: laws.History { history.leads(old self, self) }

  var reports = List<Report>(), left = seconds
  spec var history = laws.History { rooms: [self] }
  while left >= @until_tick {
    invariant history.leads(old self, self)

    @glide(@until_tick)
    left -= @until_tick
    @until_tick = tick_seconds
    spec history = history.then(self)
    reports.append(@tick())
    spec history = history.then(self)
  }

  @glide(left)
  @until_tick -= left
  prove history.then(self).leads(old self, self)
  reports
}

fn Room.glide(edit self, seconds: F64) {
  claim if @has_fire() { old @has_fire() }
  claim laws.is_motion(old self, self)

  @matchstick.glide(seconds)
  for edit candle in @candles { candle.glide(seconds) }
}

fn Room.tick(edit self) -> List<Report> {
  claim if @has_fire() { old @has_fire() }
  claim laws.is_tick(old self, self)

  // A lighting is reported with the origin of the fire that has got to that wick.
  claim every report in result {
    0 <= report.index < @candles.size
      and if report.change is :caught(origin) {
        laws.has_origin_at_wick(@candles[report.index], origin)
      }
  }

  @air.tick()
  wicks = @candles.map(candle => if candle.can_be_lit() { some(candle.source()) } else { none })
  @matchstick.tick(@air, wicks)
  prove every i, candle in @candles { laws.keeps_dip_law(@matchstick, i, candle) }
  huddles = @huddles()
  var reports = List<Report>()
  for i in 0..@candles.size {
    invariant if @has_fire() { old @has_fire() }
    invariant every k in 0..i {
      laws.keeps_laws(
        (old @candles)[k],
        @candles[k],
        @air,
        laws.flames_around(old self, self, k),
        laws.is_close(@matchstick, (old @candles)[k]),
      )
    }

    flames = @flames_apart_from(i)
    contact = @matchstick.dip.contact(i)
    if @candles[i].tick(@air, flames, huddles[i], contact: contact) is some(change) {
      reports.push(Report { index: i, change })
    }
  }

  if reports.any(report => report.change is :caught(_)) { @villain.startle() }
  dark_share = 1.0 - F64(@lit_count()) / F64(@candles.size)
  @villain.advance(tick_seconds, @air, dark_share, @largest_huddle())
  reports
}

fn Room.flames_apart_from(self, index: Int) -> List<Vector> {
  require 0 <= index < @candles.size
  claim result.is_empty() or @has_fire()
  claim identical(result, laws.flames_around(self, self, index))

  var flames = @matchstick.trail.flames()
  for i, candle in @candles {
    invariant identical(
      flames,
      @matchstick.trail.burning_places()
        + laws.flames_of(@candles[..min(i, index)])
        + laws.flames_of(@candles[index + 1..max(i, index + 1)]),
    )

    if i != index { flames.append(candle.trail.flames()) }
  }

  flames
}
