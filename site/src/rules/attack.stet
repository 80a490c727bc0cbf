// What the villain does in a duel: he chooses a candle, walks up to it, draws breath, and blows.
import ./clock { tick_seconds, ticks_per_second }
import ./footing
import ./laws
import ./room { Room }
import ./vector { Vector }

// He blows from this far away, which keeps his hand out of the flame and its smoke.
const standoff = 100.0

const gloating_ticks = 2 * ticks_per_second

// He's seen to blow for the first of those.
const blowing_ticks = 24

const scorching_ticks = ticks_per_second / 2
const cowering_ticks = 4 * ticks_per_second

data Pace { units_per_second: F64, breath_ticks: Int }

table pace_at(second: Int) -> Pace {
  0..30  => Pace { units_per_second: 120.0, breath_ticks: 90 }
  30..60 => Pace { units_per_second: 180.0, breath_ticks: 60 }
  else   => Pace { units_per_second: 240.0, breath_ticks: 36 }
}

// `target` is a candle's index. The other numbers are ticks of the duel's clock.
pub type Phase =
  | choosing
  | walking(target: Int)
  | drawing_breath(target: Int, aim: Vector, from: Int, until: Int)
  | gloating(aim: Vector, until: Int)
  | cowering(until: Int)

pub type Attack {
  pub readonly phase: Phase = :choosing,
  // The tick at which he last blew at each candle, or 0 if he never has.
  blown_at: List<Int>,
  // Once he's been scorched, he's safe until he has next blown.
  is_safe: Bool = false,
  // For how many ticks running a flame has been on his paper, while he wasn't safe.
  singed_ticks: Int = 0,
}

pub fn Attack.new(candle_count: Size) -> Attack {
  Attack { blown_at: List.filled(candle_count, 0) }
}

// Takes his turn in tick `now`, while the hand holds `flames`. Returns the candle that he blew at,
// if he blew.
pub fn Attack.tick(edit self, edit room: Room, now: Int, flames: [Vector]) -> Int? {
  // He only moves and stirs the air, and stirs it only by blowing.
  claim identical(room.candles, old room.candles)
    and identical(room.matchstick, old room.matchstick)
  claim result is not none or identical(room.air, old room.air)

  // He blows only at the end of a breath, at the candle that he drew it for, while that's lit.
  claim if result is some(blown) {
    old @phase is :drawing_breath(target, _, _, until)
      and blown == target
      and now >= until
      and room.candles[target].wick.is_lit
      and @phase is :gloating(_, _)
  }

  claim every i, was in old @blown_at {
    @blown_at[i] == (if result == i { now } else { was })
  }

  // Once he's been scorched, he gets no other mark until he has blown.
  claim room.villain.marks.size
    == old room.villain.marks.size + (if @is_safe and not old @is_safe { 1 } else { 0 })
  claim if old @is_safe and result is none { @is_safe }

  @feel(edit room, now, flames)
  if @needs_target(room, now) {
    @phase = if @choice(room) is some(target) { :walking(target) } else { :choosing }
  }

  var blown: Int? = none
  match @phase {
    :walking(target) => @approach(edit room, target, now)
    :drawing_breath(target, aim, _, until) if now >= until => {
      room.blow(room.villain.mouth(), aim)
      @blown_at[target] = now
      @is_safe = false
      @phase = :gloating(aim, now + gloating_ticks)
      blown = target
    }
    else => {}
  }

  @show(edit room, now)
  blown
}

pub fn Attack.stop(edit self, edit room: Room) {
  @phase = :choosing
  room.villain.act(:idle)
}

// The table has changed its length since `before`. A breath that he's drawing stays aimed at the
// same flame, or as far from it as the flame had been snatched, in proportion.
pub fn Attack.aim_again(edit self, edit room: Room, before: Room, now: Int) {
  claim laws.is_motion(old room, room)

  :drawing_breath(target, aim, from, until) = @phase else return
  miss = (aim.x - before.candles[target].heart().x) * room.half_width / before.half_width
  moved = Vector { ..aim, x: room.candles[target].heart().x + miss }
  room.move_villain(place_beside(room, moved))
  @phase = :drawing_breath(target, moved, from, until)
  @show(edit room, now)
}

fn Attack.feel(edit self, edit room: Room, now: Int, flames: [Vector]) {
  touch = if @is_safe { none } else { flames.last_where(place => room.villain.has_paper_at(place)) }
  @singed_ticks = if touch is none { 0 } else { @singed_ticks + 1 }
  if touch is some(place) and @singed_ticks >= scorching_ticks {
    room.villain.scorch(place)
    @is_safe = true
    @phase = :cowering(now + cowering_ticks)
  }
}

fn Attack.needs_target(self, room: Room, now: Int) -> Bool {
  match @phase {
    :choosing => true
    :walking(target) | :drawing_breath(target, _, _, _) => not room.candles[target].wick.is_lit
    :gloating(_, until) | :cowering(until) => now >= until
  }
}

// The lit candle that he's gone longest without blowing at, then the nearest, then the leftmost.
fn Attack.choice(self, room: Room) -> Int? {
  claim (result is none) == every candle in room.candles { not candle.wick.is_lit }
  claim if result is some(chosen) {
    room.candles[chosen].wick.is_lit and every i, candle in room.candles {
      not candle.wick.is_lit or @blown_at[chosen] <= @blown_at[i]
    }
  }

  here = footing.nearest_place(room.villain.x)
  List
    .filled_by(room.candles.size, index => index)
    .filter(index => room.candles[index].wick.is_lit)
    .min_by(index => {
      x = footing.nearest_place(room.candles[index].footing.position.x)
      (@blown_at[index], (x - here).abs(), x)
    })
}

// Takes a step toward his place beside the candle, and starts drawing breath if he's there.
fn Attack.approach(edit self, edit room: Room, target: Int, now: Int) {
  pace = pace_at(now / ticks_per_second)
  aim = room.candles[target].heart()
  (place, stride) = (place_beside(room, aim), pace.units_per_second * tick_seconds)
  room.move_villain(room.villain.x + (place - room.villain.x).clamp(-stride, stride))

  // A candle that's being carried could otherwise slip past him between two ticks.
  slack = 0.5 + room.candles[target].footing.velocity.length() * tick_seconds
  if (place - room.villain.x).abs() > slack { return }
  length = pace.breath_ticks * (if room.has_shared_flame(target) { 2 } else { 1 })
  @phase = :drawing_breath(target, aim, now, now + length)
}

// He keeps to the side that he's on, unless the table ends there.
fn place_beside(room: Room, aim: Vector) -> F64 {
  offset = if room.villain.x < aim.x { -standoff } else { standoff }
  if (aim.x + offset).abs() <= room.reach() { aim.x + offset } else { aim.x - offset }
}

fn Attack.show(self, edit room: Room, now: Int) {
  match @phase {
    :choosing => room.villain.act(:idle)
    :walking(target) => room.villain.act(:walking, aim: room.candles[target].heart())
    :drawing_breath(_, aim, from, until) =>
      room.villain.act(:drawing_breath(F64(now - from) / F64(until - from)), aim: aim)
    :gloating(aim, until) => {
      share = F64(gloating_ticks - (until - now)) / F64(blowing_ticks)
      if share < 1.0 {
        room.villain.act(:blowing(share), aim: aim)
      } else {
        room.villain.act(:gloating)
      }
    }
    :cowering(_) => room.villain.act(:cowering)
  }
}
