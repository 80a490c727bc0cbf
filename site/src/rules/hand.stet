// The player's hand, which follows a pointer and acts on the room.
import ./grasp
import ./laws
import ./room { Landing, Room }
import ./vector { Vector }

// Pointers report in jumps, so the hand trails by this many seconds, which evens out its speed.
const lag = 0.025

// A press that wanders further than this is a sweep, and not a tap.
const tap_slack = 14.0

// A press that's held still for this long strikes a match.
pub const strike_seconds = 0.28

// A match is thin, and stirs this share of what a hand does, so it can reach smoke without cutting
// it.
const match_stir = 0.12

pub type Grip =
  | open
  | pressing(start: Vector, seconds: F64)
  | sweeping
  | holding_match
  | carrying(index: Int, to_foot: Vector)
  | sliding_villain(to_stick: F64)

// What's moving the hand. A pointer says where it is, and the keys move it on from wherever it was.
pub type Guide = keys | pointer(id: Int)

pub type Hand {
  // This is none while the hand is away from the room.
  pub readonly position: Vector? = none,
  pub readonly grip: Grip = :open,
  target: Vector = Vector {},
  guide: Guide = :keys,
}

pub fn Hand.new() -> Hand { Hand {} }

// Where the hand is heading, if it's in the room.
pub fn Hand.aim(self) -> Vector? { @position.map(_ => @target) }

pub fn Hand.move_to(edit self, place: Vector, guide: Guide) {
  claim identical(@target, place) and @guide == guide

  // The hand only crosses the room, and stirs the air, along a stroke that one guide made.
  spec is_one_stroke = old @position is not none and (guide is :keys or guide == old @guide)
  claim identical(@position, if is_one_stroke { old @position } else { some(place) })

  is_new_pointer = guide is :pointer(_) and guide != @guide
  if @position is none or is_new_pointer { @position = place }
  @target = place
  @guide = guide
  if @grip is :pressing(start, _) and start.distance_to(place) > tap_slack { @grip = :sweeping }
}

pub fn Hand.press(edit self, room: Room) {
  claim if room.villain.is_dueling and old @grip is :open { @grip is not :sliding_villain(_) }

  if @position is none or @grip is not :open { return }
  @grip = if grasp.candle_at(room, @target) is some(index) {
    :carrying(index, room.candles[index].footing.position - @target)
  } else if grasp.has_villain_at(room, @target) {
    :sliding_villain(room.villain.x - @target.x)
  } else {
    :pressing(@target, 0.0)
  }
}

pub fn Hand.is_holding_something(self) -> Bool { @grip is :carrying(_, _) | :sliding_villain(_) }

pub fn Hand.could_hold_something(self, room: Room) -> Bool {
  place = @position else return false
  @grip is :open and (grasp.candle_at(room, place) is not none or grasp.has_villain_at(room, place))
}

// The burning puffs of the match or the candle that it holds, from the flame's tip to its foot.
pub fn Hand.flames(self, room: Room) -> List<Vector> {
  match @grip {
    :holding_match => room.matchstick.trail.flames()
    :carrying(index, _) if room.candles[index].wick.is_lit => room.candles[index].trail.flames()
    else => []
  }
}

// The press has ended. If it was a tap, it pinches, which no other way of letting go does.
pub fn Hand.pinch_or_let_go(edit self, edit room: Room) {
  claim laws.are_only_moved_or_pinched(old room.candles, room.candles)
  claim old @grip is :pressing(_, _) or laws.have_only_moved(old room.candles, room.candles)
  claim @grip is :open and not room.matchstick.has_fire()

  if @grip is :pressing(start, _) { room.pinch(start) }
  @let_go(edit room, :falling)
}

// The hand is called away. A stroke's last stretch still stirs the air, since a quick swipe often
// ends between two frames.
pub fn Hand.leave_stirring(edit self, edit room: Room) {
  claim laws.have_only_moved(old room.candles, room.candles)
  claim @grip is :open and @position is none and not room.matchstick.has_fire()

  if @position is some(from) and @grip is :open | :sweeping {
    room.stir(from, @target, (@target - from) / (lag * 2.0))
  }

  @let_go(edit room, :falling)
  @position = none
}

// The hand is taken away, and disturbs no flame, not even that of a candle that it held.
pub fn Hand.leave_without_stirring(edit self, edit room: Room) {
  claim laws.have_only_moved(old room.candles, room.candles) and identical(room.air, old room.air)
  claim @grip is :open and @position is none and not room.matchstick.has_fire()

  @let_go(edit room, :at_once)
  @position = none
}

fn Hand.let_go(edit self, edit room: Room, landing: Landing) {
  room.put_match_away()
  if @grip is :carrying(index, to_foot) {
    room.carry(index, @target + to_foot)
    room.put_down(index, landing: landing)
  }

  if @grip is :sliding_villain(to_stick) { room.move_villain(@target.x + to_stick) }
  @grip = :open
}

// The press goes on, but does no more than an open hand would.
pub fn Hand.drop_match(edit self, edit room: Room) {
  claim identical(room.candles, old room.candles)
  claim @grip is not :holding_match and not room.matchstick.has_fire()

  room.put_match_away()
  if @grip is :holding_match { @grip = :sweeping }
}

pub fn Hand.advance(edit self, edit room: Room, seconds: F64, can_strike: Bool = true) {
  claim laws.have_only_moved(old room.candles, room.candles)

  // A match is the only fire that a hand can make, and only a press that's held strikes one.
  claim old @grip is :holding_match or identical(room.matchstick, old room.matchstick)
  claim if @grip is :holding_match { old @grip is :holding_match | :pressing(_, _) }
  claim if @grip is :holding_match { can_strike or old @grip is :holding_match }

  // The match is told where the pointer is now, and not where the hand has got to.
  claim if old @grip is :holding_match and old @position is not none {
    identical(room.matchstick.finger, @target)
  }

  from = @position else return
  to = from.toward(@target, 1.0 - (-seconds / lag).exp())
  @position = to
  velocity = (to - from) / seconds
  match @grip {
    :open | :sweeping => room.stir(from, to, velocity)
    :pressing(start, held) => {
      @grip = if held < strike_seconds {
        :pressing(start, held + seconds)
      } else if can_strike {
        :holding_match
      } else {
        :sweeping
      }
    }
    :holding_match => {
      room.stir(from, to, velocity * match_stir)
      room.hold_match(to, velocity, @target)
    }
    :carrying(index, to_foot) => room.carry(index, @target + to_foot)
    :sliding_villain(to_stick) => room.move_villain(to.x + to_stick)
  }
}
