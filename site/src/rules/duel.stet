// A duel with the villain, which lasts until midnight or until the room has been dark too long.
import ./attack { Attack }
import ./clock { ticks_per_second }
import ./hand { Hand }
import ./laws
import ./matchbox { Matchbox }
import ./room { Report, Room }
import ./score { Score }

const midnight = 90 * ticks_per_second
const longest_darkness = 3 * ticks_per_second

pub table Ending   | result: Str                       | retort: Str {
  won              | "You win: a flame saw midnight"   | "Curses! Foiled by a candle."
  lost_to_darkness | "You lose: the dark came early"   | "Lights out, and not even midnight. Ha!"
  lost_at_midnight | "You lose: it's dark at midnight" | "Twelve o'clock, and not a glimmer. Delicious."
}

pub type Duel {
  // The clock counts the room's ticks, and stops at the end.
  pub readonly ticks: Int = 0,
  pub readonly attack: Attack,
  pub readonly score: Score,
  pub readonly matchbox: Matchbox = Matchbox(),
  pub readonly ending: Ending? = none,
  pub readonly had_slow_motion: Bool = false,
  // The tick in which the last flame went out, if none has been lit since.
  dark_since: Int? = none,
}
  // It's over by 90 seconds, and is never won sooner.
  claim if @ending is none { @ticks < 5_400 } else { @ticks <= 5_400 }
  claim if @ending == :won { @ticks == 5_400 }

// `room` should be a fresh table.
pub fn Duel.begin(edit room: Room) -> Duel {
  room.villain.challenge()
  Duel { attack: Attack(room.candles.size), score: Score(room.candles.size) }
}

pub fn Duel.seconds_left(self) -> Int { (midnight - @ticks).ceil_div(ticks_per_second) }

pub fn Duel.counts_for_best(self) -> Bool { @ending == :won and not @had_slow_motion }

pub fn Duel.hint(self) -> Str {
  if @ending is not none {
    "The duel is over."
  } else if @matchbox.left == 0 {
    "No matches left. Carry a flame to the white smoke."
  } else {
    "Keep a flame alive until midnight. Relight his smoke to score."
  }
}

pub fn Duel.aim_again(edit self, edit room: Room, before: Room) {
  @attack.aim_again(edit room, before, @ticks)
}

// Lets a frame pass for the hand, the room and the duel, and returns what happened to the candles.
pub fn Duel.advance(
  edit self,
  edit room: Room,
  edit hand: Hand,
  seconds: F64,
  is_slow: Bool,
) -> List<Report> {
  // Nothing that happens after the end changes the result or the score.
  claim if old @ending is not none {
    @ending == old @ending
      and identical(@score, old @score)
      and @had_slow_motion == old @had_slow_motion
  }

  claim if old @ending is none { @had_slow_motion == (old @had_slow_motion or is_slow) }

  // A hand that comes to hold a match has taken it from the box.
  claim if hand.grip is :holding_match and old hand.grip is not :holding_match {
    @matchbox.left == old @matchbox.left - 1
  }

  if is_slow and @ending is none { @had_slow_motion = true }
  @move_hand(edit room, edit hand, seconds)

  // The duel looks at the room after each tick, so the frame rate makes no difference to it.
  var reports = List<Report>(), left = clock.room_seconds(seconds, is_slow)
  while left >= room.until_tick {
    invariant if old @ending is not none {
      @ending == old @ending and identical(@score, old @score)
    }

    step = room.until_tick
    left -= step
    latest = room.advance(step)
    @matchbox.tick()
    if @matchbox.has_burnt_out() { hand.drop_match(edit room) }
    @tick(edit room, hand, latest)
    reports.append(latest)
  }

  reports.append(room.advance(left))
  reports
}

fn Duel.move_hand(edit self, edit room: Room, edit hand: Hand, seconds: F64) {
  claim laws.have_only_moved(old room.candles, room.candles)
  claim @matchbox.struck - old @matchbox.struck
    == (if hand.grip is :holding_match and old hand.grip is not :holding_match { 1 } else { 0 })

  had_match = hand.grip is :holding_match
  hand.advance(edit room, seconds, can_strike: @matchbox.left > 0)
  if hand.grip is :holding_match and not had_match { @matchbox.strike() }
}

// `reports` are those of the tick that the room has just had.
fn Duel.tick(edit self, edit room: Room, hand: Hand, reports: [Report]) {
  // The duel's own turn touches no candle and no match.
  claim identical(room.candles, old room.candles)
    and identical(room.matchstick, old room.matchstick)

  // A breath is counted only as he finishes drawing one, and blows.
  claim @score.breaths == old @score.breaths
    or (@score.breaths == old @score.breaths + 1
      and old @attack.phase is :drawing_breath(_, _, _, _)
      and @attack.phase is :gloating(_, _))

  // While a wick is lit the duel isn't lost, and it's won at midnight. It's never won in the dark.
  claim if old @ending is none {
    if room.lit_count() > 0 {
      @ending == (if @ticks == 5_400 { some(Ending.won) } else { none })
    } else {
      @ending != :won
    }
  }

  if @ending is not none { return }
  @ticks += 1
  for report in reports { @score.note_change(report.index, report.change, @ticks) }
  @dark_since = if room.lit_count() > 0 { none } else { @dark_since else @ticks }
  @ending = verdict(@ticks, @dark_since)
  if @ending is not none {
    @attack.stop(edit room)
    return
  }

  flames = hand.flames(room)
  if @attack.tick(edit room, @ticks, flames) is some(candle) { @score.note_breath(candle, @ticks) }
}

fn verdict(now: Int, dark_since: Int?) -> Ending? {
  if dark_since is some(tick) and now - tick >= longest_darkness { return :lost_to_darkness }
  if now < midnight { return none }
  if dark_since is none { :won } else { :lost_at_midnight }
}
