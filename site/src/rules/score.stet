// The points in a duel. Each is a candle that the villain blew out, and that was lit down its
// smoke.
import ./candle { Change }
import ./clock { ticks_per_second }
import ./tricks

// `candle` is an index, and `tick` is by the duel's clock.
pub data Event { candle: Int, tick: Int }

pub type Score {
  pub readonly points: List<Event> = [],
  pub readonly breaths: Int = 0,
  // His latest breath, unless its candle has been blown out since.
  pub readonly unspent: Event? = none,
  // For each candle, whether its next lighting can earn a point.
  pub readonly is_at_stake: List<Bool>,
}
  // Each point, and each that could still be earned, has a breath of its own.
  claim @points.size + @is_at_stake.count(it => it) + (if @unspent is none { 0 } else { 1 })
    <= @breaths

pub fn Score.new(candle_count: Size) -> Score {
  Score { is_at_stake: List.filled(candle_count, false) }
}

pub fn Score.total(self) -> Int { @points.size }

pub fn Score.note_breath(edit self, candle: Int, tick: Int) {
  claim identical(self, Score { ..old self, breaths: @breaths, unspent: Event { candle, tick } })
  claim @breaths == old @breaths + 1

  @breaths += 1
  @unspent = Event { candle, tick }
}

pub fn Score.note_change(edit self, candle: Int, change: Change, tick: Int) {
  require 0 <= candle < @is_at_stake.size
  claim @breaths == old @breaths

  // A point is a candle that's at stake, and is lit from 30 away or more.
  spec earns =
    (old @is_at_stake)[candle] and change is :caught(:leap(distance)) and distance >= 30.0
  claim @points.size == old @points.size + (if earns { 1 } else { 0 })

  // It's at stake from being blown out within a second of his breath at it, until it's next lit.
  spec is_his_doing = change is :blown_out
    and old @unspent is some(breath)
    and breath.candle == candle
    and tick <= breath.tick + 60
  claim @unspent == (if is_his_doing { none } else { old @unspent })
  claim every i, was in old @is_at_stake {
    @is_at_stake[i]
      == (if i == candle { is_his_doing or (was and change is not :caught(_)) } else { was })
  }

  if change is :caught(_) {
    if @is_at_stake[candle] and tricks.is_relight(change) { @points.push(Event { candle, tick }) }
    @is_at_stake[candle] = false
  } else if change is :blown_out
      and @unspent is some(breath)
      and breath.candle == candle
      and tick - breath.tick <= ticks_per_second {
    @unspent = none
    @is_at_stake[candle] = true
  }
}
