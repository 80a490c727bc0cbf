// The points in a duel. Each is a candle that the villain blew out, and that was lit down its
// smoke.
import ./candle { Change }
import ./clock { ticks_per_second }
import ./tricks

// `candle` is an index, and `tick` is by the duel's clock.
pub data Event { candle: Int, tick: Int }

pub type Score {
  pub readonly points: List<Event> = [],
  pub readonly breaths: Int = 0,
  // His latest breath, unless its candle has been blown out since.
  pub readonly unspent: Event? = none,
  // For each candle, whether its next lighting can earn a point.
  pub readonly is_at_stake: List<Bool>,
}

pub fn Score.new(candle_count: Size) -> Score {
  Score { is_at_stake: List.filled(candle_count, false) }
}

pub fn Score.total(self) -> Int { @points.size }

pub fn Score.note_breath(edit self, candle: Int, tick: Int) {
  @breaths += 1
  @unspent = Event { candle, tick }
}

pub fn Score.note_change(edit self, candle: Int, change: Change, tick: Int) {
  if change is :caught(_) {
    if @is_at_stake[candle] and tricks.is_relight(change) { @points.push(Event { candle, tick }) }
    @is_at_stake[candle] = false
  } else if change is :blown_out
      and @unspent is some(breath)
      and breath.candle == candle
      and tick - breath.tick <= ticks_per_second {
    @unspent = none
    @is_at_stake[candle] = true
  }
}
