// The matches that a duel allows.
import ./clock { ticks_per_second }

pub const size = 5
const burning_ticks = 3 * ticks_per_second

pub type Matchbox {
  pub readonly left: Int = size,
  pub readonly struck: Int = 0,
  // How much longer the one that was struck last could burn.
  ticks_to_burn: Int = 0,
}
  // Matches struck and matches left always make five.
  claim @struck + @left == 5 and @struck >= 0 and @left >= 0

pub fn Matchbox.new() -> Matchbox { Matchbox {} }
pub fn Matchbox.has_burnt_out(self) -> Bool { @ticks_to_burn == 0 }

pub fn Matchbox.strike(edit self) {
  require @left > 0

  self = Matchbox { left: @left - 1, struck: @struck + 1, ticks_to_burn: burning_ticks }
}

pub fn Matchbox.tick(edit self) { @ticks_to_burn = max(@ticks_to_burn - 1, 0) }
