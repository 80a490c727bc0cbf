// One candle's wax, counted in whole units. Other files can't write the counts, so a unit can only
// change its state through the four moves here.

pub type Units = Int where 0 <= it

pub type Wax {
  pub readonly total: Units,
  pub readonly solid: Units,
  pub readonly melted: Units = 0,
  pub readonly dripped: Units = 0,
  pub readonly vapor: Units = 0,
}
  // Every unit is in exactly one of the four states.
  claim @solid + @melted + @dripped + @vapor == @total

pub fn Wax.new(total: Units) -> Wax {
  claim result.total == total and result.solid == total

  Wax { total, solid: total }
}

// Each move takes as much as was asked for, or all that there is if that's less.
pub fn Wax.melt(edit self, wanted: Units) {
  claim @melted == old @melted + min(wanted, old @solid)
  claim identical(self, Wax { ..old self, solid: @solid, melted: @melted })

  units = min(wanted, @solid)
  @solid -= units
  @melted += units
}

pub fn Wax.harden(edit self, wanted: Units) {
  claim @solid == old @solid + min(wanted, old @melted)
  claim identical(self, Wax { ..old self, solid: @solid, melted: @melted })

  units = min(wanted, @melted)
  @melted -= units
  @solid += units
}

// Returns how many units ran over the rim.
pub fn Wax.drip(edit self, wanted: Units) -> Units {
  claim result == min(wanted, old @melted) and @dripped == old @dripped + result
  claim identical(self, Wax { ..old self, melted: @melted, dripped: @dripped })

  units = min(wanted, @melted)
  @melted -= units
  @dripped += units
  units
}

// Returns how many units left the wick as vapor.
pub fn Wax.evaporate(edit self, wanted: Units) -> Units {
  claim result == min(wanted, old @melted) and @vapor == old @vapor + result
  claim identical(self, Wax { ..old self, melted: @melted, vapor: @vapor })

  units = min(wanted, @melted)
  @melted -= units
  @vapor += units
  units
}

// What's still in the candle, and could yet be burned.
pub fn Wax.remaining(self) -> Units { @solid + @melted }
