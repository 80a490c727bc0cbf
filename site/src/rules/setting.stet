// How a fresh table is laid.
import ./candle { Candle }
import ./villain { Villain }
import ./wax { Units }

// The stub and the villain begin this share of the way from the table's middle to its end.
const stub_share = 0.18
const villain_share = 0.44

// His hand is clear of the stub's flame when he stands this far from it.
const villain_clearance = 110.0

// Each candle's place, as such a share, and its wax. The stub is there so that people see one burn
// out without a long wait.
const row: List<(F64, Units)> = [
  (-0.78, 490_000),
  (-0.54, 540_000),
  (-0.3, 510_000),
  (-0.06, 560_000),
  (stub_share, 150_000),
]

pub fn fresh_candles(half_width: F64) -> List<Candle> {
  row.map(((share, units)) => Candle((share * half_width).round(), units))
}

// On a narrow table he begins further out, to be clear of the stub. His shadow doesn't go with him,
// or it would leave the screen.
pub fn place_villain(edit villain: Villain, half_width: F64) {
  usual = villain_share * half_width
  start = max(usual, stub_share * half_width + villain_clearance)
  villain.move_to(start)
  villain.set_shadow_back(start - usual)
}
