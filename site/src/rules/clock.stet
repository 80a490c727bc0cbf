// Things move smoothly, but wax, heat and fire change in ticks, so that they can be whole numbers.
pub const ticks_per_second = 60
pub const tick_seconds = 1.0 / F64(ticks_per_second)

// How much of the room's time passes in `seconds` of ours.
pub fn room_seconds(seconds: F64, is_slow: Bool) -> F64 {
  if is_slow { seconds / 4.0 } else { seconds }
}
