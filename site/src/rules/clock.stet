// Things move smoothly, but wax, heat and fire change in ticks, so that they can be whole numbers.
pub const ticks_per_second = 60
pub const tick_seconds = 1.0 / F64(ticks_per_second)
