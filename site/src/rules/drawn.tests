// The inputs that the tests of several files draw.

// From a phone's table to the longest.
pub type HalfWidth = Int where 235 <= it <= 540

// A candle's index.
pub type Which = Int where 0 <= it <= 4

// How far apart two candles can stand, and share a flame.
pub type HuddleGap = Int where 32 <= it <= 48

// A place in the room, or a little outside it.
pub type Across = Int where -700 <= it <= 700
pub type Up = Int where -60 <= it <= 600
