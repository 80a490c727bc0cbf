// Moving a candle or the villain to another place on the table.
part of room

// A candle stays this far from the table's ends, and can be lifted this high.
const table_margin = 34.0
const highest_lift = 300.0

// How a candle that's put down gets to its place. One that falls from a height gutters.
pub type Landing = falling | at_once

pub fn Room.reach(self) -> F64 { @half_width - table_margin }

pub fn Room.carry(edit self, index: Int, foot: Vector) {
  goal = Vector { x: foot.x.clamp(-@reach(), @reach()), y: foot.y.clamp(-highest_lift, 0.0) }
  @candles[index].send_to(goal)
}

// Stands a candle on the table, as near to where it was being carried as there's room.
pub fn Room.put_down(edit self, index: Int, landing: Landing = :falling) {
  // Later tables are laid from the row as it now stands, on the table as it now is.
  claim @seating.places == places_of(@candles) and identical(@seating.half_width, @half_width)

  var places = places_of(@candles)
  wanted = places.remove(index)
  place = footing.free_place(wanted, places, @reach().to_int_clamped(0, 9_999))
    else panic("the table is too short for its candles")
  edit candle = @candles[index]
  goal = Vector { x: F64(place) }
  if landing == :at_once { candle.shift(goal - candle.footing.position) }
  candle.send_to(goal)
  @seating = Seating { places: places_of(@candles), half_width: @half_width }
}

pub fn Room.move_villain(edit self, x: F64) {
  @villain.move_to(x.clamp(-@reach(), @reach()))
  @villain_left_at = @villain.x / @reach()
}

fn places_of(candles: [Candle]) -> List<Int> {
  candles.map(candle => footing.nearest_place(candle.footing.goal.x))
}
