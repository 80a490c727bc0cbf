// Moving everything on the table when the table changes its length.
part of room

// Keeps the candles in view when the window changes its shape.
pub fn Room.resize(edit self, half_width: F64) {
  claim laws.is_motion(old self, self)

  // No wind that a hand made is left for them to be moved into.
  claim every gust in @air.gusts { gust.is_breath }

  @half_width = half_width
  setting.place_villain(edit @villain, half_width)
  if @villain_left_at is some(share) { @villain.move_to(share * @reach()) }
  places = @seating.places_on(half_width, @reach().to_int_clamped(0, 9_999))
  shifts =
    List.filled_by(@candles.size, i => Vector { x: F64(places[i]) - @candles[i].footing.goal.x })
  @air.make_way(place => shifts[nearest_flame(@candles, place)])
  for i, edit candle in @candles { candle.shift(shifts[i]) }
}

// The index of the candle whose flame is nearest to `place`, or would be if it were lit.
fn nearest_flame(candles: [Candle], place: Vector) -> Int {
  indexes = List.filled_by(candles.size, index => index)
  indexes.min_by(i => candles[i].heart().distance_to(place)) else panic("the table has no candles")
}
