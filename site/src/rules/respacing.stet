// Moving everything on the table when the table changes its length.
part of room

// Each candle goes to its new place at once, with its smoke and any breath that's at it.
pub fn Room.respace(edit self, half_width: F64) {
  // There's no wind that a hand made for them to be moved into.
  proved require every gust in @air.gusts { gust.is_breath }
  claim every gust in @air.gusts { gust.is_breath }
  claim laws.is_motion(old self, self)

  @half_width = half_width
  setting.place_villain(edit @villain, half_width)
  if @villain_left_at is some(share) { @villain.move_to(share * @reach()) }
  places = @seating.places_on(half_width, @reach().to_int_clamped(0, 9_999))
  shifts =
    List.filled_by(@candles.size, i => Vector { x: F64(places[i]) - @candles[i].footing.goal.x })
  @air.shift(place => shifts[nearest_flame(@candles, place)])
  for i, edit candle in @candles { candle.shift(shifts[i]) }
}

// The index of the candle whose flame is nearest to `place`, or would be if it were lit.
fn nearest_flame(candles: [Candle], place: Vector) -> Int {
  indexes = List.filled_by(candles.size, index => index)
  indexes.min_by(i => candles[i].heart().distance_to(place)) else panic("the table has no candles")
}
