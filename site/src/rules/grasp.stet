// What a hand could take hold of.
import ./room { Room }
import ./vector { Vector }

// The index of the nearest candle that a hand at `place` could pick up.
pub fn candle_at(room: Room, place: Vector) -> Int? {
  List
    .filled_by(room.candles.size, index => index)
    .filter(index => room.candles[index].covers(place))
    .min_by(index => (room.candles[index].footing.position.x - place.x).abs())
}

// Whether a hand at `place` could take him. A flame, a wick or white smoke that's in front of him
// is what a hand there is after.
pub fn has_villain_at(room: Room, place: Vector) -> Bool {
  not room.villain.is_dueling
    and room.villain.covers(place)
    and not room.candles.any(it => it.is_within_pinch(place) or it.has_white_smoke_at(place))
}
