// A person at the table, for the tests of other files to act through.
import ./candle { Change }
import ./hand { Hand }
import ./room { Room }
import ./tricks { Progress }
import ./vector { Vector }

pub data Player {
  room: Room,
  hand: Hand = Hand(),
  changes: List<Change> = [],
  progress: Progress = Progress(),
  frame_seconds: F64,
  pointer: Vector = Vector {},
}

// The flames have had time to grow.
pub fn Player.new(frames_per_second: Int = 60, half_width: F64 = 540.0) -> Player {
  var player = Player { room: Room(half_width), frame_seconds: 1.0 / F64(frames_per_second) }
  player.wait(0.5)
  player
}

fn Player.frame(edit self) {
  @hand.advance(edit @room, @frame_seconds)
  changes = @room.advance(@frame_seconds)
  _ = @progress.watch(@room, changes)
  @changes.append(changes)
}

pub fn Player.wait(edit self, seconds: F64) {
  for _ in 0..(seconds / @frame_seconds).round().to_int_clamped(0, 100_000) { @frame() }
}

pub fn Player.jump_to(edit self, place: Vector) {
  @hand.leave(edit @room)
  @hand.move_to(place, :pointer(1))
  @pointer = place
  @frame()
}

pub fn Player.stroke_to(edit self, place: Vector, speed: F64) {
  while @pointer.distance_to(place) > 0.01 {
    @pointer += (place - @pointer).limited_to(speed * @frame_seconds)
    @hand.move_to(@pointer, :pointer(1))
    @frame()
  }
}

// Makes a level stroke that's centered on `middle`, and takes the hand away. A negative `length`
// goes to the left.
pub fn Player.flick(edit self, middle: Vector, length: F64, speed: F64) {
  @jump_to(middle - Vector { x: length / 2.0 })
  @stroke_to(middle + Vector { x: length / 2.0 }, speed)
  @hand.leave(edit @room)
}

pub fn Player.press(edit self) { @hand.press(@room) }
pub fn Player.release(edit self) { @hand.release(edit @room) }

pub fn Player.tap(edit self, place: Vector) {
  @jump_to(place)
  @press()
  @wait(0.05)
  @release()
}

// Holds a match at `place` for `seconds`, once it's alight.
pub fn Player.use_match(edit self, place: Vector, seconds: F64) {
  @jump_to(place)
  @press()
  @wait(0.34 + seconds)
  @release()
}

// Takes a candle by its holder, and keeps hold of it once its foot is at `place`.
pub fn Player.lift(edit self, index: Int, place: Vector, speed: F64 = 400.0) {
  @jump_to(@room.candles[index].footing.position)
  @press()
  @stroke_to(place, speed)
}

pub fn Player.move_candle(edit self, index: Int, x: F64) {
  @lift(index, Vector { x })
  @release()
  @wait(1.0)
}

pub fn Player.places(self) -> List<F64> {
  @room.candles.map(candle => candle.footing.position.x.round())
}

pub fn Player.wick(self, index: Int) -> Vector { @room.candles[index].source() }
pub fn Player.lit(self) -> List<Bool> { @room.candles.map(candle => candle.wick.is_lit) }

pub fn Player.flame_tip(self, index: Int) -> Vector {
  @room.candles[index].trail.flames().first() else panic("the candle has no flame")
}
