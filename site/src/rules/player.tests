// A person at the table, for the tests of other files to act through.
import math { tau }
import ./candle { Change }
import ./duel { Duel }
import ./game { Game }
import ./room { Report, Room }
import ./tricks { Trick }
import ./vector { Vector }

pub data Player {
  game: Game,
  frame_seconds: F64,
  pointer: Vector = Vector {},
  // All that has happened to the candles.
  reports: List<Report> = [],
}

// The flames have had time to grow.
pub fn Player.new(frames_per_second: Int = 60, half_width: F64 = 540.0) -> Player {
  var player = Player { game: Game(half_width), frame_seconds: 1.0 / F64(frames_per_second) }
  player.wait(0.5)
  player
}

// A duel has just begun.
pub fn Player.dueling(frames_per_second: Int = 60, half_width: F64 = 540.0) -> Player {
  var game = Game(half_width)
  game.begin_duel()
  Player { game, frame_seconds: 1.0 / F64(frames_per_second) }
}

pub fn Player.room(self) -> edit Room { @game.room }
pub fn Player.duel(self) -> Duel { @game.duel else panic("there's no duel") }
pub fn Player.changes(self) -> List<Change> { changes_in(@reports) }
pub fn Player.tricks(self) -> List<Trick> { @game.progress.done }

pub fn Player.frame(edit self) { @reports.append(@game.advance(@frame_seconds).reports) }

pub fn Player.wait(edit self, seconds: F64) {
  for _ in 0..(seconds / @frame_seconds).round().to_int_clamped(0, 100_000) { @frame() }
}

// Waits until the villain starts drawing breath, and returns the candle that he's after.
pub fn Player.wait_for_breath(edit self) -> Int {
  while @duel().ending is none {
    if @duel().attack.phase is :drawing_breath(target, _, _, _) { return target }
    @frame()
  }

  panic("the duel is over")
}

// Waits until he blows, and returns the candle that he blew at.
pub fn Player.wait_for_blow(edit self) -> Int {
  target = @wait_for_breath()
  while @duel().attack.phase is :drawing_breath(_, _, _, _) { @frame() }
  target
}

// Keeps the first candle alight until this second of the duel, by carrying it round and round,
// clear of the others' smoke. It's still in the hand afterward.
pub fn Player.dodge_until(edit self, second: F64) {
  @jump_to(@room().candles[0].footing.position)
  @press()
  middle = Vector { x: @room().half_width - 135.0, y: -240.0 }
  @stroke_to(middle, 450.0)
  while @duel().ending is none and F64(@duel().ticks) < second * 60.0 {
    angle = 1.6 * @room().air.seconds
    @game.move_hand(middle + Vector { x: 100.0 * angle.cos(), y: 60.0 * angle.sin() }, :pointer(1))
    @frame()
  }
}

pub fn Player.resize(edit self, half_width: F64) { @game.resize(half_width) }

pub fn Player.jump_to(edit self, place: Vector) {
  @game.leave()
  @game.move_hand(place, :pointer(1))
  @pointer = place
  @frame()
}

pub fn Player.stroke_to(edit self, place: Vector, speed: F64) {
  while @pointer.distance_to(place) > 0.01 {
    @pointer += (place - @pointer).limited_to(speed * @frame_seconds)
    @game.move_hand(@pointer, :pointer(1))
    @frame()
  }
}

// Circles round `middle`, from its right.
pub fn Player.circle(
  edit self,
  middle: Vector,
  seconds: F64,
  radius: F64 = 8.0,
  turns_a_second: F64 = 3.0,
) {
  @jump_to(middle + Vector { x: radius })
  for frame in 1..=(seconds / @frame_seconds).round().to_int_clamped(0, 100_000) {
    angle = tau * turns_a_second * F64(frame) * @frame_seconds
    @pointer = middle + Vector { x: angle.cos(), y: angle.sin() } * radius
    @game.move_hand(@pointer, :pointer(1))
    @frame()
  }
}

// Makes a level stroke that's centered on `middle`, and takes the hand away. A negative `length`
// goes to the left.
pub fn Player.flick(edit self, middle: Vector, length: F64, speed: F64) {
  @jump_to(middle - Vector { x: length / 2.0 })
  @stroke_to(middle + Vector { x: length / 2.0 }, speed)
  @game.leave()
}

pub fn Player.press(edit self) { @game.press() }
pub fn Player.release(edit self) { @game.release() }

pub fn Player.tap(edit self, place: Vector) {
  @jump_to(place)
  @press()
  @wait(0.05)
  @release()
}

// Presses and holds, until a match is alight or it's plain that none will be.
pub fn Player.try_to_strike(edit self, place: Vector) {
  @jump_to(place)
  @press()
  while @game.hand.grip is :pressing(_, _) { @frame() }

  // A match's flame appears in the frame after it's struck.
  @frame()
}

// Returns as soon as the match is alight, and keeps hold of it.
pub fn Player.strike(edit self, place: Vector) {
  @try_to_strike(place)
  if not @room().matchstick.has_fire() { panic("that press strikes no match") }
}

// Holds a match at `place` for `seconds`, once it's alight.
pub fn Player.use_match(edit self, place: Vector, seconds: F64) {
  @strike(place)
  @wait(seconds)
  @release()
}

// Does the same, though there may be no match left, or a candle in the way.
pub fn Player.try_match(edit self, place: Vector, seconds: F64) {
  @try_to_strike(place)
  @wait(seconds)
  @release()
}

// Strikes a match below and to the left of a wick, and brings it up to 20 from it.
pub fn Player.bring_match_beside(edit self, index: Int) {
  @strike(@wick(index) + Vector { x: -70.0, y: 50.0 })
  @wait(0.3)
  @stroke_to(@wick(index) - Vector { x: 20.0 }, 700.0)
  @wait(1.0)
}

// Takes a candle by its holder, and keeps hold of it once its foot is at `place`.
pub fn Player.lift(edit self, index: Int, place: Vector, speed: F64 = 400.0) {
  @jump_to(@room().candles[index].footing.position)
  @press()
  @stroke_to(place, speed)
}

pub fn Player.move_candle(edit self, index: Int, x: F64) {
  @lift(index, Vector { x })
  @release()
  @wait(1.0)
}

pub fn Player.places(self) -> List<F64> {
  @room().candles.map(candle => candle.footing.position.x.round())
}

pub fn Player.villain_chest(self) -> Vector { @room().villain.feet() - Vector { y: 100.0 } }
pub fn Player.wick(self, index: Int) -> Vector { @room().candles[index].source() }
pub fn Player.lit(self) -> List<Bool> { @room().candles.map(candle => candle.wick.is_lit) }

pub fn Player.flame_tip(self, index: Int) -> Vector {
  @room().candles[index].trail.flames().first() else panic("the candle has no flame")
}

// Where the flame is painted for candle `index`, or for the match, which comes after the candles.
pub fn Player.painted_flame(self, index: Int) -> List<Vector> {
  @room().trails()[index].filter(puff => puff.is_burning).map(puff => puff.position)
}

pub fn changes_in(reports: [Report]) -> List<Change> { reports.map(report => report.change) }
