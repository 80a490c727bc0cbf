import ./drawn { Across, Up, Which }
import ./player { Player }

type Pace = Int where 1 <= it <= 8

type Gesture =
  | stroke(Across, Up, Pace)
  | reach_for_flame(Which, Pace)
  | reach_for_holder(Which)
  | press
  | release
  | come_back(Across, Up)
  | pause(Pace)
  | resize(Pace)

fn perform(edit player: Player, gesture: Gesture) {
  match gesture {
    :stroke(x, up, pace) => player.stroke_to(Vector { x: F64(x), y: F64(-up) }, 600.0 * F64(pace))
    :reach_for_flame(index, pace) => {
      player.stroke_to(player.wick(index) - Vector { y: 20.0 }, 600.0 * F64(pace))
    }
    :reach_for_holder(index) => player.jump_to(player.room().candles[index].footing.position)
    :press => player.press()
    :release => player.release()
    :come_back(x, up) => player.jump_to(Vector { x: F64(x), y: F64(-up) })
    :pause(pace) => player.wait(0.1 * F64(pace))
    :resize(pace) => player.resize(235.0 + 43.0 * F64(pace - 1))
  }
}

test "after any gestures, the candles stand apart on the table, and the air settles" (
  gestures: [Gesture; 10],
) {
  set_time_limit(180s)
  var player = Player(frames_per_second: 20)
  for gesture in gestures { perform(edit player, gesture) }
  player.game.leave()
  player.wait(2.5)

  room = player.room()
  places = player.places().sorted()
  expect places[0] > -room.half_width and places[4] < room.half_width
  for i in 1..5 { expect places[i] - places[i - 1] >= 32.0 }
  expect room.candles.all(candle => candle.footing.position.y.abs() < 0.1)
  expect room.air.gusts.is_empty() and not room.matchstick.has_fire()
  for puffs in room.trails() {
    expect puffs.size <= 280 and puffs.all(puff => puff.position.length() < 5_000.0)
  }
}
