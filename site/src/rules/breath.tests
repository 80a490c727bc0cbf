// What the villain's breath does to the row. When and where he blows is in attack.tests.
import ./drawn { HalfWidth, Which }
import ./player { Player }
import ./vector { Vector }

type Tenths = Int where 0 <= it <= 60
type Slope = Int where -10 <= it <= 60

test "on a row of any size, a breath blows out one flame, which stays out, and whose smoke burns" (
  half_width: HalfWidth,
  pause: Tenths,
  breaths: [(Which, Bool, Slope); 4],
) {
  set_time_limit(180s)
  for width in [F64(half_width), 235.0] {
    var player = Player(frames_per_second: 20, half_width: width)
    player.wait(0.1 * F64(pause))
    for (index, is_from_left, slope) in breaths {
      var expected = player.lit()
      expected[index] = false
      was_lit = player.lit()[index]
      aim = player.room().candles[index].heart()
      player.room()
        .blow(aim - Vector { x: if is_from_left { 80.0 } else { -80.0 }, y: F64(slope) }, aim)
      player.wait(0.2)
      expect player.lit() == expected

      // The match is alight 1.5 seconds after the breath.
      player.wait(0.9)
      var rival = copy player
      rival.use_match(rival.wick(index) - Vector { y: 50.0 }, 0.15)
      rival.wait(0.5)
      if was_lit {
        expect rival.changes().last() is some(:caught(:leap(leap))) and leap >= 30.0
      }

      // This is the soonest that the villain can blow again.
      player.wait(1.5)
    }

    player.wait(4.0)
    expect player.changes().all(change => change is :blown_out)
  }
}
