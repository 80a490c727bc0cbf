import ./player { Player }

// The wind that a stroke to the right along y = 0 leaves at `place`, apart from the draft.
fn wind_after_stroke(moves: Int, place: Vector) -> Vector {
  var air = Air()
  for i in 0..moves {
    from = Vector { x: -200.0 + 400.0 * F64(i) / F64(moves) }
    air.stir(from, from + Vector { x: 400.0 / F64(moves) }, Vector { x: 500.0 })
  }

  air.wind_at(place) - Air().wind_at(place)
}

test "a stroke drags the air along its path, and leaves the far air alone" {
  expect 400.0 < wind_after_stroke(10, Vector {}).x < 500.0
  expect wind_after_stroke(10, Vector { y: 90.0 }) == Vector {}
}

test "a stroke makes the same wind however many moves it's reported in" {
  moves = each(1, 7, 200)
  expect wind_after_stroke(moves, Vector {}).x.is_near(wind_after_stroke(10, Vector {}).x, 25.0)
}

test "the air is still again within two seconds of the wildest stroke" {
  var air = Air()
  air.stir(Vector { x: -1e6 }, Vector { x: 1e6 }, Vector { x: 1e9 })
  for _ in 0..120 { air.tick() }
  expect air.gusts.is_empty()
}

type Radius = Int where 0 <= it <= 16
type Turns = Int where 1 <= it <= 6
type Lingering = Int where 0 <= it <= 150
type Pace = Int where 300 <= it <= 3_000
type FrameRate = Int where 20 <= it <= 144

// Moves 100 to the right. Returns how far above or below `middle` that could have leaned a flame.
fn reach_of_move(edit player: Player, middle: Vector, speed: F64) -> Int {
  player.stroke_to(player.pointer + Vector { x: 100.0 }, speed)
  var reach = 0
  for _ in 0..10 {
    for y in -300..=300 by 4 {
      places = [0.0, 50.0, 100.0, 150.0].map(x => middle + Vector { x, y: F64(y) })
      if places.any(place => player.room().air.stirring_at(place).length() > 25.0) {
        reach = max(reach, y.abs())
      }
    }

    player.wait(0.1)
  }

  reach
}

test "a move reaches no further for any lingering that came before it" (
  radius: Radius,
  turns: Turns,
  tenths: Lingering,
  speed: Pace,
  frames_per_second: FrameRate,
) {
  set_time_limit(180s)
  middle = Vector { y: -700.0 }
  var lingerer = Player(frames_per_second: frames_per_second), rested = copy lingerer
  lingerer.circle(middle, 0.1 * F64(tenths), radius: F64(radius), turns_a_second: F64(turns))
  rested.jump_to(lingerer.pointer)

  // The circle has a wind of its own, which is `radius` further out. The rest is for the grid.
  expect reach_of_move(edit lingerer, middle, F64(speed))
    <= reach_of_move(edit rested, middle, F64(speed)) + radius + 8
}
