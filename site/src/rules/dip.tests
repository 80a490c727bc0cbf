// The finger goes round `xs`, a tick at each, for two seconds. The wicks stand level with it, at
// `places`. Returns the tick at which each wick is lit and its index, in order.
fn lightings(places: [F64], xs: [F64]) -> List<(Int, Int)> {
  var dip = Dip(), lit = List<(Int, Int)>()
  var wicks: List<Vector?> = places.map(x => some(Vector { x }))
  for tick in 1..=120 {
    dip.tick(Vector { x: xs[(tick - 1) % xs.size] }, wicks)
    for index in 0..wicks.size {
      if dip.contact(index) != :touching { continue }
      lit.push((tick, index))
      wicks[index] = none
    }
  }

  lit
}

test "a wick is close at 30 units, and not beyond" {
  expect lightings([0.0], [each(-30.0, 0.0, 30.0)]) == [(27, 0)]
  expect lightings([0.0], [each(-30.01, 30.01)]) == []
}

test "a match is only passing for a fifth of a second" {
  var dip = Dip()
  for tick in 1..=13 {
    dip.tick(Vector {}, [Vector { x: 20.0 }, Vector { x: -25.0 }, Vector { y: 31.0 }, none])
    expect List.filled_by(4, index => dip.contact(index))
      == if tick <= 12 {
        List.filled(4, Contact.passing)
      } else {
        [Contact.dipping, :waiting, :passing, :passing]
      }
  }
}

test "moving away for one tick starts the count again" {
  expect lightings([0.0], List.filled(26, 25.0) + [31.0]) == []
}

test "the nearer wick is first, or the leftmost on a tie, wherever it is in the row" {
  expect lightings([-20.0, 20.0], [0.5]) == [(27, 1), (42, 0)]
  expect lightings([-20.0, 20.0], [-0.5]) == [(27, 0), (42, 1)]
  expect lightings([-20.0, 20.0], [each(0.0, 0.001)]) == [(27, 0), (42, 1)]
  expect lightings([20.0, -20.0], [each(0.0, 0.001)]) == [(27, 1), (42, 0)]
}

test "a finger that trembles between two wicks lights them just as soon" {
  expect lightings([-20.0, 20.0], [1.0, -1.0]) == [(27, 1), (42, 0)]
}

test "a finger that comes to rest nearer to a second wick lights that one first" {
  expect lightings([-20.0, 20.0], List.filled(20, -15.0) + List.filled(100, 5.0))
    == [(47, 1), (62, 0)]
}
