test "a candle that's put down on another stands beside it, on the nearer side" {
  expect free_place(90, [0], 200) == 90
  expect free_place(5, [0], 200) == 32
  expect free_place(-5, [0], 200) == -32
  expect free_place(20, [0, 40], 200) == -32
  expect free_place(900, [190], 200) == 158
}

type Place = Int where -300 <= it <= 300

test "no free place is nearer than the one that's found" (wanted: Place, others: List<Place>) {
  taken = others.map(other => Int(other))
  var nearest: Int? = none
  for x in -200..=200 {
    distance = (x - wanted).abs()
    if taken.all(other => (x - other).abs() >= 32) {
      nearest = min(distance, nearest else distance)
    }
  }

  expect free_place(wanted, taken, 200).map(x => (x - wanted).abs()) == nearest
}
