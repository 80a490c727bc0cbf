import ./clock { tick_seconds }

test "a match's flame is a short chain that stands on its head, and leaves none behind" {
  var matchstick = Matchstick(), air = Air()
  for head in [Vector { x: -300.0, y: -400.0 }, Vector { x: 100.0, y: -200.0 }] {
    matchstick.hold_at(head, Vector {}, head)
    for _ in 0..60 {
      air.tick()
      matchstick.glide(tick_seconds)
      matchstick.tick(air, [])
    }

    flames = matchstick.trail.flames()
    expect matchstick.trail.puffs.size == 16 and flames.size == 16 and flames.last() == head
    expect flames.all(place => (place.x - head.x).abs() < 5.0 and 0.0 <= head.y - place.y < 60.0)
  }
}
