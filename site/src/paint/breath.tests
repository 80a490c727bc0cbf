import test_tabs { wait }
import ../guest { Guest, above, beside, sit_down, wick }

with test_tabs

fn is_chill(guest: Guest, place: Vector) -> Bool {
  color = guest.color_at(place)
  color.b > 170 and color.b > color.r
}

// Whether the ring of his aim is round the flame on this wick.
fn has_ring(guest: Guest, foot: Vector) -> Bool {
  List
    .filled_by(9, i => beside(above(foot, 20.0), 20.0 + F64(i)))
    .any(place => is_chill(guest, place))
}

// How many places in a patch on one side of `x` have the red of his cape.
fn cape_beside(guest: Guest, x: F64, side: F64) -> Int {
  List
    .filled_by(40, i => Vector {
      x: x + side * (30.0 + 8.0 * F64(i % 4)),
      y: -100.0 - 12.0 * F64(i / 4),
    })
    .map(place => guest.color_at(place))
    .count(color => color.r > 90 and color.r > 4 * color.g)
}

test "as he draws breath he faces one flame and a ring marks it, from either side" {
  set_time_limit(240s)
  guest = sit_down()
  guest.tab.press("d")
  moved = beside(wick(0), 821.0)
  guest.point_at(above(wick(0), -100.0))
  guest.tab.pointer_down()
  guest.point_at(above(moved, -100.0))
  wait(300ms)
  guest.tab.pointer_up()
  wait(1300ms)
  expect has_ring(guest, wick(4)) and not has_ring(guest, wick(3)) and not has_ring(guest, moved)
  expect cape_beside(guest, 197.0, 1.0) > 3 and cape_beside(guest, 197.0, -1.0) == 0

  wait(4s)
  expect has_ring(guest, moved) and not has_ring(guest, wick(3)) and not has_ring(guest, wick(4))
  expect cape_beside(guest, 300.0, -1.0) > 3 and cape_beside(guest, 300.0, 1.0) == 0
}
