import test_tabs { wait }
import ../guest { Guest, sit_down }

with test_tabs

// How many places on his chest are charred, if he stands at `x`.
fn charring(guest: Guest, x: F64) -> Int {
  List
    .filled_by(25, i => Vector { x: x + 2.0 * F64(i % 5), y: -148.0 + 2.0 * F64(i / 5) })
    .count(place => guest.color_at(place).r < 70)
}

test "a scorch mark stays on his chest for that duel, and no longer" {
  set_time_limit(240s)
  guest = sit_down()
  guest.tab.press("d")
  wait(400ms)
  expect charring(guest, 197.0) < 5
  guest.point_at(Vector { x: 197.0, y: -144.0 })
  guest.tab.pointer_down()
  wait(1s)
  guest.tab.pointer_up()
  wait(2s)
  expect guest.lit_count() == 5
  wait(2500ms)
  expect charring(guest, 202.0) > 15
  guest.tab.press("f")
  wait(400ms)
  expect charring(guest, 237.0) < 5
}
