import test_tabs { wait }
import ../guest { Guest, above, sit_down, wick }

with test_tabs

// How many places to the left of the stub's flame are as pale as the lettering.
fn lettering(guest: Guest) -> Int {
  List
    .filled_by(
      60,
      i => wick(4) + Vector { x: -18.0 - 2.0 * F64(i % 15), y: -18.0 - 4.0 * F64(i / 15) },
    )
    .count(place => guest.color_at(place).b > 190)
}

test "a point is shown at the wick that earned it, and then fades" {
  set_time_limit(240s)
  guest = sit_down()
  guest.tab.press("d")
  wait(3s)
  expect lettering(guest) == 0
  guest.point_at(above(wick(4), 50.0))
  guest.tab.pointer_down()
  wait(600ms)
  guest.tab.pointer_up()
  wait(400ms)
  expect guest.scoreboard()[1] == "1" and lettering(guest) > 5
  wait(2s)
  expect lettering(guest) == 0
}
