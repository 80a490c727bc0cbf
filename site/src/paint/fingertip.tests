import test_tabs { wait }
import ../guest { above, beside, sit_down, wick }
import ../rules/vector { Vector }

with test_tabs

test "on a phone, a finger 15 pixels above a cold wick is seen to dip its match and light it" {
  set_time_limit(240s)
  guest = sit_down(width: 390, height: 800)
  place = Vector { x: -127.0, y: -225.0 }
  guest.click(place)
  guest.tab.set_frame_rate(10)
  wait(25s)
  guest.tab.set_frame_rate(20)
  guest.touch(above(place, 15.0 / guest.camera.scale()))
  wait(500ms)
  expect not guest.sees_flame_at(above(place, 14.0))
  expect guest.lit_count() == 4
  wait(250ms)
  expect guest.sees_flame_at(above(place, 14.0))
  wait(750ms)
  expect guest.lit_count() == 5
  expect guest.tricks() == []
}

test "a match goes over to the wick with its flame, and comes back to the mouse" {
  set_time_limit(120s)
  guest = sit_down()
  guest.click(wick(1))
  wait(1500ms)
  finger = beside(wick(1), 27.0)

  // This is on the pale part of the stick, while the match is at the finger.
  stick = finger + Vector { x: 28.0, y: 14.0 }
  guest.point_at(finger)
  guest.tab.pointer_down()
  wait(500ms)
  expect guest.color_at(stick).g > 150
  expect guest.lit_count() == 4
  wait(250ms)
  expect guest.sees_flame_at(above(wick(1), 14.0)) and not guest.sees_flame_at(above(finger, 14.0))
  expect guest.color_at(stick).g < 120 and guest.color_at(beside(stick, -27.0)).g > 150
  wait(600ms)
  expect guest.sees_flame_at(above(finger, 14.0)) and guest.color_at(stick).g > 150
  expect guest.lit_count() == 5
}
