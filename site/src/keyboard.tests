import test_tabs { role, wait }
import ./guest { Guest, above, beside, sit_down, wick }
import ./rules/vector { Vector }

with test_tabs

fn hold(guest: Guest, key: Str, time: Duration) {
  guest.tab.key_down(key)
  wait(time)
  guest.tab.key_up(key)
  wait(200ms)
}

test "the arrows and Space pinch a flame out and light it again, even after a button was used" {
  set_time_limit(120s)
  guest = sit_down()
  guest.tab.click(role(:button, "Lean"))
  hold(guest, "left", 200ms)
  guest.tab.press("space")
  wait(1s)
  expect guest.flames() == [true, true, true, false, true]
  hold(guest, "space", 1s)
  wait(1s)
  expect guest.flames() == [true, true, true, true, true]
}

test "Space held close to a wick lights it, as the help says, and slow motion slows that" {
  set_time_limit(120s)
  guest = sit_down()
  guest.tab.press("?")
  expect guest.tab.has_text(role(:dialog, "How to play"), "just hold it close to a wick")
  guest.tab.click("Back to the table")
  guest.click(wick(3))

  // This leaves the finger about 25 to the right of the wick.
  guest.point_at(beside(wick(3), 58.0))
  hold(guest, "left", 150ms)
  wait(1s)
  guest.tab.press("s")
  guest.tab.key_down("space")
  wait(1100ms)
  expect guest.lit_count() == 4
  wait(1400ms)
  expect guest.lit_count() == 5
}

test "Shift and an arrow sweep out the tall candles" {
  set_time_limit(120s)
  guest = sit_down()
  guest.tab.key_down("shift")
  hold(guest, "left", 500ms)
  wait(1s)
  expect guest.flames() == [false, false, false, false, true]
}

test "opening the help lets go of a match, and closing it returns to the table" {
  set_time_limit(120s)
  guest = sit_down()
  hold(guest, "up", 50ms)
  guest.point_at(Vector { x: -100.0, y: -400.0 })
  guest.tab.key_down("space")
  wait(800ms)
  expect guest.sees_flame_at(Vector { x: -100.0, y: -414.0 })
  guest.tab.press("?")
  expect guest.tab.is_visible(role(:dialog, "How to play"))
  guest.tab.key_up("space")
  guest.tab.click("Back to the table")
  wait(100ms)
  expect not guest.sees_flame_at(Vector { x: -100.0, y: -414.0 })
  guest.click(above(wick(0), 20.0))
  expect guest.lit_count() == 4
}

test "a mouse that takes over from the arrows blows out nothing that lies between them" {
  set_time_limit(120s)
  guest = sit_down()
  hold(guest, "right", 100ms)
  guest.point_at(Vector { x: -500.0, y: -240.0 })
  wait(1s)
  expect guest.lit_count() == 5
}
