import test_tabs { css, wait }
import ./guest { Guest, above, beside, canvas, sit_down, wick }

with test_tabs

// A tab that's hidden loses the focus. No key or button is reported as let go.
fn look_away(guest: Guest) {
  guest.tab.hide()
  wait(100ms)
  guest.tab.show()
  wait(100ms)
}

test "losing the focus puts out a match, whether the mouse or Space holds it" {
  set_time_limit(120s)
  guest = sit_down()
  head = above(wick(2), 200.0)
  guest.tab.focus(canvas)
  guest.point_at(head)
  if each(true, false) { guest.tab.pointer_down() } else { guest.tab.key_down("space") }
  wait(800ms)
  expect guest.sees_flame_at(above(head, 14.0))
  look_away(guest)
  expect not guest.glimpses_flame_at(above(head, 14.0))
}

test "losing the focus lets go of an arrow, which would otherwise sweep out the tall candles" {
  set_time_limit(120s)
  (is_interrupted, lit) = each((true, 5), (false, 1))
  guest = sit_down()
  guest.tab.key_down("shift")
  guest.tab.key_down("left")
  if is_interrupted { look_away(guest) }
  wait(1s)
  expect guest.lit_count() == lit
}

test "losing the focus puts a candle down, and it doesn't follow the mouse afterward" {
  set_time_limit(120s)
  guest = sit_down()
  grip = above(wick(0), -100.0)
  guest.point_at(grip)
  guest.tab.pointer_down()
  guest.point_at(above(beside(grip, 60.0), 120.0))
  wait(1s)
  expect guest.sees_flame_at(above(beside(wick(0), 60.0), 140.0))
  look_away(guest)
  guest.point_at(grip)
  wait(1500ms)
  expect guest.sees_flame_at(above(beside(wick(0), 60.0), 20.0))
}

test "a click that loses the focus pinches nothing, and doesn't lock a finger out" {
  set_time_limit(120s)
  guest = sit_down()
  guest.point_at(wick(0))
  guest.tab.pointer_down()
  look_away(guest)
  guest.touch(wick(3))
  guest.tab.finger_up()
  guest.tab.pointer_up()
  wait(500ms)
  expect guest.flames() == [true, true, true, false, true]
}

fn is_undisturbed(guest: Guest) -> Bool { guest.lit_count() == 5 and guest.tricks() == [] }

test "a mouse that rests while a wide window is resized stirs nothing as it next moves" {
  set_time_limit(240s)
  (from, to, x, y) =
    each(((1200, 660), (1920, 1080), 758.0, 441.0), ((1920, 1080), (1200, 660), 370.0, 367.0))
  guest = sit_down(width: from.0, height: from.1)
  guest.tab.point_at(canvas, x, y)
  wait(300ms)
  guest.tab.resize(to.0, to.1)

  // The move can come before the next frame.
  if each(true, false) { wait(200ms) }
  guest.tab.point_at(canvas, x + 1.0, y)
  wait(1s)
  expect is_undisturbed(guest)
}

test "a candle that's held as a wide window grows is let go where it stood" {
  set_time_limit(240s)
  guest = sit_down(width: 1200, height: 660)
  grip = guest.pixel(above(wick(2), -100.0))
  guest.tab.point_at(canvas, grip.x, grip.y)
  guest.tab.pointer_down()
  wait(300ms)
  expect guest.tab.count(css("canvas.carrying")) == 1
  grown = guest.resize(1920, 1080)
  if each(true, false) { wait(200ms) }
  guest.tab.point_at(canvas, grip.x + 1.0, grip.y)
  wait(1s)
  expect guest.tab.count(css("canvas.carrying")) == 0
  expect is_undisturbed(grown) and grown.flames() == [true, true, true, true, true]
}

test "a resize lets go of an arrow, which would otherwise sweep in again at the flames' height" {
  set_time_limit(120s)
  guest = sit_down()
  guest.point_at(above(wick(0), 200.0))
  guest.tab.key_down("shift")
  guest.tab.key_down("left")
  wait(200ms)
  guest.tab.resize(each(1000, 1300), 660)
  wait(1s)
  expect is_undisturbed(guest)
}

// Some of these differ only in width or in height, and the last three all have the longest table.
const windows = [(400, 520), (400, 640), (700, 520), (700, 330), (900, 330), (900, 480)]

test "between any two shapes of window, a resize lets go, and the next move disturbs nothing" {
  set_time_limit(240s)
  (holds, is_prompt) = (each(false, true), each(false, true))
  var guest = sit_down(width: 400, height: 520)
  for from in windows {
    for to in windows.filter(other => other != from) {
      guest = guest.resize(from.0, from.1)

      // The hand is called away, so that it doesn't cross the room to get there.
      look_away(guest)
      guest.tab.point_at(canvas, 180.0, 180.0)
      if holds { guest.tab.pointer_down() }
      wait(400ms)
      guest = guest.resize(to.0, to.1)
      if not is_prompt { wait(100ms) }
      guest.tab.point_at(canvas, 181.0, 180.0)
      wait(200ms)
      expect is_undisturbed(guest) and guest.tab.count(css("canvas.carrying")) == 0
      if holds { guest.tab.pointer_up() }
    }
  }
}
