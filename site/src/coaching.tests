import test_tabs { css, role, wait }
import ./guest { above, beside, canvas, sit_down, wick }
import ./rules/vector { Vector }

with test_tabs

test "doing what the hint says ticks the trick off, draws a retort, and brings the next hint" {
  set_time_limit(120s)
  guest = sit_down()
  expect guest.hint() == "Wave slowly through a flame." and guest.tricks() == []
  guest.wave(beside(above(wick(1), 20.0), -60.0), beside(above(wick(1), 20.0), 50.0))
  expect guest.tricks() == ["Lean"]
  expect guest.tab.has_text(css(".retort"), "You're making my shadow seasick.")
  expect guest.hint().starts_with("Wave a little faster")
  guest.tab.set_frame_rate(4)
  wait(6s)
  expect guest.tab.count(css(".retort q")) == 0
}

test "a trick that's asked about keeps its hint until it's done" {
  set_time_limit(120s)
  guest = sit_down()
  guest.tab.click(role(:button, "Merge"))
  expect guest.hint() == "Drag one tall candle up against another."
  guest.drag(above(wick(2), -100.0), -115.0)
  expect guest.tricks() == ["Merge"] and guest.hint() == "Wave slowly through a flame."
  guest.tab.click(role(:button, "Merge, done"))
  expect guest.hint() == "Drag one tall candle up against another."
  guest.tab.click(role(:button, "Merge, done"))
  expect guest.hint() == "Wave slowly through a flame."
}

test "the README's example puts a candle out and relights it down its smoke" {
  set_time_limit(120s)
  (pause, height) = each((500ms, 60.0), (1s, 70.0), (2500ms, 80.0))
  guest = sit_down()
  flame = above(wick(1), 20.0)
  guest.click(flame)
  expect guest.lit_count() == 4
  guest.wave(flame, above(wick(1), height))
  wait(pause)
  guest.tab.pointer_down()
  wait(1500ms)
  guest.tab.pointer_up()
  expect guest.lit_count() == 5 and guest.tricks() == ["Relight the smoke"]
}

test "on a phone, a flick of a finger blows a candle out, and nothing relights it" {
  set_time_limit(120s)
  guest = sit_down(width: 390, height: 800)
  flame = Vector { x: -127.0, y: -245.0 }
  (x, y) = (guest.pixel(flame).x, guest.pixel(flame).y)

  // The room's draft blows one way at first, and then the other.
  wait(each(0ms, 1500ms))
  guest.tab.set_frame_rate(60)
  wait(100ms)
  guest.touch(beside(flame, -45.0 / guest.camera.scale()))
  for across in [-15.0, 15.0, 45.0] {
    guest.tab.finger_move(canvas, x + across, y)
    wait(50ms / 3)
  }

  guest.tab.finger_up()
  guest.tab.set_frame_rate(20)
  for delay in [300ms, 3s] {
    wait(delay)
    expect not guest.sees_flame_at(flame)
    expect guest.lit_count() == 4
  }

  expect guest.tricks() == ["Lean", "Blow out"]
}
