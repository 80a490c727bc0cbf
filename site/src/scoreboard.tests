import test_tabs { css, role, wait }
import ./guest { Guest, above, beside, canvas, sit_down, wick }
import ./rules/vector { Vector }

with test_tabs

// Whether all of it is in the window, with nothing scrolled.
fn is_in_view(guest: Guest, target: Str, width: Int, height: Int) -> Bool {
  boxes = guest.tab.bounding_boxes(target)
  not boxes.is_empty() and boxes.all(box => {
    box.x >= 0.0
      and box.y >= 0.0
      and box.x + box.width <= F64(width)
      and box.y + box.height <= F64(height)
  })
}

test "a duel that's left alone is lost, ticks no trick, and can be read in a window of any shape" {
  set_time_limit(240s)
  (width, height) = each((1100, 660), (390, 800), (800, 360))
  guest = sit_down(width: width, height: height)
  guest.tab.set_frame_rate(10)
  guest.tab.click(role(:button, "Challenge the villain"))
  expect guest.scoreboard() == ["1:30", "0", "5"] and guest.tab.count(css(".tricks")) == 0
  expect guest.tab.texts(css(".scoreboard dt")) == ["Time left", "Score", "Matches"]
  expect is_in_view(guest, css(".scoreboard div"), width, height)
  wait(2500ms)
  expect guest.scoreboard()[0] == "1:28" and guest.tab.count(css(".result")) == 0
  expect guest.lit_count() == 4

  wait(22s)
  expect guest.tab.texts(css(".result h2")) == ["You lose: the dark came early"]
  expect guest.tab.texts(css(".retort")) == ["Lights out, and not even midnight. Ha!"]
  expect guest.tab.texts(css(".result dl div")) == ["Score 0", "Your best none yet"]
  expect guest.tab.stored_keys(:local) == []
  expect is_in_view(guest, css(".result, .result button"), width, height)
  expect not guest.tab.overflows_horizontally(css("html"))
  expect guest.wax_figures().sum() == 2_250_000

  guest.tab.click("Back to the table")
  wait(200ms)
  expect guest.lit_count() == 5
  expect guest.tab.count(css(".tricks li")) == 6 and guest.tricks() == []
  expect guest.tab.count(css(".result, .scoreboard, .retort q")) == 0
}

test "a duel's footer fits a window that's half of a small laptop's screen" {
  set_time_limit(120s)
  width = each(320, 640, 641, 660, 676, 683)
  guest = sit_down(width: width, height: 700)
  guest.tab.press("d")
  wait(300ms)
  expect not guest.tab.overflows_horizontally(css("html"))
  expect guest.tab.count(css("footer dd")) == 7
  expect is_in_view(guest, css("footer dt, footer dd, .wax-bar"), width, 700)
}

test "at any width from 320, the footer's figures are in the window, and clear of each other" {
  set_time_limit(240s)
  (height, is_duel) = (each(400, 700), each(true, false))
  guest = sit_down(width: 320, height: height)
  if is_duel { guest.tab.press("d") }
  figures = css("footer dt, footer dd, .wax-bar")

  // The layout changes just past a multiple of 32 pixels, where it has the least room.
  for width in [320] + List.filled_by(16, i => 321 + 32 * i) {
    guest.tab.resize(width, height)
    expect not guest.tab.overflows_horizontally(css("html"))
    expect is_in_view(guest, figures, width, height)
    boxes = guest.tab.bounding_boxes(figures)
    expect boxes.size == (if is_duel { 15 } else { 9 })
    for i, box in boxes { expect not boxes[..i].any(other => other.overlaps(box)) }
  }
}

test "the keyboard alone can earn a point, see the duel out, and play again" {
  set_time_limit(240s)
  guest = sit_down()
  guest.tab.press_in(role(:button, "Challenge the villain"), "enter")

  // The finger comes in at (20, -245), and these take it to the stub's smoke.
  for (key, time) in [("right", 300ms), ("down", 300ms)] {
    guest.tab.key_down(key)
    wait(time)
    guest.tab.key_up(key)
    wait(100ms)
  }

  wait(2300ms)
  guest.tab.key_down("space")
  wait(1s)
  guest.tab.key_up("space")
  expect guest.scoreboard() == ["1:26", "1", "4"]

  guest.tab.set_frame_rate(10)
  wait(28s)
  guest.tab.press("space")
  expect guest.tab.texts(css(".result dd"))[0] == "1"
  guest.tab.press("tab")
  expect guest.tab.is_focused("Again")
  guest.tab.press("enter")
  wait(200ms)
  expect guest.scoreboard() == ["1:30", "0", "5"] and guest.tab.count(css(".result")) == 0
  expect guest.lit_count() == 5 and guest.tab.is_focused(canvas)
}

test "a finger earns a point and uses up the matches, and turning the phone keeps it all" {
  set_time_limit(240s)
  guest = sit_down(width: 390, height: 800)
  guest.tab.tap(role(:button, "Challenge the villain"))
  wait(2700ms)
  for place in [Vector { x: 42.0, y: -164.0 }] + List.filled(4, Vector { y: -480.0 }) {
    expect guest.hint().starts_with("Keep a flame alive")
    guest.touch(place)
    wait(700ms)
    guest.tab.finger_up()
  }

  expect guest.hint() == "No matches left. Carry a flame to the white smoke."
  expect guest.scoreboard() == ["1:24", "1", "0"]
  guest.tab.resize(800, 360)
  wait(200ms)
  expect guest.scoreboard() == ["1:24", "1", "0"]
}

test "fresh candles abandon a duel, and bring back the tricks as they were" {
  set_time_limit(240s)
  guest = sit_down()
  guest.wave(beside(above(wick(1), 20.0), -60.0), beside(above(wick(1), 20.0), 50.0))
  guest.tab.click(role(:button, "Merge"))
  guest.tab.press("d")
  expect guest.tab.count(css(".retort q")) == 0
  guest.drag(above(wick(2), -100.0), -115.0)
  wait(1s)
  guest.tab.press("f")
  wait(300ms)
  expect guest.tricks() == ["Lean"] and guest.tab.count(css(".result")) == 0
  expect guest.hint() == "Drag one tall candle up against another."
  guest.point_at(Vector { x: 238.0, y: -150.0 })
  guest.tab.pointer_down()
  wait(100ms)
  expect guest.tab.count(css("canvas.carrying")) == 1
}

test "a new duel forgets the score and the press, but keeps slow motion" {
  set_time_limit(240s)
  guest = sit_down()
  guest.tab.press("d")
  wait(3s)
  guest.point_at(above(wick(4), 50.0))
  guest.tab.pointer_down()
  wait(1s)
  expect guest.scoreboard() == ["1:26", "1", "4"]
  guest.tab.press("s")
  guest.tab.press("d")
  wait(2s)
  expect guest.scoreboard() == ["1:30", "0", "5"]
  expect guest.lit_count() == 5
  expect guest.tab.attribute(role(:button, "Slow motion"), "aria-pressed") == "true"
}

// The scoreboard, the wax, and a row of pixels through the villain's chest.
fn glance(guest: Guest) -> (List<Text>, List<Text>, List<Int>) {
  row = List.filled_by(12, i => guest.color_at(Vector { x: 120.0 + 12.0 * F64(i), y: -150.0 }).g)
  (guest.scoreboard(), guest.tab.texts(css(".wax dd")), row)
}

test "the help explains the duel and pauses it, candles and all" {
  set_time_limit(240s)
  guest = sit_down()
  guest.tab.press("d")
  wait(200ms)
  guest.tab.press("?")
  expect guest.tab.has_text(role(:dialog), "Challenge the villain, with the swords or D")
  before = glance(guest)
  guest.tab.set_frame_rate(4)
  wait(10s)
  expect glance(guest) == before
  guest.tab.set_frame_rate(20)
  guest.tab.press("escape")
  wait(1s)
  after = glance(guest)
  expect after.0[0] == "1:29" and after.1 != before.1 and after.2 != before.2
}

test "a hidden tab pauses the duel, and slow motion slows its clock" {
  set_time_limit(240s)
  guest = sit_down()
  guest.tab.press("d")
  wait(1200ms)
  vapor = guest.wax("Vapor")
  guest.tab.hide()
  wait(60s)
  guest.tab.show()
  wait(100ms)
  expect guest.scoreboard()[0] == "1:29" and guest.wax("Vapor") - vapor < 3_000
  expect guest.lit_count() == 5
  guest.tab.press("s")
  wait(4s)
  expect guest.scoreboard()[0] == "1:28"
}
