import test_tabs { css, role, wait }
import ./guest { above, beside, sit_down, wick }

with test_tabs

test "fresh candles replace ones that are out, moved or still in the hand" {
  set_time_limit(120s)
  guest = sit_down()
  guest.click(wick(3))
  guest.point_at(above(wick(0), -100.0))
  guest.tab.pointer_down()
  guest.point_at(above(wick(0), 50.0))
  wait(500ms)
  expect guest.flames() == [false, true, true, false, true]
  guest.tab.press("f")
  guest.point_at(beside(above(wick(0), 150.0), 70.0))
  guest.tab.pointer_up()
  wait(700ms)
  expect guest.flames() == [true, true, true, true, true]
  expect guest.wax("Vapor") < 5_000
}

test "slow motion burns wax at a quarter of the pace, until it's turned off" {
  set_time_limit(120s)
  guest = sit_down()
  for (is_on, expected) in [("true", 1_650), ("false", 6_600)] {
    guest.tab.click("Slow motion")
    expect guest.tab.attribute(role(:button, "Slow motion"), "aria-pressed") == is_on
    wait(250ms)
    before = guest.wax("Vapor")
    wait(1s)
    expect (guest.wax("Vapor") - before - expected).abs() < expected / 10
  }
}

test "the puffs are shown in place of the flames, which go on burning" {
  set_time_limit(120s)
  guest = sit_down()
  guest.tab.press("p")
  wait(200ms)
  expect guest.color_at(above(wick(1), 25.0)).b < 110
  expect guest.color_at(above(wick(1), 25.0)).r > 180
  expect guest.lit_count() == 5
  guest.tab.click("Show the puffs and the air")
  wait(200ms)
  expect guest.color_at(above(wick(1), 25.0)).b > 150
}

test "slow motion stays on when its key is held a little long" {
  set_time_limit(120s)
  guest = sit_down()
  guest.tab.key_down("s")
  guest.tab.key_repeat("s")
  guest.tab.key_up("s")
  expect guest.tab.attribute(role(:button, "Slow motion"), "aria-pressed") == "true"
}

test "a command runs once, however long its key is held" {
  set_time_limit(120s)
  key = commands[each(0..commands.size)].keys
  guest = sit_down()
  guest.tab.key_down(key)
  wait(1s)
  (switched_on, dialogs) = (css(`.toolbar [aria-pressed="true"]`), role(:dialog))
  before = (guest.tab.count(switched_on), guest.tab.count(dialogs))
  vapor = guest.wax("Vapor")
  guest.tab.key_repeat(key)
  wait(300ms)
  expect (guest.tab.count(switched_on), guest.tab.count(dialogs)) == before
  expect guest.wax("Vapor") > vapor
}
