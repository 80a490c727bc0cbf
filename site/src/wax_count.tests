import test_tabs { wait }
import ./guest { above, sit_down, wick }

with test_tabs

test "five flames turn 6,600 units a second to vapor, and the figures add up to the same total" {
  set_time_limit(120s)
  guest = sit_down()
  before = guest.wax_figures()
  wait(2s)
  [solid, melted, dripped, vapor] = guest.wax_figures() else panic("there are four figures")
  expect before.sum() == 2_250_000 and solid + melted + dripped + vapor == 2_250_000
  expect 12_800 < vapor - before[3] < 13_600
  expect 12_000 <= melted < 14_500 and dripped == 0

  // Carrying a candle quickly spills whole drops.
  guest.drag(above(wick(0), -100.0), 800.0)
  expect guest.wax("Dripped") >= 1_500 and guest.wax("Dripped") % 500 == 0
  expect guest.wax_figures().sum() == 2_250_000
}
