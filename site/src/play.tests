import test_tabs { becomes_true, css, wait }
import ./guest { Guest, above, sit_down, wick }
import ./rules/vector { Vector }

with test_tabs

// A window this small is quick to paint, and still has the whole table.
fn sit_at_small_table() -> Guest {
  guest = sit_down(width: 560, height: 300)
  expect guest.camera.table_half_width() == 540.0
  guest.tab.set_frame_rate(10)
  guest
}

// Relights his first few candles, and then carries the first round and round until midnight.
fn win(guest: Guest, points: Int, has_slow_moment: Bool = false) {
  guest.tab.press("d")
  for index in reverse 5 - points..5 {
    expect becomes_true(6s, () => guest.lit_count() == 4)
    wait(1s)
    guest.touch(above(wick(index), 50.0))
    wait(800ms)
    guest.tab.finger_up()
    wait(700ms)
  }

  if has_slow_moment {
    guest.tab.press("s")
    wait(200ms)
    guest.tab.press("s")
  }

  guest.point_at(above(wick(0), -200.0))
  guest.tab.pointer_down()
  var angle = 0.0
  while guest.tab.count(css(".result")) == 0 {
    middle = Vector { x: min(200.0 * angle - 421.0, 380.0), y: -240.0 }
    guest.point_at(middle + Vector { x: 100.0 * angle.cos(), y: 60.0 * angle.sin() })
    angle += 0.8
    wait(500ms)
  }

  guest.tab.pointer_up()
  expect guest.tab.texts(css(".result h2")) == ["You win: a flame saw midnight"]
  expect guest.tab.texts(css(".retort")) == ["Curses! Foiled by a candle."]
}

fn lose(guest: Guest) {
  guest.tab.press("d")
  wait(200ms)
  for index in 0..5 {
    guest.touch(wick(index))
    guest.tab.finger_up()
  }

  wait(3500ms)
}

// The score and the best.
fn figures(guest: Guest) -> List<Text> { guest.tab.texts(css(".result dd")) }

fn reload(guest: Guest) {
  guest.tab.reload()
  wait(600ms)
}

test "nonsense in place of what was saved is no best, and the next win sets one that lasts" {
  set_time_limit(10m)
  guest = sit_at_small_table()
  for nonsense in [`{"score":-4}`, `{"score":"9"}`, "7", "%$ not json"] {
    guest.tab.store(:local, "best", nonsense)
    reload(guest)
    lose(guest)
    expect figures(guest) == ["0", "none yet"]
  }

  win(guest, 3)
  expect figures(guest) == ["3", "3"] and guest.scoreboard() == ["0:00", "3", "2"]
  reload(guest)
  lose(guest)
  expect figures(guest) == ["0", "3"]
}

test "a better win that had a moment of slow motion leaves the best alone, and says why" {
  set_time_limit(10m)
  guest = sit_at_small_table()
  guest.tab.store(:local, "best", `{"score":1}`)
  win(guest, 2, has_slow_moment: true)
  expect figures(guest) == ["2", "1"] and guest.tab.stored(:local, "best") == `{"score":1}`
  expect guest.tab.is_visible("A win with slow motion can't be your best.")
}

test "if saving is refused, the page says so and plays on" {
  set_time_limit(10m)
  guest = sit_at_small_table()
  guest.tab.set_storage_full(true)
  win(guest, 1)
  expect figures(guest) == ["1", "1"]
  expect guest.tab.is_visible("This browser wouldn't save your best.")
  guest.tab.click("Again")
  wait(1500ms)
  expect guest.scoreboard() == ["1:29", "0", "5"]
}
