import test_tabs { css, open_tab, wait }
import ./guest { Guest, above, beside, canvas, sit_down, wick }
import ./rules/room { Room }
import ./rules/vector { Vector }

with test_tabs

test "five candles are burning when the page opens" {
  set_time_limit(120s)
  guest = sit_down()
  expect guest.flames() == [true, true, true, true, true]
  expect guest.lit_count() == 5
}

test "a slow wave leans a flame, and leaves it burning" {
  set_time_limit(120s)
  guest = sit_down()
  (middle, tip) = (above(wick(1), 25.0), above(wick(1), 40.0))
  expect guest.sees_flame_at(tip)
  guest.wave(beside(middle, -60.0), beside(middle, 50.0))
  expect not guest.sees_flame_at(tip) and guest.sees_flame_at(beside(above(wick(1), 30.0), 14.0))
  wait(1500ms)
  expect guest.sees_flame_at(tip)
}

test "a quick swipe blows out the candle that it crosses" {
  set_time_limit(120s)
  guest = sit_down()
  guest.swipe(beside(above(wick(1), 20.0), -65.0), beside(above(wick(1), 20.0), 55.0))
  wait(1s)
  expect guest.flames() == [true, false, true, true, true]
  expect guest.lit_count() == 4
}

test "a click pinches a flame out, and a second click changes nothing" {
  set_time_limit(120s)
  guest = sit_down()
  guest.click(above(wick(2), 20.0))
  guest.click(above(wick(2), 20.0))
  wait(500ms)
  expect guest.flames() == [true, true, false, true, true]
}

test "a finger that's lifted and put down elsewhere blows nothing out on the way" {
  set_time_limit(120s)
  guest = sit_down()
  for place in [beside(wick(0), -60.0), beside(wick(3), 60.0)] {
    guest.touch(place)
    wait(100ms)
    guest.tab.finger_up()
  }

  wait(500ms)
  expect guest.flames() == [true, true, true, true, true]
}

test "a finger that comes down far from the mouse blows nothing out on the way" {
  set_time_limit(120s)
  guest = sit_down()
  guest.point_at(beside(wick(0), -60.0))
  wait(100ms)
  guest.touch(beside(wick(3), 60.0))
  guest.tab.finger_up()
  wait(500ms)
  expect guest.lit_count() == 5
}

test "a second finger is ignored, and a touch that's interrupted pinches nothing" {
  set_time_limit(120s)
  guest = sit_down()
  guest.touch(wick(0))
  guest.touch(wick(3), finger: 2)
  guest.tab.finger_up(finger: 2)
  guest.tab.cancel_touch()
  wait(500ms)
  expect guest.flames() == [true, true, true, true, true]
  guest.touch(wick(3))
  guest.tab.finger_up()
  wait(500ms)
  expect guest.flames() == [true, true, true, false, true]
}

test "two fingers that stay down after the first has lifted blow out nothing between them" {
  set_time_limit(120s)
  guest = sit_down()
  (left, right) = (beside(wick(0), -70.0), beside(wick(3), 70.0))
  guest.touch(Vector { x: 400.0, y: -100.0 })
  guest.touch(left, finger: 2)
  guest.touch(right, finger: 3)
  guest.tab.finger_up()
  guest.tab.finger_move(canvas, guest.pixel(left).x, guest.pixel(left).y - 20.0, finger: 2)
  wait(200ms)
  guest.tab.finger_move(canvas, guest.pixel(right).x, guest.pixel(right).y - 20.0, finger: 3)
  wait(1s)
  expect guest.lit_count() == 5
}

test "a match held to fresh smoke sends fire down it, to the wick" {
  set_time_limit(120s)
  guest = sit_down()
  guest.click(wick(1))
  wait(1500ms)
  guest.point_at(above(wick(1), 95.0))
  guest.tab.pointer_down()

  // On its way down, the fire is seen between the match and a wick that's still out.
  halfway = above(wick(1), 55.0)
  expect guest.glimpses_flame_at(halfway)
  expect guest.lit_count() == 4
  guest.tab.pointer_up()
  wait(2s)
  expect guest.flames() == [true, true, true, true, true]
}

test "a match goes out when the touch is interrupted" {
  set_time_limit(120s)
  guest = sit_down()
  head = above(wick(2), 200.0)
  guest.touch(head)
  wait(800ms)
  expect guest.sees_flame_at(above(head, 14.0))
  guest.tab.cancel_touch()
  wait(100ms)
  expect not guest.sees_flame_at(above(head, 14.0))
}

test "a candle is dragged along the table, and its flame goes with it" {
  set_time_limit(120s)
  guest = sit_down()
  guest.drag(above(wick(0), -100.0), 70.0)
  expect guest.flames() == [false, true, true, true, true]
  expect guest.sees_flame_at(beside(above(wick(0), 20.0), 70.0))
}

test "two candles that are dragged together are painted with one tall flame between them" {
  set_time_limit(120s)
  guest = sit_down()
  between = beside(above(wick(1), 95.0), 16.0)
  expect not guest.glimpses_flame_at(between)
  guest.drag(above(wick(2), -100.0), -115.0)
  expect guest.glimpses_flame_at(between)
}

test "the wall is warm by candlelight, and blue once the last flame is out" {
  set_time_limit(120s)
  guest = sit_down()
  wall = Vector { x: -100.0, y: -420.0 }
  expect guest.color_at(wall).r > 2 * guest.color_at(wall).b
  for index in 0..5 { guest.click(above(wick(index), 20.0)) }
  wait(800ms)
  expect guest.lit_count() == 0
  expect guest.color_at(wall).r < guest.color_at(wall).b
}

test "the villain's shadow is on the wall, and goes with him when he's dragged" {
  set_time_limit(120s)
  guest = sit_down()
  (hat, wall) = (Vector { x: 345.0, y: -440.0 }, Vector { x: 150.0, y: -440.0 })
  expect guest.color_at(hat).r * 2 < guest.color_at(wall).r
  guest.drag(Vector { x: 238.0, y: -150.0 }, -150.0)
  expect guest.color_at(hat).r > guest.color_at(wall).r * 2
}

test "wherever the villain's paper is painted, a press is on him" {
  set_time_limit(120s)
  guest = sit_down()
  villain = Room(540.0).villain
  var painted = 0
  for x in -96..=96 by 12 {
    for y in -250..=-50 by 10 {
      place = Vector { x: villain.x + F64(x), y: F64(y) }
      color = guest.color_at(place)
      is_cape = color.r > 100 and color.r > 4 * color.g
      if is_cape or color.g > 130 {
        expect villain.covers(place)
        painted += 1
      }
    }
  }

  expect painted > 50
}

test "on a phone the villain stands clear of the stub, and his shadow's hat, face and hand show" {
  set_time_limit(120s)
  guest = sit_down(width: 390, height: 800)
  expect guest.sees_flame_at(Vector { x: 42.0, y: -138.0 })

  // No paper is painted in a strip down each side of that flame.
  for x in [24.0, 60.0] {
    for y in -190..=-115 by 3 { expect guest.color_at(Vector { x, y: F64(y) }).g < 150 }
  }

  // The hat, the nose and the hand are each far darker than the wall beside them.
  for (x, y, wall_x, wall_y) in [
    (150.0, -450.0, 60.0, -450.0),
    (85.0, -360.0, 20.0, -390.0),
    (12.0, -272.0, 40.0, -295.0),
  ] {
    expect guest.color_at(Vector { x, y }).r * 2 < guest.color_at(Vector { x: wall_x, y: wall_y }).r
  }

  // The wall is lit all the way down the screen's edge, beside the hat.
  for y in -490..=-420 by 5 { expect guest.color_at(Vector { x: 230.0, y: F64(y) }).r > 60 }
}

test "the page fits a phone either way up, and leaves most of it to the candles" {
  set_time_limit(120s)
  (width, height) = each((360, 640), (740, 340))
  tab = open_tab("/")
  tab.resize(width, height)
  wait(200ms)
  expect not tab.overflows_horizontally(css("html"))
  expect tab.bounding_box(canvas).height > 0.72 * F64(height)
  footer = tab.bounding_box(css("main > footer"))
  expect footer.y + footer.height <= F64(height) + 0.5
}

test "the page stands up to random clicks and keys" {
  set_time_limit(180s)
  tab = open_tab("/")
  tab.resize(480, 400)
  tab.set_frame_rate(4)
  tab.run_random_steps(25)
}

// How much a row of pixels across the edge of the shadow's hat changes from one look to the next.
fn tremble(guest: Guest) -> Int {
  var totals = List<Int>()
  for _ in 0..9 {
    wait(150ms)
    totals.push(
      List.filled_by(6, i => guest.color_at(Vector { x: 275.0 + 7.0 * F64(i), y: -440.0 }).r).sum()
    )
  }

  List.filled_by(totals.size - 1, i => (totals[i + 1] - totals[i]).abs()).sum()
}

test "the shadow trembles when nobody moves, and hardly does for someone who wants less motion" {
  set_time_limit(120s)
  guest = sit_down()
  usual = tremble(guest)
  guest.tab.set_reduced_motion(true)
  wait(1s)
  expect usual > 50 and tremble(guest) < usual / 2
}

test "smoke is painted white while it would burn, and blue above that" {
  set_time_limit(120s)
  guest = sit_down()
  for index in 0..5 { guest.click(above(wick(index), 20.0)) }
  wait(4s)
  (fresh, stale) =
    (guest.palest_beside(above(wick(1), 50.0)), guest.palest_beside(above(wick(1), 240.0)))
  expect fresh.r > 60 and fresh.b * 10 < fresh.r * 13
  expect stale.b > 35 and stale.b * 10 > stale.r * 15
}

test "old smoke is soft, with no edge or corner anywhere across it" {
  set_time_limit(120s)
  guest = sit_down()
  guest.click(above(wick(1), 20.0))
  wait(4s)

  // Candlelight leaves little blue on the wall, so that color shows where the smoke is.
  for height in [250.0, 275.0, 300.0] {
    row = List.filled_by(
      101,
      i => guest.color_at(beside(above(wick(1), height), F64(2 * i - 100))).b,
    )
    contrast = (row.max() else 0) - (row.min() else 0)
    steepest = List.filled_by(100, i => (row[i + 1] - row[i]).abs()).max() else 0
    expect contrast >= 12 and steepest * 3 <= contrast
  }
}

test "a candle is painted shorter as it burns" {
  set_time_limit(120s)
  guest = sit_down()

  // The stub starts 43 units tall on a holder of 64, and loses about 0.4 in a second.
  (upper, lower) = (Vector { x: 106.0, y: -102.0 }, Vector { x: 106.0, y: -90.0 })
  expect guest.color_at(upper).g > 150
  guest.tab.set_frame_rate(10)
  wait(24s)
  expect guest.color_at(upper).g < 120 and guest.color_at(lower).g > 150
}

test "wax that's spilled is painted running down the candle's trailing side" {
  set_time_limit(120s)
  guest = sit_down()
  guest.drag(above(wick(0), -100.0), 440.0)
  wait(1s)
  below_rim = Vector { x: 19.0, y: -192.0 }
  expect guest.color_at(beside(below_rim, -16.0)).g > 150
  expect guest.color_at(beside(below_rim, 17.0)).g < 120
}
