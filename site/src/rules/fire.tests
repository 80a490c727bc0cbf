// A trail is written from its oldest puff to its newest. `*` is burning, `o` is rich and `.` is
// lean. A space is a gap that the wind has opened, and `|` is a pause at the wick.
fn trail_of(picture: Str) -> List<Puff> {
  var puffs = List<Puff>(), y = 0.0, follows_on = true
  for mark in picture.bytes {
    match mark {
      ' ' => y += 0.5
      '|' => follows_on = false
      else => {
        air = if mark == '.' { 201 } else { 200 }
        y += 16.0
        puffs.push(Puff {
          position: Vector { y },
          fuel: 4,
          air,
          is_burning: mark == '*',
          follows_on,
        })

        follows_on = true
      }
    }
  }

  puffs
}

fn picture_of(puffs: [Puff]) -> Text {
  puffs.map(puff => if puff.is_burning { "*" } else if puff.is_rich() { "o" } else { "." }).join("")
}

fn after_spreading(picture: Str, links: Size) -> Text {
  var puffs = trail_of(picture)
  spread(edit puffs, links)
  picture_of(puffs)
}

test "fire goes both ways, a link at a time" {
  expect after_spreading("ooo*ooo", 1) == "oo***oo"
  expect after_spreading("ooo*ooo", 2) == "o*****o"
  expect after_spreading("*oooooo", 9) == "*******"
}

test "fire stops at lean vapor, at a gap and at a pause" {
  expect after_spreading("o.o*o.o", 9) == "o.***.o"
  expect after_spreading("oo o*o oo", 9) == "oo***oo"
  expect after_spreading("oo|o*o|oo", 9) == "oo***oo"
}

test "vapor doesn't light itself" {
  expect after_spreading("oooo", 9) == "oooo"
  expect after_spreading("", 9) == ""
}

fn wick_at(y: F64, is_match_close: Bool = false) -> Destination {
  Destination { wick: Vector { y }, is_match_close }
}

test "a flame lights just the rich vapor that it touches" {
  // The puffs are at 16, 32, 48, 64 and 80.
  var puffs = trail_of("ooo.o")
  touch(edit puffs, [Vector { x: 13.5, y: 16.0 }, Vector { y: 64.0 }], wick_at(80.0))
  expect picture_of(puffs) == "ooo.o"
  touch(edit puffs, [Vector { y: 40.0 }], wick_at(80.0))
  expect picture_of(puffs) == "o**.o"
  expect puffs.map(puff => puff.origin)
    == [:own_flame, :leap(48.0), :leap(32.0), :own_flame, :own_flame]
}

test "each fire keeps its own origin, whatever catches behind it" {
  var puffs = trail_of("oooooo")
  touch(edit puffs, [Vector { y: 64.0 }], wick_at(96.0, is_match_close: true))
  touch(edit puffs, [Vector { y: 16.0 }], wick_at(96.0))
  spread(edit puffs, 3)
  expect picture_of(puffs) == "******"
  expect puffs.map(puff => puff.origin)
    == List.filled(2, Origin.leap(80.0)) + List.filled(4, Origin.close_match)
}
