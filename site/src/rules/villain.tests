import ./candle { Change }
import ./drawn { HalfWidth, Which }
import ./game { Game }
import ./grasp
import ./hand { Hand }
import ./lighting { Lighting }
import ./player { Player }
import ./room { Room }

fn shadow_from(light: Light) -> Shadow { Villain(200.0).shadows([light])[0] }

test "his shadow falls away from the light, swings against its lean, and grows as it nears" {
  far = Light { position: Vector { x: -300.0, y: -200.0 }, strength: 1.0 }
  expect shadow_from(far).feet.x > 300.0
  expect shadow_from(Light { ..far, position: Vector { x: 500.0, y: -200.0 } }).feet.x < 150.0
  expect shadow_from(Light { ..far, lean: Vector { x: 20.0 } }).feet.x
    < shadow_from(far).feet.x - 20.0
  expect shadow_from(Light { ..far, position: Vector { x: 150.0, y: -200.0 } }).size
    > shadow_from(far).size
  expect Villain(200.0).shadows([]) == []
}

test "he gloats as candles go out, and cowers before a shared flame" {
  var player = Player()
  for index in [0, 4] { player.tap(player.wick(index)) }
  player.wait(3.0)
  expect player.room().villain.glee.is_near(0.4, 0.01) and player.room().villain.fright == 0.0
  player.move_candle(1, -180.0)
  player.move_candle(3, -140.0)
  player.wait(3.0)
  expect player.room().villain.fright > 0.8 and player.room().villain.glee < 0.1
}

test "a swipe sets him swaying, and he comes to rest" {
  var player = Player()
  player.jump_to(Vector { x: 150.0, y: -190.0 })
  player.stroke_to(Vector { x: 350.0, y: -190.0 }, 3_000.0)
  player.wait(0.2)
  expect 0.05 < player.room().villain.sway < 0.5
  player.wait(4.0)
  expect player.room().villain.sway.abs() < 0.01
}

test "he can be slid along the table, but not off it" {
  var player = Player()
  player.jump_to(player.room().villain.feet() + Vector { x: 10.0, y: -100.0 })
  player.press()
  player.stroke_to(Vector { x: 410.0, y: -300.0 }, 500.0)
  player.wait(0.5)
  expect player.room().villain.x.round() == 400.0
  player.stroke_to(Vector { x: 2_000.0 }, 3_000.0)
  expect player.room().villain.x == 506.0
}

test "a candle that stands in front of him can still be pinched out and lit" {
  var player = Player()
  player.move_candle(4, player.room().villain.x)
  player.tap(player.wick(4))
  player.wait(1.0)
  player.use_match(player.wick(4), 0.5)
  expect player.changes() is [:pinched, :caught(_)]
}

fn behind_the_stub() -> Player {
  var player = Player()
  player.room().move_villain(97.0)
  player
}

// Presses at `place`, and drags 200 to the right.
fn drag_from(edit player: Player, place: Vector) {
  player.jump_to(place)
  player.press()
  player.stroke_to(place + Vector { x: 200.0 }, 500.0)
  player.release()
  player.wait(1.0)
}

test "he's picked up by his hat, above the flame that he stands behind" {
  var player = behind_the_stub()
  drag_from(edit player, Vector { x: 97.0, y: -250.0 })
  expect player.room().villain.x == 297.0 and player.room().lit_count() == 5
}

test "he's picked up by his hand, his mustache or his cape" {
  (x, y) = each((-76.0, -142.0), (-52.0, -175.0), (60.0, -112.0))
  var player = Player()
  player.room().move_villain(250.0)
  drag_from(edit player, Vector { x: 250.0 + x, y })
  expect player.room().villain.x.round() == 450.0
}

test "a tap on the flame in front of him pinches it, and a press on its smoke strikes a match" {
  var player = behind_the_stub()
  player.tap(player.wick(4) - Vector { y: 30.0 })
  player.wait(2.0)
  expect player.changes() == [Change.pinched] and player.room().villain.x == 97.0
  player.jump_to(player.wick(4) - Vector { y: 90.0 })
  player.press()
  player.wait(0.6)
  expect player.room().matchstick.has_fire()
  player.release()
  player.wait(1.0)
  expect player.room().lit_count() == 5 and player.room().villain.x == 97.0
}

test "flames that lean into one another throw one sharp shadow" {
  left = Light {
    position: Vector { x: -220.0, y: -280.0 },
    lean: Vector { x: 20.0 },
    strength: 2.0,
  }

  right = Light { ..left, position: Vector { x: -180.0, y: -280.0 }, lean: Vector { x: -20.0 } }
  shadows = Villain(200.0).shadows([left, right])
  expect shadows[0].feet.distance_to(shadows[1].feet) < 12.0
}

type Aside = Int where -60 <= it <= 60
type Across = Int where -41 <= it <= 41
type Tenths = Int where 0 <= it <= 120

fn is_pinching(room: Room, place: Vector) -> Bool {
  var tapped = copy room
  tapped.pinch(place)
  tapped.candles.any(candle => candle.is_pinched)
}

fn is_near_white_smoke(room: Room, place: Vector) -> Bool {
  room.candles.any(candle => {
    candle.trail.puffs.any(
      puff => puff.is_rich() and not puff.is_burning and puff.position.distance_to(place) <= 22.0
    )
  })
}

test "a press on him takes him, unless it's after a candle, a flame, a wick or white smoke" (
  index: Which,
  aside: Aside,
  across: Across,
  out_for: Tenths?,
) {
  set_time_limit(180s)
  var player = Player(frames_per_second: 20)
  player.room().move_villain(player.wick(index).x + F64(aside))
  if out_for is some(tenths) {
    player.tap(player.wick(index))
    player.wait(0.1 + 0.1 * F64(tenths))
  }

  room = player.room()
  for height in 1..269 {
    place = Vector { x: room.villain.x + F64(across), y: F64(-height) }
    var hand = Hand()
    hand.move_to(place, :keys)
    hand.press(room)
    is_taken = hand.grip is :sliding_villain(_)

    // A flame wavers, so a tap between 80 and 101 above its wick only sometimes pinches it.
    (side, up) = ((place.x - player.wick(index).x).abs(), player.wick(index).y - place.y)
    is_by_dead_wick = out_for is not none and side < 22.0 and -12.0 < up < 101.0
    would_pinch = is_by_dead_wick and (up < 70.0 or (side < 3.0 and up < 80.0))
    if grasp.candle_at(room, place) is not none
        or is_pinching(room, place)
        or would_pinch
        or is_near_white_smoke(room, place) {
      expect not is_taken
    } else if not is_by_dead_wick {
      expect is_taken
    }
  }
}

test "on a fresh table of any size, he's clear of every flame, and his shadow is in view" (
  first: HalfWidth,
  half_width: HalfWidth,
) {
  set_time_limit(180s)
  var game = Game(F64(first)), lighting = Lighting()
  game.resize(F64(half_width))
  edit room = game.room
  for _ in 0..40 {
    _ = room.advance(0.25)
    for candle in room.candles {
      // A flame is painted up to 16 units to each side of its puffs.
      expect candle.trail.flames().all(place => not room.villain.covers(place + Vector { x: 16.0 }))
    }

    // As he's cut, his hand is 96 to the left of his feet, his brim 27 to the right, and his hat
    // 228 above them. The screen shows at least 548 above the table.
    lighting.follow(room.trails(), 1.0)
    for shadow in room.villain.shadows(lighting.shining()) {
      expect shadow.feet.x - 96.0 * shadow.size > -room.half_width
      expect shadow.feet.x + 27.0 * shadow.size < room.half_width
      expect shadow.feet.y - 228.0 * shadow.size > -548.0
    }
  }
}
