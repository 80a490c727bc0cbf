import ./candle { Change }
import ./drawn { HalfWidth, Which }
import ./ledger { Ledger }
import ./player { Player }
import ./tricks
import ./vector { Vector }

test "left alone, he blows out the row from the stub on, and wins 3 seconds after the last" {
  var player = Player.dueling(half_width: each(235.0, 540.0))
  for index in reverse 0..5 {
    expect player.wait_for_blow() == index
    while player.lit()[index] { player.frame() }
    expect player.lit() == List.filled_by(5, i => i < index)
  }

  went_out = player.duel().ticks
  player.wait(5.0)
  duel = player.duel()
  expect duel.ending == :lost_to_darkness and duel.ticks == went_out + 180 and duel.ticks < 30 * 60
  expect player.changes() == List.filled(5, Change.blown_out)
  expect duel.score.total() == 0 and duel.score.breaths == 5 and duel.matchbox.left == 5
  expect player.room().villain.marks.is_empty()
  wax = Ledger.of(player.room().candles)
  expect wax.solid + wax.melted + wax.dripped + wax.vapor == 2_250_000
}

test "left alone, a duel's flames go out and it's lost at just these ticks" {
  (half_width, deaths, end) =
    each((540.0, [113, 387, 661, 935, 1_209], 1_389), (235.0, [97, 334, 572, 809, 1_046], 1_226))
  var player = Player.dueling(half_width: half_width), ticks = List<Int>()
  while player.duel().ending is none {
    player.frame()
    if player.room().lit_count() < 5 - ticks.size { ticks.push(player.duel().ticks) }
  }

  expect ticks == deaths
  expect player.duel().ending == :lost_to_darkness and player.duel().ticks == end
}

test "a duel ends at the same tick on any screen, and takes four times as long in slow motion" {
  var usual = Player.dueling()
  usual.wait(30.0)
  var player = Player.dueling(frames_per_second: each(10, 144))
  player.game.is_slow = true
  player.wait(8.1)
  expect player.duel().seconds_left() == 88
  player.game.is_slow = false
  player.wait(30.0)
  expect player.duel().ending == :lost_to_darkness and player.duel().ticks == usual.duel().ticks
}

test "a candle that's snatched up as he draws breath stays lit, and he goes on to the next" {
  var player = Player.dueling(half_width: each(235.0, 540.0))
  expect player.wait_for_breath() == 4
  place = player.room().candles[4].heart()
  player.lift(4, Vector { x: place.x, y: -200.0 })
  expect player.wait_for_blow() == 4
  expect player.room().air.wind_at(place).length() > 1_000.0
  expect player.wait_for_breath() == 3 and player.changes() == []
}

test "he can't be dragged, and a press on him strikes a match" {
  var player = Player.dueling()
  _ = player.wait_for_breath()
  (chest, x) = (player.villain_chest(), player.room().villain.x)
  player.jump_to(chest)
  expect not player.game.hand.could_hold_something(player.room())
  player.press()
  player.wait(0.4)
  expect player.room().matchstick.has_fire()
  player.stroke_to(chest + Vector { x: 200.0 }, 600.0)
  expect player.room().villain.x == x
}

fn pinch_all(edit player: Player) {
  for index in 0..5 { player.room().pinch(player.wick(index)) }
  player.frame()
}

test "a light after 2.5 seconds of darkness saves the duel, and the next has its full 3 seconds" {
  var player = Player.dueling()
  pinch_all(edit player)
  player.wait(2.2)
  player.use_match(player.wick(0), 0.1)
  expect player.room().lit_count() == 1 and player.duel().ticks > 150
  player.wait(1.0)
  pinch_all(edit player)
  player.wait(2.95)
  expect player.duel().ending is none
  player.wait(0.1)
  expect player.duel().ending == :lost_to_darkness
}

test "if the last flame goes out at second 88, the duel is lost at 90" {
  set_time_limit(120s)
  var player = Player.dueling()
  player.dodge_until(88.0)
  pinch_all(edit player)
  player.wait(1.9)
  expect player.duel().ending is none and player.duel().seconds_left() == 1
  player.wait(3.0)
  expect player.duel().ending == :lost_at_midnight and player.duel().ticks == 90 * 60
}

test "one wick that's lit at midnight wins, he stops, and nothing changes the result" {
  set_time_limit(120s)
  var player = Player.dueling(half_width: each(235.0, 540.0))
  player.dodge_until(90.0)
  (duel, x) = (player.duel(), player.room().villain.x)
  expect duel.ending == :won and duel.seconds_left() == 0 and player.room().lit_count() == 1
  player.wait(6.0)
  expect player.room().lit_count() == 1 and player.room().villain.x == x
  pinch_all(edit player)
  player.wait(4.0)
  expect player.duel() == duel
}

type Tenths = Int where 0 <= it <= 25
type Height = Int where 0 <= it <= 90

type Move =
  | wait_for_his_blow
  | pause(Tenths)
  | hold_match(Which, Height, Tenths)
  | light_his_smoke
  | singe(Tenths)
  | pinch(Which)
  | swipe(Which)
  | stand_beside(Which, Which)
  | resize(HalfWidth)

fn make(edit player: Player, move: Move) {
  match move {
    :wait_for_his_blow => {
      breaths = player.duel().score.breaths
      while player.duel().ending is none and player.duel().score.breaths == breaths {
        player.frame()
      }
    }
    :pause(tenths) => player.wait(0.1 * F64(tenths))
    :hold_match(index, height, tenths) =>
      player.try_match(player.wick(index) - Vector { y: F64(height) }, 0.15 * F64(tenths))
    :light_his_smoke => {
      player.wait(1.0)
      player.try_match(player.wick(player.lit().find(false) else 0) - Vector { y: 50.0 }, 0.4)
    }
    :singe(tenths) => player.try_match(player.villain_chest(), 0.1 * F64(tenths))
    :pinch(index) => player.tap(player.wick(index))
    :swipe(index) => player.flick(player.wick(index) - Vector { y: 20.0 }, 140.0, 2_500.0)
    :stand_beside(index, other) => player.move_candle(index, player.wick(other).x)
    :resize(half_width) => player.resize(F64(half_width))
  }
}

test "whatever the player does, points stay within his breaths, and he stays on the table" (
  half_width: HalfWidth,
  moves: [Move; 12],
) {
  set_time_limit(180s)
  var player = Player.dueling(frames_per_second: 20, half_width: F64(half_width))
  for move in moves {
    make(edit player, move)
    (duel, villain) = (player.duel(), player.room().villain)
    expect duel.score.total() <= duel.score.breaths
    expect duel.score.total() <= player.changes().count(tricks.is_relight)
    expect duel.score.total() <= player.changes().count(change => change is :blown_out)

    // No breath can follow another by less than 2.6 seconds.
    expect duel.score.breaths <= 1 + duel.ticks / 156
    expect villain.marks.size <= 1 + duel.score.breaths
    expect villain.x.abs() <= player.room().reach()
  }
}
