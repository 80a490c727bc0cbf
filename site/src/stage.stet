// The canvas, its pointer, and the loop that moves the room on and paints it.
import browser
import ./camera { Camera }
import ./keyboard
import ./paint/scene
import ./play
import ./rules/vector { Vector }
import ./toolbar

var mounted: HTMLCanvasElement? = none
var camera = Camera { width: 1280.0, height: 700.0 }

// There's one hand, so while this pointer is down the others are ignored.
var held_pointer: Int? = none

// Outside a duel, the candles go on burning behind the help.
pub live is_paused = play.game.duel is not none and toolbar.shows_help

live is_carrying = play.game.hand.is_holding_something()
live can_carry = play.game.hand.could_hold_something(play.game.room)
live lit_count = play.game.room.lit_count()

fn animate(canvas: HTMLCanvasElement) {
  easel = scene.Easel.of(canvas) else return
  @mounted = canvas
  var last_frame = await Window.next_frame()
  handle_any_resize()
  play.set_table(@camera.table_half_width())
  loop {
    now = await Window.next_frame()
    handle_any_resize()

    // A hidden tab gets no frames, so a long gap counts as a short one.
    seconds = (now - last_frame).clamp(1.0, 100.0) / 1000.0
    last_frame = now
    if not @is_paused {
      keyboard.steer(seconds, @camera)
      play.advance(seconds)
    }

    options = scene.Options {
      shows_workings: play.shows_workings,
      wants_less_motion: play.wants_less_motion,
    }

    easel.paint(@camera, play.game.room, play.game.hand, play.game.duel, play.lighting, options)
  }
}

fn camera_for(canvas: HTMLCanvasElement) -> Camera {
  Camera { width: F64(max(canvas.client_width, 1)), height: F64(max(canvas.client_height, 1)) }
}

// If the canvas has another size, the page and the game catch up with it. rules/resize.stet has all
// that the game does.
fn handle_any_resize() {
  measured = camera_for(@mounted else return)
  if measured == @camera { return }
  @camera = measured

  // An arrow that was moving the hand would bring it straight back, among the flames.
  if play.game.hand.position is not none { keyboard.release_arrows() }
  play.resize(measured.table_half_width())
}

fn is_ignored(event: PointerEvent) -> Bool { @held_pointer is some(id) and id != event.id }

fn follow(event: PointerEvent) {
  // A move can come between a resize and the next frame.
  handle_any_resize()
  if not is_ignored(event) {
    play.move_hand(@camera.to_room(Vector { x: event.x, y: event.y }), :pointer(event.id))
  }
}

fn press(event: PointerEvent) {
  if is_ignored(event) or event.button != 0 { return }
  @held_pointer = event.id
  follow(event)
  play.press()
}

fn release(event: PointerEvent) {
  if @held_pointer != event.id { return }
  @held_pointer = none
  play.release()
}

fn leave(event: PointerEvent) {
  if not is_ignored(event) { call_hand_away() }
}

pub fn call_hand_away() {
  keyboard.release_arrows()
  @held_pointer = none
  play.leave()
}

// A button or a key that's let go in another window is never reported.
task call_hand_away_on_blur {
  loop {
    await Window.wait_for(["blur"])
    call_hand_away()
  }
}

pub view Stage() {
  <canvas
    id="room"
    role="application"
    tabindex="0"
    aria-label="A row of candles, with {@lit_count} of {play.game.room.candles.size} lit"
    class.carrying={@is_carrying}
    class.can-carry={@can_carry}
    on.mount={await animate(element)}
    on.keydown={keyboard.space_down(event)}
    on.keyup={if event.key == " " and @held_pointer is none { play.release() }}
    on.blur={if @held_pointer is none { play.leave() }}
    on.pointermove={follow(event)}
    on.pointerdown={press(event)}
    on.pointerup={release(event)}
    on.pointercancel={leave(event)}
    on.contextmenu={if @held_pointer is not none { event.prevent_default() }}
    on.pointerleave={leave(event)}
  ></canvas>
}
