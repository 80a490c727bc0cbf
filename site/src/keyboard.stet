// Lets the keyboard stand in for a pointer. The arrows move the hand, and Space presses.
import ./camera { Camera }
import ./play
import ./rules/vector { Vector }

// The hand gathers speed while an arrow is held, from a wave that leans a flame to one that makes
// it gutter. With Shift it swipes.
const first_speed = 170.0
const top_speed = 950.0
const acceleration = 520.0
const swipe_speed = 1_900.0

// The hand first appears at the height of the flames.
const entrance = Vector { x: 20.0, y: -245.0 }

var arrows = Set<Text>()
var is_swiping = false
var speed = first_speed

table direction(key: Str) -> Vector? {
  "ArrowLeft"  => Vector { x: -1.0 }
  "ArrowRight" => Vector { x: 1.0 }
  "ArrowUp"    => Vector { y: -1.0 }
  "ArrowDown"  => Vector { y: 1.0 }
  else         => none
}

pub fn key_down(event: KeyEvent) {
  @is_swiping = event.shift
  if direction(event.key) is none or event.alt or event.ctrl or event.meta { return }
  event.prevent_default()
  @arrows.add(event.key)

  // Space would otherwise press whichever button was used last.
  Window.focus("room")
}

pub fn key_up(event: KeyEvent) {
  @is_swiping = event.shift
  @arrows.swap_remove(event.key)
}

pub fn space_down(event: KeyEvent) {
  if event.key != " " { return }
  event.prevent_default()
  if event.repeat { return }
  play.move_hand(play.game.hand.aim() else entrance, :keys)
  play.press()
}

pub fn release_arrows() { @arrows = Set<Text>() }

pub fn steer(seconds: F64, camera: Camera) {
  if @arrows.is_empty() {
    @speed = first_speed
    return
  }

  var heading = Vector {}
  for key in @arrows { heading += direction(key) else Vector {} }
  @speed = min(@speed + acceleration * seconds, top_speed)
  step = heading.with_length((if @is_swiping { swipe_speed } else { @speed }) * seconds)
  play.move_hand(camera.kept_in_view((play.game.hand.aim() else entrance) + step), :keys)
}
