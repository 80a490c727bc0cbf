// Paints one frame, from the back of the room to the front.
import browser
import ../camera { Camera }
import ../rules/hand { Hand }
import ../rules/room { Room }
import ./brush { Pen }
import ./candlestick
import ./fingertip
import ./flame
import ./smoke

pub fn paint(pen: Pen, camera: Camera, room: Room, hand: Hand) {
  sharpness = min(window.device_pixel_ratio, 2.0)
  fit(pen, camera, sharpness)
  pen.fill_style = "#1c0f10"
  (from, to) = (camera.top_left(), camera.bottom_right())
  pen.fill_rect(from.x, from.y, to.x - from.x, to.y - from.y)

  // A candle that has been lifted passes in front of the others.
  for candle in room.candles.sorted_by(it => it.footing.goal.y < 0.0) {
    candlestick.paint(pen, candle, 1.0, if candle.wick.is_lit { 1.0 } else { 0.0 })
  }

  for candle in room.candles { smoke.paint(pen, candle.trail.puffs) }
  fingertip.paint(pen, hand)
  flame.paint(pen, room.trails())
}

// Gives a canvas `sharpness` pixels for each of the screen's, and has its pen use the room's units.
fn fit(pen: Pen, camera: Camera, sharpness: F64) {
  width = (camera.width * sharpness).ceil().to_int_clamped(1, 8192)
  height = (camera.height * sharpness).ceil().to_int_clamped(1, 8192)
  if pen.canvas.width != width { pen.canvas.width = width }
  if pen.canvas.height != height { pen.canvas.height = height }
  (scale, origin) = (camera.scale() * sharpness, camera.origin() * sharpness)
  pen.set_transform(scale, 0, 0, scale, origin.x, origin.y)
}
