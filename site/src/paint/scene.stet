// Paints one frame, from the back of the room to the front.
import browser
import ../camera { Camera }
import ../rules/duel { Duel }
import ../rules/hand { Hand }
import ../rules/lighting { Lighting }
import ../rules/room { Room }
import ../rules/vector { Vector }
import ./backdrop
import ./breath
import ./brush { Pen }
import ./candlestick
import ./fingertip
import ./flame
import ./points
import ./puppet
import ./smoke
import ./tableware
import ./wall_light
import ./workings

// Light is painted at this share of the screen's size, which is quick and gives it soft edges.
const light_sharpness = 0.4

pub data Options { shows_workings: Bool, wants_less_motion: Bool }

// The page's own canvas, and those that are painted out of sight and copied to it.
pub type Easel { screen: Pen, backdrop: Pen, light: Pen, silhouette: Pen }

pub fn Easel.of(canvas: HTMLCanvasElement) -> Easel? {
  Easel {
    screen: try canvas.get_context("2d", alpha: false),
    backdrop: try spare_pen(),
    light: try spare_pen(),
    silhouette: try spare_pen(),
  }
}

// It starts with no width, so that it's never taken to be ready.
fn spare_pen() -> Pen? {
  canvas = document.create_element("canvas")
  canvas.width = 0
  canvas.get_context("2d")
}

fn size_of(pen: Pen) -> (Int, Int) { (pen.canvas.width, pen.canvas.height) }

pub fn Easel.paint(
  self,
  camera: Camera,
  room: Room,
  hand: Hand,
  duel: Duel?,
  lighting: Lighting,
  options: Options,
) {
  sharpness = min(window.device_pixel_ratio, 2.0)
  fit(@screen, camera, sharpness)
  if size_of(@backdrop) != size_of(@screen) {
    fit(@backdrop, camera, sharpness)
    backdrop.paint(@backdrop, camera)
  }

  // The villain fidgets, shivers and chuckles by the clock, so stopping that holds him still.
  (villain, seconds) = if options.wants_less_motion {
    (room.villain.upright(), 0.0)
  } else {
    (copy room.villain, room.air.seconds)
  }

  fit(@light, camera, light_sharpness)
  puppet.paint_silhouette(@silhouette, villain, seconds)
  wall_light.paint(@light, camera, lighting, villain, @silhouette)
  @cover_screen(@backdrop, :source_over)
  @cover_screen(@light, :multiply)

  tableware.paint(@screen, lighting)
  villain_light = lighting.brightness_at(villain.feet() - Vector { y: 120.0 })
  puppet.paint(@screen, villain, villain_light.sqrt(), seconds)
  paint_candles(@screen, room, lighting)
  breath.paint(@screen, villain)
  fingertip.paint(@screen, hand, room.matchstick)
  if options.shows_workings {
    workings.paint_wind(@screen, room.air, camera)
    for puffs in room.trails() { workings.paint_puffs(@screen, puffs) }
  } else {
    for candle in room.candles { smoke.paint(@screen, candle.trail.puffs) }
    flame.paint(@screen, room.trails())
  }

  if duel is some(game) { points.paint(@screen, game, room) }
}

fn Easel.cover_screen(self, layer: Pen, blend: GlobalCompositeOperation) {
  @screen.save()
  @screen.reset_transform()
  @screen.global_composite_operation = blend
  @screen.draw_image(layer.canvas, 0, 0, @screen.canvas.width, @screen.canvas.height)
  @screen.restore()
}

fn paint_candles(pen: Pen, room: Room, lighting: Lighting) {
  for candle in room.candles {
    foot = candle.footing.position
    tableware.paint_footprint(pen, Vector { x: foot.x }, 25.0, lift: max(-foot.y, 0.0))
  }

  // A candle that has been lifted passes in front of the others.
  for is_lifted in [false, true] {
    for i, candle in room.candles {
      if (candle.footing.goal.y < 0.0) != is_lifted { continue }
      own_light = if candle.wick.is_lit { min(lighting.lights[i].strength, 1.0) } else { 0.0 }
      candlestick.paint(pen, candle, lighting.brightness_at(candle.source()), own_light)
    }
  }
}

// Gives a canvas `sharpness` pixels for each of the screen's, and has its pen use the room's units.
fn fit(pen: Pen, camera: Camera, sharpness: F64) {
  width = (camera.width * sharpness).ceil().to_int_clamped(1, 8192)
  height = (camera.height * sharpness).ceil().to_int_clamped(1, 8192)
  if pen.canvas.width != width { pen.canvas.width = width }
  if pen.canvas.height != height { pen.canvas.height = height }
  pen.set_transform(F64(width) / camera.width, 0, 0, F64(height) / camera.height, 0, 0)
  pen.translate(camera.origin().x, camera.origin().y)
  pen.scale(camera.scale(), camera.scale())
}
