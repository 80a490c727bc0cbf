// Paints the light that falls on the backdrop, which is then multiplied into it.
import browser
import ../camera { Camera }
import ../rules/lighting { Light, Lighting }
import ../rules/vector { Vector }
import ../rules/villain { Villain }
import ./backdrop { table_back }
import ./brush { Pen, rgb }
import ./puppet

// The moon gives him a shadow even when every candle is out.
const moon = Light { position: Vector { x: -100.0, y: -200.0 }, strength: 0.12 }

pub fn paint(pen: Pen, camera: Camera, lighting: Lighting, villain: Villain, silhouette: Pen) {
  (from, to) = (camera.top_left(), camera.bottom_right())
  pen.fill_style = "black"
  pen.fill_rect(from.x, from.y, to.x - from.x + 9.0, to.y - from.y + 9.0)
  pen.global_composite_operation = :screen

  // Eyes adjust, so one flame isn't lost in the gloom and a blaze doesn't wash the wall out.
  exposure = 0.66 / max(lighting.shining().sum(light => light.strength), 1.5).sqrt()
  for light in lighting.shining() {
    // Most of the light is thrown toward the villain's side of the wall, to set off his shadow.
    center = light.position + Vector { x: 0.62 * camera.table_half_width(), y: -40.0 }
    brush.glow(
      pen,
      center,
      1_150.0,
      rgb(255.0, 170.0, 84.0),
      min(0.85 * exposure * light.strength, 1.0),
    )
    brush.glow(
      pen,
      light.position,
      480.0,
      rgb(255.0, 150.0, 70.0),
      min(0.4 * exposure * light.strength, 1.0),
    )
  }

  paint_moonlight(pen, camera, 1.0 - lighting.brightness_at(Vector { y: -250.0 }))
  pen.global_composite_operation = :source_over
  pen.save()
  pen.begin_path()
  pen.rect(from.x, from.y, to.x - from.x + 9.0, table_back - from.y)
  pen.clip()
  for shadow in villain.shadows(lighting.shining() + [moon]) {
    puppet.paint_shadow(pen, silhouette, shadow)
  }

  pen.restore()

  pen.global_composite_operation = :lighter
  pen.fill_style = "rgb(15 22 48)"
  pen.fill_rect(from.x, from.y, to.x - from.x + 9.0, to.y - from.y + 9.0)
  pen.global_composite_operation = :source_over
}

// The moon comes through a window's four panes. Eyes only notice it as the candles go out.
fn paint_moonlight(pen: Pen, camera: Camera, darkness: F64) {
  pen.save()
  pen.translate(0.68 * camera.table_half_width(), table_back - 70.0)
  pen.transform(1, -0.09, 0.1, 1, 0, 0)
  pen.fill_style = rgb(56.0, 112.0, 210.0).css(opacity: 0.8 * darkness * darkness)
  for x in [-215.0, 6.0] {
    for y in [-440.0, -205.0] { pen.fill_rect(x, y, 212, 226) }
  }

  pen.restore()
}
