// Paints the puffs and the gusts themselves, for anyone who wants to see how it works.
import browser
import ../camera { Camera }
import ../rules/air { Air }
import ../rules/puff { Puff }
import ../rules/vector { Vector }
import ./brush { Pen }

const grid_spacing = 26.0

pub fn paint_puffs(pen: Pen, puffs: [Puff]) {
  pen.line_width = 0.9
  for i, puff in puffs {
    if puff.is_gone() { continue }
    color = if puff.is_burning { "#ffc44d" } else if puff.is_rich() { "#ffffff" } else { "#5f86c9" }
    pen.stroke_style = color
    if i + 1 < puffs.size and not puffs[i + 1].is_gone() and puff.is_linked_to(puffs[i + 1]) {
      pen.begin_path()
      pen.move_to(puff.position.x, puff.position.y)
      pen.line_to(puffs[i + 1].position.x, puffs[i + 1].position.y)
      pen.stroke()
    }

    size = if puff.is_burning { 0.8 + 0.4 * F64(puff.fuel) } else { 0.5 + 0.14 * F64(puff.fuel) }
    pen.fill_style = if puff.is_burning { "rgb(255 150 40 / 0.16)" } else { color }
    brush.fill_oval(pen, puff.position, size, size)
    if puff.is_burning { pen.stroke() }
  }
}

// A grid of streaks, each as long as the wind there is strong.
pub fn paint_wind(pen: Pen, air: Air, camera: Camera) {
  (from, to) = (camera.top_left(), camera.bottom_right())
  pen.stroke_style = "rgb(170 215 255 / 0.5)"
  pen.line_width = 1.4
  pen.line_cap = :round
  pen.begin_path()
  for column in 0..((to.x - from.x) / grid_spacing).to_int_clamped(0, 120) {
    for row in 0..(-from.y / grid_spacing).to_int_clamped(0, 60) {
      place = from + Vector { x: F64(column) + 0.5, y: F64(row) + 0.5 } * grid_spacing
      end = place + (air.wind_at(place) * 0.09).limited_to(1.4 * grid_spacing)
      pen.move_to(place.x, place.y)
      pen.line_to(end.x, end.y)
    }
  }

  pen.stroke()
}
