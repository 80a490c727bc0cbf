// Paints the villain's breath, so that even a still picture shows which flame he's after.
import browser
import math { tau }
import ../rules/vector { Vector }
import ../rules/villain { Villain }
import ./brush { Pen, rgb }

const chill = rgb(170.0, 222.0, 255.0)
const ring_radius = 24.0

pub fn paint(pen: Pen, villain: Villain) {
  aim = villain.aim else return
  pen.save()
  pen.line_cap = :round
  match villain.manner {
    :drawing_breath(share) => {
      paint_streaks(pen, villain.mouth(), aim, 0.8, 30.0 * share)
      paint_ring(pen, aim, share)
    }
    :blowing(share) => {
      beyond = aim + (aim - villain.mouth()).with_length(ring_radius + 30.0 * share)
      paint_streaks(pen, villain.mouth(), beyond, 1.0 - share, -60.0 * share)
    }
    else => {}
  }

  pen.restore()
}

// A fan of dashes from his mouth to `end`. They move toward him as `flow` grows.
fn paint_streaks(pen: Pen, mouth: Vector, end: Vector, opacity: F64, flow: F64) {
  along = (end - mouth).with_length(1.0)
  pen.stroke_style = chill.css(opacity: opacity)
  pen.line_width = 2
  pen.set_line_dash([13.0, 6.0])
  pen.line_dash_offset = 3.0 * flow
  pen.begin_path()
  for side in [-1.0, 0.0, 1.0] {
    from = mouth + along * 8.0 + along.turned() * (3.0 * side)
    to = end - along * (ring_radius - 5.0 * side.abs()) + along.turned() * (16.0 * side)
    pen.move_to(from.x, from.y)
    pen.line_to(to.x, to.y)
  }

  pen.stroke()
  pen.set_line_dash([])
}

// A ring marks his aim, and fills up until he blows.
fn paint_ring(pen: Pen, aim: Vector, share: F64) {
  for (part, width, opacity) in [(1.0, 1.6, 0.7), (share, 4.0, 1.0)] {
    pen.stroke_style = chill.css(opacity: opacity)
    pen.line_width = width
    pen.begin_path()
    pen.arc(aim.x, aim.y, ring_radius, -tau / 4.0, (part - 0.25) * tau)
    pen.stroke()
  }
}
