// Small helpers for the canvas, which all of the painting shares.
import browser
import math { tau }
import ../rules/vector { Vector }

pub type Pen = CanvasRenderingContext2D

pub data Color { red: F64, green: F64, blue: F64 }

pub fn rgb(red: F64, green: F64, blue: F64) -> Color { Color { red, green, blue } }

pub fn Color.toward(self, other: Color, share: F64) -> Color {
  Color {
    red: @red + (other.red - @red) * share,
    green: @green + (other.green - @green) * share,
    blue: @blue + (other.blue - @blue) * share,
  }
}

pub const night = rgb(10.0, 14.0, 30.0)

// This color as it looks in light of some brightness, from 0 to 1.
pub fn Color.lit(self, brightness: F64) -> Color {
  moonlit = Color { red: @red * 0.14, green: @green * 0.22, blue: @blue * 0.46 + 8.0 }
  moonlit.toward(self, brightness)
}

pub fn Color.css(self, opacity: F64 = 1.0) -> Text {
  "rgb({@red.round()} {@green.round()} {@blue.round()} / {opacity.round_to(3)})"
}

// A gradient whose stops are each a share of the way along it, and a color.
pub fn gradient(pen: Pen, from: Vector, to: Vector, stops: [(F64, Text)]) -> CanvasGradient {
  blend = pen.create_linear_gradient(from.x, from.y, to.x, to.y)
  for (share, color) in stops { blend.add_color_stop(share, color) }
  blend
}

// A round patch of color that's strongest in the middle, and has no edge to be seen.
pub fn soft_spot(
  pen: Pen,
  center: Vector,
  radius: F64,
  color: Color,
  opacity: F64,
) -> CanvasGradient {
  blend = pen.create_radial_gradient(center.x, center.y, 0, center.x, center.y, radius)
  for (share, strength) in [(0.0, 1.0), (0.15, 0.72), (0.35, 0.36), (0.65, 0.1), (1.0, 0.0)] {
    blend.add_color_stop(share, color.css(opacity: opacity * strength))
  }

  blend
}

pub fn glow(pen: Pen, center: Vector, radius: F64, color: Color, opacity: F64) {
  pen.fill_style = soft_spot(pen, center, radius, color, opacity)
  pen.fill_rect(center.x - radius, center.y - radius, 2.0 * radius, 2.0 * radius)
}

pub fn fill_oval(pen: Pen, center: Vector, across: F64, down: F64) {
  pen.begin_path()
  pen.ellipse(center.x, center.y, across, down, 0, 0, tau)
  pen.fill()
}

// Fills a closed shape that rounds off each of its corners.
pub fn fill_smooth(pen: Pen, corners: [Vector]) {
  last = corners.last() else return
  start = last.toward(corners[0], 0.5)
  pen.begin_path()
  pen.move_to(start.x, start.y)
  for i, corner in corners {
    end = corner.toward(corners[(i + 1) % corners.size], 0.5)
    pen.quadratic_curve_to(corner.x, corner.y, end.x, end.y)
  }

  pen.fill()
}
