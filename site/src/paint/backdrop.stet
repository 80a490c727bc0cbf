// Paints the wall and the table as they'd look in full light. That's done once for each size of
// window, and each frame then darkens it.
import browser
import ../camera { Camera }
import ../rules/vector { Vector }
import ./brush { Pen }

// Where the wall meets the table's far edge.
pub const table_back = -38.0

const stripe_width = 84.0
const motif_spacing = 124.0

// The right half of the wallpaper's flower.
const half_motif = """
  M0-34 C7-26 8-16 2-6 C8-16 19-20 22-11 C23-5 17-2 15-7 C12-10 6-5 4 1 C12-1 19 5 16 13
  C14 7 8 6 4 8 C7 15 5 22 0 30Z M0-46 C3-43 3-40 0-38Z
  """

pub fn paint(pen: Pen, camera: Camera) {
  (from, to) = (camera.top_left(), camera.bottom_right())
  paint_wallpaper(pen, from, to)
  paint_table(pen, from, to)
}

fn paint_wallpaper(pen: Pen, from: Vector, to: Vector) {
  pen.fill_style = "#b9785c"
  pen.fill_rect(from.x, from.y, to.x - from.x, to.y - from.y)
  stripes = (to.x / stripe_width).ceil().to_int_clamped(0, 100)
  rows = (-from.y / motif_spacing).ceil().to_int_clamped(0, 100)
  motif = Path2D(half_motif)
  motif.add_path(Path2D(half_motif), a: -1.0)
  for stripe in -stripes..=stripes {
    x = F64(stripe) * stripe_width
    pen.fill_style = "rgb(255 220 170 / 0.09)"
    for line in [-3.0, 2.0] {
      pen.fill_rect(x + stripe_width / 2.0 + line, from.y, 1.2, -from.y)
    }

    pen.fill_style = "rgb(90 24 24 / 0.13)"
    for row in 0..=rows {
      pen.save()
      pen.translate(x, -motif_spacing * (F64(row) + F64(stripe.floor_mod(2)) / 2.0))
      pen.fill(motif)
      pen.restore()
    }
  }
}

fn paint_table(pen: Pen, from: Vector, to: Vector) {
  width = to.x - from.x
  back = Vector { y: table_back }
  pen.fill_style = brush.gradient(pen, back - Vector { y: 110.0 }, back, [
    (0.0, "rgb(30 8 8 / 0)"),
    (1.0, "rgb(30 8 8 / 0.55)"),
  ])
  pen.fill_rect(from.x, table_back - 110.0, width, 110)
  pen.fill_style = brush.gradient(pen, back, Vector { y: to.y }, [
    (0.0, "#c88a58"),
    (0.03, "#6e3d28"),
    (0.5, "#5c3020"),
    (1.0, "#1c0e0b"),
  ])
  pen.fill_rect(from.x, table_back, width, to.y - table_back + 2.0)

  // The grain's lines spread out as they come nearer.
  pen.stroke_style = "rgb(25 8 4 / 0.22)"
  for line in 1..16 {
    y = table_back + 0.3 * F64(line * (line + 5))
    bend = 3.0 * (F64(line) * 2.4).sin()
    pen.line_width = 0.5 + F64(line % 3) * 0.4
    pen.begin_path()
    pen.move_to(from.x, y)
    pen.bezier_curve_to(-200, y + bend, 200, y - bend, to.x, y + bend / 2.0)
    pen.stroke()
  }
}
