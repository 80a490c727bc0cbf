// Paints a candle in its holder. Everything here is measured from the holder's foot.
import browser
import ../rules/candle { Candle, holder_height, pool_size, radius, wick_length }
import ../rules/vector { Vector }
import ../rules/wick { flame_heat }
import ./brush { Pen, night, rgb }
import ./spilled_wax

const holder_shape = """
  M-25 0 C-25 7 25 7 25 0 C25-5 12-6 7-11 C3-15 3-19 4-22 C11-25 11-33 4-36 C2-40 3-44 7-46
  C17-46 24-48 25-52 L17-53 L17-62 L19-65 C10-61-10-61-19-65 L-17-62 L-17-53 L-25-52
  C-24-48-17-46-7-46 C-3-44-2-40-4-36 C-11-33-11-25-4-22 C-3-19-3-15-7-11 C-12-6-25-5-25 0Z
  """

const holder_lines = "M-24-52 C-12-48 12-48 24-52 M-9-29 C-4-27 4-27 9-29 M-21-2 C-12 3 12 3 21-2"

// `room_light` is how bright the room is, and `own_light` how bright this flame is, from 0 to 1.
pub fn paint(pen: Pen, candle: Candle, room_light: F64, own_light: F64) {
  pen.save()
  pen.translate(candle.footing.position.x, candle.footing.position.y)
  pen.rotate(candle.footing.tilt)
  top = Vector { y: -holder_height - candle.height() }
  paint_wax(pen, candle, top, room_light, own_light)
  paint_pool(pen, candle, top, room_light, own_light)
  spilled_wax.paint_puddle(pen, candle, rgb(208.0, 164.0, 116.0).lit(room_light))
  paint_holder(pen, room_light)
  if candle.wax.remaining() > 0 { paint_wick(pen, candle, top) }
  pen.restore()
}

// Wax is a little clear, so a flame shines down into the top of it.
fn paint_wax(pen: Pen, candle: Candle, top: Vector, room_light: F64, own_light: F64) {
  ivory = rgb(208.0, 164.0, 116.0).lit(room_light)
  body = brush.gradient(pen, top, top + Vector { y: 130.0 }, [
    (0.0, ivory.toward(rgb(255.0, 226.0, 150.0), own_light).css()),
    (0.16, ivory.toward(rgb(255.0, 178.0, 88.0), own_light * 0.85).css()),
    (0.45, ivory.toward(rgb(222.0, 150.0, 90.0), own_light * 0.4).css()),
    (1.0, ivory.toward(night, 0.22).css()),
  ])
  height = candle.height() + 4.0
  pen.fill_style = body
  pen.fill_rect(-radius, top.y, 2.0 * radius, height)
  shade = night.toward(rgb(50.0, 16.0, 8.0), room_light)
  pen.fill_style = brush.gradient(pen, Vector { x: -radius }, Vector { x: radius }, [
    (0.0, shade.css(opacity: 0.5)),
    (0.3, shade.css(opacity: 0.0)),
    (0.55, shade.css(opacity: 0.04)),
    (1.0, shade.css(opacity: 0.6)),
  ])
  pen.fill_rect(-radius, top.y, 2.0 * radius, height)
  pen.fill_style = body
  spilled_wax.paint_runnels(pen, candle)
}

// The pool is as wide as it's full.
fn paint_pool(pen: Pen, candle: Candle, top: Vector, room_light: F64, own_light: F64) {
  rim = rgb(226.0, 186.0, 136.0).lit(room_light).toward(rgb(255.0, 232.0, 170.0), own_light)
  pen.fill_style = rim.css()
  brush.fill_oval(pen, top, radius, 3.6)
  fullness = min(F64(candle.wax.melted) / F64(pool_size), 1.0).sqrt()
  pen.fill_style = rim.toward(rgb(214.0, 130.0, 48.0), 0.2 + 0.3 * own_light).css()
  brush.fill_oval(pen, top, (radius - 2.5) * fullness, 2.4 * fullness)
}

fn paint_holder(pen: Pen, room_light: F64) {
  shine = rgb(255.0, 214.0, 130.0).lit(room_light)
  brass = rgb(150.0, 96.0, 34.0).lit(room_light)
  tarnish = rgb(52.0, 28.0, 12.0).lit(room_light)
  pen.fill_style = brush.gradient(pen, Vector { x: -25.0 }, Vector { x: 25.0 }, [
    (0.0, tarnish.css()),
    (0.32, brass.css()),
    (0.45, shine.css()),
    (0.56, brass.css()),
    (0.8, tarnish.css()),
    (1.0, brass.css()),
  ])
  pen.fill(Path2D(holder_shape))
  pen.stroke_style = shine.css(opacity: 0.45)
  pen.line_width = 1
  pen.stroke(Path2D(holder_lines))
}

fn paint_wick(pen: Pen, candle: Candle, top: Vector) {
  tip = top + Vector { x: 1.5, y: -wick_length }
  pen.stroke_style = "#1a0f0b"
  pen.line_width = 2
  pen.line_cap = :round
  pen.begin_path()
  pen.move_to(top.x, top.y)
  pen.quadratic_curve_to(top.x - 0.5, top.y - wick_length * 0.7, tip.x, tip.y)
  pen.stroke()

  ember = min(F64(candle.wick.heat) / F64(flame_heat), 1.0)
  brush.glow(pen, tip, 9.0, rgb(255.0, 70.0, 10.0), 0.8 * ember)
  pen.fill_style = rgb(255.0, 150.0, 60.0).css(opacity: ember)
  brush.fill_oval(pen, tip, 1.3, 1.5)
}
