// Paints the wax that has dripped, down a candle's side and in its holder.
import browser
import ../rules/candle { Candle, drop_size, holder_height, radius }
import ../rules/drips { Runnel }
import ../rules/vector { Vector }
import ./brush { Color, Pen }

// The pen's fill is the candle's own, so a runnel glows as the wax beside it does.
pub fn paint_runnels(pen: Pen, candle: Candle) {
  for runnel in candle.drips.runnels {
    if runnel.units > 0 and runnel.end < candle.height() {
      paint_runnel(pen, runnel, candle.height())
    }
  }
}

fn paint_runnel(pen: Pen, runnel: Runnel, rim: F64) {
  x = runnel.side * radius
  width = min(1.3 + 0.45 * (F64(runnel.units) / F64(drop_size)).sqrt(), 3.0)
  pen.begin_path()
  pen.round_rect(x - width, -holder_height - rim, 2.0 * width, rim - runnel.end, [2.0])
  for height in [runnel.end, min(runnel.drop, rim - 2.0)] {
    pen.round_rect(x - width - 0.9, -holder_height - height - 5.0, 2.0 * width + 1.8, 8.0, [4.0])
  }

  pen.stroke_style = "rgb(70 26 8 / 0.22)"
  pen.line_width = 1.6
  pen.stroke()
  pen.fill()
}

// A puddle spreads over the holder's saucer as more drips.
pub fn paint_puddle(pen: Pen, candle: Candle, color: Color) {
  size = min(F64(candle.wax.dripped) / F64(30 * drop_size), 1.0).sqrt()
  pen.fill_style = color.css()
  brush.fill_oval(pen, Vector { y: -52.5 }, (radius + 8.0) * size, 2.6 * size)
}
