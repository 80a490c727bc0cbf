// Paints a point that has just been earned, beside the wick that earned it.
import browser
import ../rules/clock { tick_seconds }
import ../rules/duel { Duel }
import ../rules/room { Room }
import ../rules/vector { Vector }
import ./brush { Pen, rgb }

const showing_seconds = 1.8

pub fn paint(pen: Pen, duel: Duel, room: Room) {
  // The duel's clock stops at the end, so a point would hang there.
  if duel.ending is not none { return }
  for point in duel.score.points {
    share = F64(duel.ticks - point.tick) * tick_seconds / showing_seconds
    if share >= 1.0 { continue }

    // It goes on the side that's toward the middle of the table, where there's always room.
    wick = room.candles[point.candle].source()
    place = wick + Vector { x: if wick.x < 0.0 { 34.0 } else { -34.0 }, y: -4.0 - 26.0 * share }
    opacity = min(3.0 * (1.0 - share), 1.0)
    pen.font = "bold 32px sans-serif"
    pen.text_align = :center
    pen.line_width = 5
    pen.stroke_style = rgb(20.0, 8.0, 4.0).css(opacity: opacity)
    pen.stroke_text("+1", place.x, place.y)
    pen.fill_style = rgb(255.0, 244.0, 214.0).css(opacity: opacity)
    pen.fill_text("+1", place.x, place.y)
  }
}
