// Paints where the hand is, and the match that it may be holding.
import browser
import math { tau }
import ../rules/hand { Hand, strike_seconds }
import ../rules/matchstick { Matchstick }
import ../rules/vector { Vector }
import ./brush { Pen, rgb }

const ring_radius = 13.0

// A ring marks the finger, and fills up while it's held still to strike a match.
pub fn paint(pen: Pen, hand: Hand, matchstick: Matchstick) {
  place = hand.position else return
  match hand.grip {
    :open | :sweeping | :carrying(_, _) | :sliding_villain(_) =>
      stroke_ring(pen, place, 1.0, 1.2, 0.4)
    :pressing(_, seconds) => {
      stroke_ring(pen, place, 1.0, 1.2, 0.4)
      stroke_ring(pen, place, seconds / strike_seconds, 3.0, 0.9)
    }
    :holding_match => paint_match(pen, place + matchstick.dip.offset)
  }
}

fn stroke_ring(pen: Pen, center: Vector, share: F64, width: F64, opacity: F64) {
  pen.stroke_style = rgb(255.0, 226.0, 180.0).css(opacity: opacity)
  pen.line_width = width
  pen.begin_path()
  pen.arc(center.x, center.y, ring_radius, -tau / 4.0, (share - 0.25) * tau)
  pen.stroke()
}

fn paint_match(pen: Pen, head: Vector) {
  end = head + Vector { x: 92.0, y: 46.0 }
  pen.stroke_style = brush.gradient(pen, head, end, [
    (0.0, "#1d100a"),
    (0.13, "#3a1c0c"),
    (0.22, "#f6c988"),
    (0.75, "#9c6c3c"),
    (1.0, "rgb(120 80 44 / 0)"),
  ])
  pen.line_width = 4
  pen.line_cap = :round
  pen.begin_path()
  pen.move_to(head.x, head.y)
  pen.line_to(end.x, end.y)
  pen.stroke()
  pen.fill_style = "#4a160a"
  brush.fill_oval(pen, head, 4.4, 3.6)
}
