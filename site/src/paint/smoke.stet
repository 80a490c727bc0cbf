// Paints the puffs that aren't burning. Smoke that's rich enough to catch is white, and the rest is
// a thin blue, so people can see where a flame would work.
import browser
import ../rules/puff { Puff, oldest_age }
import ../rules/vector { Vector }
import ./brush { Pen }
import ./ribbon

// One piece of a strand spans this many puffs.
const stride = 3

pub fn paint(pen: Pen, puffs: [Puff]) {
  for (start, end) in ribbon.stretches(puffs, false) {
    for i in start..end - 1 by stride {
      paint_piece(pen, puffs[start..end], i - start, min(i + stride, end - 1) - start)
    }
  }

  pen.global_alpha = 1
}

// A piece is a broad veil with a brighter thread along each of its edges.
fn paint_piece(pen: Pen, puffs: [Puff], from: Int, to: Int) {
  puff = puffs[from]
  (top, bottom) = (puff.position, puffs[to].position)
  (top_side, bottom_side) = (half_width(puffs, from), half_width(puffs, to))
  thinning = min(5.0 * F64(to - from) / (top.distance_to(bottom) + 0.1), 1.0)
  pen.fill_style = if puff.is_rich() { "#eeeef4" } else { "#7fa0dc" }
  pen.global_alpha = opacity(puff) * thinning

  pen.begin_path()
  add_band(pen, top, top_side, bottom, bottom_side)
  pen.fill()
  pen.begin_path()
  for edge in [-0.8, 0.7] {
    add_band(
      pen,
      top + top_side * edge,
      top_side.with_length(0.6),
      bottom + bottom_side * edge,
      bottom_side.with_length(0.6),
    )
  }

  pen.fill()
}

fn add_band(pen: Pen, top: Vector, top_side: Vector, bottom: Vector, bottom_side: Vector) {
  pen.move_to(top.x - top_side.x, top.y - top_side.y)
  for corner in [top + top_side, bottom + bottom_side, bottom - bottom_side] {
    pen.line_to(corner.x, corner.y)
  }
}

// Smoke widens as it ages, and twists like a ribbon, which the sine stands in for. A torn end
// comes to a point.
fn half_width(puffs: [Puff], i: Int) -> Vector {
  puff = puffs[i]
  twist = 0.6 + 0.4 * (puff.position.y / 23.0 + F64(puff.age) / 40.0).sin()
  taper = min(F64(min(i, puffs.size - 1 - i)) / 9.0, 1.0)
  ribbon.across(puffs, i) * (1.0 + F64(puff.age) * 0.055 * twist * taper)
}

fn opacity(puff: Puff) -> F64 {
  life_left = 1.0 - F64(puff.age) / F64(oldest_age)
  0.42 * life_left * min(F64(puff.fuel) / 5.0, 1.0)
}
