// Paints the puffs that aren't burning. Smoke that's rich enough to catch is a white ribbon, and
// the rest is a soft blue haze, so people can see where a flame would work.
import browser
import ../rules/puff { Puff, oldest_age }
import ../rules/vector { Vector }
import ./brush { Pen, rgb }
import ./ribbon

// One piece of a strand spans this many puffs, which is about this long in still air.
const stride = 3
const usual_length = 4.6

pub fn paint(pen: Pen, puffs: [Puff]) {
  haze = brush.soft_spot(pen, Vector {}, 1.0, rgb(127.0, 160.0, 220.0), 1.0)
  for (start, end) in ribbon.stretches(puffs, false) {
    strand = puffs[start..end]
    pen.fill_style = haze
    for i in 0..strand.size by stride {
      if not strand[i].is_rich() { paint_haze(pen, strand, i) }
    }

    pen.fill_style = "#eeeef4"
    for (first, after) in ribbon.rich_stretches(strand) {
      for i in first..after - 1 by stride {
        paint_piece(pen, strand[first..after], i - first, min(i + stride, after - 1) - first)
      }
    }
  }

  pen.global_alpha = 1
}

// Old smoke is wider than its curls, so a ribbon would fold into corners. It's painted as dabs that
// have no edge, each drawn out along the strand until it blends with the next.
fn paint_haze(pen: Pen, puffs: [Puff], i: Int) {
  puff = puffs[i]
  radius = 5.0 + F64(puff.age) * 0.075
  spacing = puff.position.distance_to(puffs[min(i + stride, puffs.size - 1)].position)
  length = max(radius, 3.0 * spacing)
  direction = ribbon.across(puffs, i)
  (across, along) = (direction * radius, direction.turned() * length)
  pen.global_alpha = min(2.6 * opacity(puff) * usual_length / length, 1.0)
  pen.save()
  pen.transform(across.x, across.y, along.x, along.y, puff.position.x, puff.position.y)
  pen.fill_rect(-1, -1, 2, 2)
  pen.restore()
}

// A piece is a broad veil with a brighter thread along each of its edges.
fn paint_piece(pen: Pen, puffs: [Puff], from: Int, to: Int) {
  puff = puffs[from]
  (top, bottom) = (puff.position, puffs[to].position)
  (top_side, bottom_side) = (half_width(puffs, from), half_width(puffs, to))
  thinning = min(5.0 * F64(to - from) / (top.distance_to(bottom) + 0.1), 1.0)
  pen.global_alpha = opacity(puff) * thinning

  pen.begin_path()
  add_band(pen, top, top_side, bottom, bottom_side)
  pen.fill()
  pen.begin_path()
  for edge in [-0.8, 0.7] {
    add_band(
      pen,
      top + top_side * edge,
      top_side.with_length(0.6),
      bottom + bottom_side * edge,
      bottom_side.with_length(0.6),
    )
  }

  pen.fill()
}

fn add_band(pen: Pen, top: Vector, top_side: Vector, bottom: Vector, bottom_side: Vector) {
  pen.move_to(top.x - top_side.x, top.y - top_side.y)
  for corner in [top + top_side, bottom + bottom_side, bottom - bottom_side] {
    pen.line_to(corner.x, corner.y)
  }
}

// Smoke widens as it ages, and twists like a ribbon, which the sine stands in for. A torn end
// comes to a point.
fn half_width(puffs: [Puff], i: Int) -> Vector {
  puff = puffs[i]
  twist = 0.6 + 0.4 * (puff.position.y / 23.0 + F64(puff.age) / 40.0).sin()
  taper = min(F64(min(i, puffs.size - 1 - i)) / 9.0, 1.0)
  ribbon.across(puffs, i) * (1.0 + F64(puff.age) * 0.055 * twist * taper)
}

fn opacity(puff: Puff) -> F64 {
  life_left = 1.0 - F64(puff.age) / F64(oldest_age)
  0.42 * life_left * min(F64(puff.fuel) / 5.0, 1.0)
}
