// Paints the burning puffs of a trail.
import browser
import ../rules/puff { Puff }
import ./brush { Color, Pen, rgb }
import ./ribbon

// A flame is nested ribbons whose light adds up, from a red fringe to a white heart. `inset` is how
// much fuel a puff needs to be part of a layer, so the inner ones are shorter as well as thinner.
data Layer { inset: F64, width: F64, color: Color }

const layers = [
  Layer { inset: -2.0, width: 1.32, color: rgb(34.0, 8.0, 1.0) },
  Layer { inset: -1.0, width: 1.17, color: rgb(70.0, 22.0, 2.0) },
  Layer { inset: 0.0, width: 1.08, color: rgb(110.0, 52.0, 5.0) },
  Layer { inset: 1.0, width: 1.02, color: rgb(60.0, 56.0, 14.0) },
  Layer { inset: 2.2, width: 0.98, color: rgb(20.0, 42.0, 36.0) },
  Layer { inset: 3.6, width: 0.94, color: rgb(10.0, 30.0, 52.0) },
  Layer { inset: 5.2, width: 0.88, color: rgb(5.0, 20.0, 58.0) },
]

pub fn paint(pen: Pen, puffs: [Puff]) {
  pen.global_composite_operation = :lighter
  for (start, end) in ribbon.stretches(puffs, true) { paint_stretch(pen, puffs[start..end]) }
  pen.global_composite_operation = :source_over
}

fn paint_stretch(pen: Pen, puffs: [Puff]) {
  fuel = F64(puffs.sum(puff => puff.fuel))
  heart = puffs[puffs.size * 3 / 5].position
  brush.glow(pen, heart, 30.0 + 5.0 * fuel.sqrt(), rgb(255.0, 130.0, 40.0), min(fuel / 400.0, 0.3))

  // Vapor needs a moment to start glowing yellow, so the foot of a flame is blue and clear.
  foot = puffs[puffs.size - 1]
  shoulder = puffs[max(puffs.size - 10, 0)].position
  has_foot = foot.age <= 1 and shoulder.distance_to(foot.position) > 2.0
  for layer in layers {
    if has_foot {
      stops = [
        (0.0, layer.color.css(opacity: 0.04)),
        (0.45, layer.color.css(opacity: 0.55)),
        (1.0, layer.color.css()),
      ]
      pen.fill_style = brush.gradient(pen, foot.position, shoulder, stops)
    } else {
      pen.fill_style = layer.color.css()
    }

    fill_layer(pen, puffs, layer)
  }

  if has_foot {
    blue = rgb(20.0, 105.0, 235.0)
    stops = [(0.0, blue.css(opacity: 0.6)), (0.4, blue.css(opacity: 0.0))]
    pen.fill_style = brush.gradient(pen, foot.position, shoulder, stops)
    fill_layer(pen, puffs, layers[1])
  }
}

fn fill_layer(pen: Pen, puffs: [Puff], layer: Layer) {
  brush.fill_smooth(
    pen,
    ribbon.outline(puffs, ribbon.smoothed(puffs.map(puff => radius(puff, layer)))),
  )
}

// A puff swells as it leaves the wick, and shrinks as its fuel is used.
fn radius(puff: Puff, layer: Layer) -> F64 {
  swelling = min((F64(puff.age) + 1.2) / 9.0, 1.0).sqrt()

  // Smoke has had time to spread, so it flares wider than its fuel alone would make it.
  flare = 1.0 + (F64(puff.age - 30) / 30.0).clamp(0.0, 0.9)
  max(F64(puff.fuel) * flare - layer.inset, 0.0).pow(0.8) * swelling * layer.width
}
