// Paints the burning puffs of every trail.
import browser
import ../rules/puff { Puff }
import ./brush { Color, Pen, rgb }
import ./ribbon

// A flame is nested ribbons, from a red fringe to a white heart. `inset` is how much fuel a puff
// needs to be part of a layer, so the inner ones are shorter as well as thinner.
data Layer { inset: F64, width: F64, color: Color, opacity: F64 }

const layers = [
  Layer { inset: -2.0, width: 1.36, color: rgb(255.0, 90.0, 20.0), opacity: 0.12 },
  Layer { inset: -1.0, width: 1.18, color: rgb(255.0, 110.0, 24.0), opacity: 0.32 },
  Layer { inset: 0.0, width: 1.08, color: rgb(255.0, 150.0, 40.0), opacity: 0.85 },
  Layer { inset: 1.0, width: 1.02, color: rgb(255.0, 196.0, 72.0), opacity: 0.85 },
  Layer { inset: 2.2, width: 0.98, color: rgb(255.0, 226.0, 124.0), opacity: 0.8 },
  Layer { inset: 3.6, width: 0.94, color: rgb(255.0, 243.0, 180.0), opacity: 0.75 },
  Layer { inset: 5.4, width: 0.86, color: rgb(255.0, 253.0, 232.0), opacity: 0.75 },
]

// Each layer is painted for all the flames before the next, so flames that touch become one.
pub fn paint(pen: Pen, trails: [List<Puff>]) {
  var flames = List<List<Puff>>()
  for puffs in trails {
    for (start, end) in ribbon.stretches(puffs, true) { flames.push(puffs[start..end].list()) }
  }

  pen.global_composite_operation = :lighter
  for puffs in flames { paint_halo(pen, puffs) }
  pen.global_composite_operation = :source_over
  for puffs in flames { paint_blue_foot(pen, puffs) }
  for layer in layers {
    for puffs in flames { paint_layer(pen, puffs, layer) }
  }
}

fn paint_halo(pen: Pen, puffs: [Puff]) {
  fuel = F64(puffs.sum(puff => puff.fuel))
  heart = puffs[puffs.size * 3 / 5].position
  brush.glow(pen, heart, 30.0 + 4.5 * fuel.sqrt(), rgb(255.0, 140.0, 50.0), min(fuel / 300.0, 0.24))
}

// Vapor needs a moment to start glowing yellow, so a flame on a wick is blue and clear at its foot.
fn has_foot(puffs: [Puff]) -> Bool { puffs.size > 3 and puffs[puffs.size - 1].age == 0 }

fn fade_from_foot(pen: Pen, puffs: [Puff], stops: [(F64, Text)]) {
  (foot, shoulder) = (puffs[puffs.size - 1], puffs[max(puffs.size - 9, 0)])
  pen.fill_style = brush.gradient(pen, foot.position, shoulder.position, stops)
}

fn paint_blue_foot(pen: Pen, puffs: [Puff]) {
  if not has_foot(puffs) { return }
  fade_from_foot(pen, puffs, [(0.0, "rgb(70 125 255 / 0.6)"), (0.45, "rgb(70 125 255 / 0)")])
  fill_ribbon(pen, puffs, layers[1])
}

fn paint_layer(pen: Pen, puffs: [Puff], layer: Layer) {
  if has_foot(puffs) {
    amber = layer.color.toward(rgb(255.0, 150.0, 50.0), 0.7)
    fade_from_foot(pen, puffs, [
      (0.0, amber.css(opacity: 0.0)),
      (0.4, amber.css(opacity: 0.3 * layer.opacity)),
      (1.0, layer.color.css(opacity: layer.opacity)),
    ])
  } else {
    pen.fill_style = layer.color.css(opacity: layer.opacity)
  }

  fill_ribbon(pen, puffs, layer)
}

fn fill_ribbon(pen: Pen, puffs: [Puff], layer: Layer) {
  // A big flame has thicker layers, or it would be nearly all heart.
  thickness = max(F64(puffs.map(puff => puff.fuel).max() else 0) / 17.0, 1.0)
  thickened = Layer { ..layer, inset: layer.inset * thickness }
  radii = ribbon.smoothed(puffs.map(puff => radius(puff, thickened)))
  brush.fill_smooth(pen, ribbon.outline(puffs, radii))
}

// A puff swells as it leaves the wick, and shrinks as its fuel is used. Old smoke has had time to
// spread, so it flares wider than its fuel alone would make it.
fn radius(puff: Puff, layer: Layer) -> F64 {
  swelling = min((F64(puff.age) + 1.2) / 9.0, 1.0).sqrt()
  flare = 1.0 + (F64(puff.age - 36) / 30.0).clamp(0.0, 0.9)
  max(F64(puff.fuel) * flare - layer.inset, 0.0).pow(0.8) * swelling * layer.width
}
