// Turns a chain of puffs into the ribbons that are painted along it.
import ../rules/puff { Puff }
import ../rules/vector { Vector }

// The unbroken stretches of flame, or of smoke, each as its first index and the one after its last.
// They end just where fire would stop for a gap, so a trail that looks whole is whole.
pub fn stretches(puffs: [Puff], is_burning: Bool) -> List<(Int, Int)> {
  var found = List<(Int, Int)>(), start = 0
  for i, puff in puffs {
    if puff.is_gone() or puff.is_burning != is_burning {
      if start < i { found.push((start, i)) }
      start = i + 1
    } else if start < i and not puffs[i - 1].is_linked_to(puff) {
      found.push((start, i))
      start = i
    }
  }

  if start < puffs.size { found.push((start, puffs.size)) }
  found
}

// The parts of one stretch of smoke that are rich enough to burn, in the same form.
pub fn rich_stretches(puffs: [Puff]) -> List<(Int, Int)> {
  var found = List<(Int, Int)>(), start = 0
  for i in 0..=puffs.size {
    if i < puffs.size and puffs[i].is_rich() { continue }
    if start < i { found.push((start, i)) }
    start = i + 1
  }

  found
}

// The direction across a stretch at one of its puffs, with a length of 1.
pub fn across(puffs: [Puff], i: Int) -> Vector {
  along = puffs[min(i + 2, puffs.size - 1)].position - puffs[max(i - 2, 0)].position
  if along.length() < 0.01 { Vector { x: -1.0 } } else { along.turned().with_length(1.0) }
}

// The corners of a ribbon that reaches `radii[i]` to each side of puff i, and has round ends. Puffs
// whose radius is 0 are left out.
pub fn outline(puffs: [Puff], radii: [F64]) -> List<Vector> {
  first = radii.find_where(radius => radius > 0.0) else return []
  last = radii.find_last_where(radius => radius > 0.0) else return []
  var corners: List<Vector> = [
    puffs[first].position + across(puffs, first).turned() * (radii[first] + 2.0),
  ]
  for i in first..=last {
    corners.push(puffs[i].position + across(puffs, i) * radii[i])
  }

  corners.push(puffs[last].position - across(puffs, last).turned() * radii[last])
  for i in reverse first..=last {
    corners.push(puffs[i].position - across(puffs, i) * radii[i])
  }

  corners
}

// Fuel is counted in whole units, which would leave steps in a ribbon's edge.
pub fn smoothed(radii: [F64]) -> List<F64> {
  List.filled_by(radii.size, i => {
    (radii[max(i - 1, 0)] + radii[i] + radii[min(i + 1, radii.size - 1)]) / 3.0
  })
}
