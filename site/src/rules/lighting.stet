// The light that the flames give, which is all that the wall and the shadows know about them.
import ./puff { Puff }
import ./vector { Vector }

// The fuel in a steady flame's puffs, from 22 units down to 1.
const steady_fuel = 253.0

// `strength` is 1 for a steady candle. `lean` goes from the flame's foot to its middle.
pub data Light { position: Vector = Vector {}, lean: Vector = Vector {}, strength: F64 = 0.0 }

fn light_of(puffs: [Puff]) -> Light? {
  burning = puffs.filter(puff => puff.is_burning)
  foot = try burning.last()
  var sum = Vector {}
  for puff in burning { sum += puff.position }
  position = sum / F64(burning.size)
  strength = (F64(burning.sum(puff => puff.fuel)) / steady_fuel).pow(0.6)
  Light { position, lean: position - foot.position, strength }
}

// One light for each trail.
pub type Lighting { pub readonly lights: List<Light> = [] }

pub fn Lighting.new() -> Lighting { Lighting {} }

// Moves each light `share` of the way to what its trail now gives. One whose flame has gone fades
// where it was.
pub fn Lighting.follow(edit self, trails: [List<Puff>], share: F64) {
  while @lights.size < trails.size { @lights.push(Light {}) }
  for i, puffs in trails {
    was = @lights[i]
    now = light_of(puffs) else Light { ..was, strength: 0.0 }
    @lights[i] = Light {
      position: if was.strength < 0.01 {
        now.position
      } else {
        was.position.toward(now.position, share)
      },
      lean: was.lean.toward(now.lean, share),
      strength: was.strength + (now.strength - was.strength) * share,
    }
  }
}

pub fn Lighting.shining(self) -> List<Light> { @lights.filter(light => light.strength >= 0.01) }

// How brightly lit a thing at `place` is, from 0 to 1.
pub fn Lighting.brightness_at(self, place: Vector) -> F64 {
  var sum = 0.0
  for light in @lights {
    sum += light.strength / (1.0 + (light.position.distance_to(place) / 380.0).powi(2))
  }

  1.0 - (-0.75 * sum).exp()
}
