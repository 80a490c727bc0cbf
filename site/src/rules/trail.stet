// The chain of puffs that rises from one wick or match.
import ./air { Air }
import ./fire { Destination }
import ./huddle { Huddle }
import ./puff { Origin, Puff }
import ./vector { Vector }

// Smoke gains one link in each tick, so fire has to be faster than that to get down it.
const links_per_tick = 3

pub type Trail {
  // The oldest comes first. A spent puff stays until it's the oldest, so that its gap stays too.
  pub readonly puffs: List<Puff> = [],
  // Whether the newest puff is still attached to its source.
  pub readonly is_attached: Bool = false,
}

pub fn Trail.new() -> Trail {
  claim not result.has_fire()

  Trail {}
}

pub fn Trail.has_fire(self) -> Bool { @puffs.any(puff => puff.is_burning) }

pub spec fn Trail.fuel(self) -> Int { @puffs.sum(puff => puff.fuel) }

// The origin of the fire that's burning at its source, if one is.
pub fn Trail.origin_at_source(self) -> Origin? {
  if @is_attached and @puffs.last() is some(newest) and newest.is_burning {
    newest.origin
  } else {
    none
  }
}

pub spec fn Trail.burning_places(self) -> [Vector] {
  claim every place in result {
    any puff in @puffs { puff.is_burning and identical(puff.position, place) }
  }

  @puffs.flat_map(puff => if puff.is_burning { [puff.position] } else { [] })
}

// Where it's burning, which is where it could light another trail.
pub fn Trail.flames(self) -> List<Vector> {
  claim result.is_empty() == not @has_fire()
  claim identical(result, @burning_places())

  @puffs.filter_map(puff => if puff.is_burning { some(puff.position) } else { none })
}

// Whether this is `was`, apart from where its puffs are.
pub spec fn Trail.is_moved_from(self, was: Trail) -> Bool {
  @is_attached == was.is_attached and @puffs.size == was.puffs.size and every i, puff in was.puffs {
    identical(@puffs[i], Puff { ..puff, position: @puffs[i].position })
  }
}

pub fn Trail.glide(edit self, seconds: F64) {
  claim @has_fire() == old @has_fire()

  for edit puff in @puffs { puff.position += puff.velocity * seconds }
}

pub fn Trail.shift(edit self, offset: Vector) {
  for edit puff in @puffs { puff.position += offset }
}

// The puffs that the next tick keeps: the oldest one that won't be gone, and all that follow it.
pub spec fn Trail.lasting(self) -> [Puff] {
  @puffs[(@puffs.find_where(puff => not puff.is_gone_after_tick()) else @puffs.size)..]
}

pub fn Trail.tick(edit self, air: Air, source: Vector, huddle: Huddle = Huddle {}) {
  claim if @has_fire() { old @has_fire() }
  claim @is_attached == old @is_attached

  // The puffs that go are the oldest, so no two that were apart become neighbors.
  claim @puffs.size == old @lasting().size
  claim every i, was in old @lasting() {
    @puffs[i].is_aged_from(was)
      and @puffs[i].is_burning == was.burns_on()
      and identical(@puffs[i].origin, was.origin)
  }

  for edit puff in @puffs { puff.tick(air, source, huddle) }
  @puffs.remove_range(0, @puffs.find_where(puff => not puff.is_gone()) else @puffs.size)
}

// Adds what left the source in this tick. If that's nothing, the trail comes away from it.
pub fn Trail.feed(edit self, puff: Puff) {
  claim @has_fire() == (old @has_fire() or (puff.is_burning and puff.fuel > 0))

  if puff.fuel > 0 { @puffs.push(Puff { ..puff, follows_on: @is_attached }) }
  @is_attached = puff.fuel > 0
}

pub fn Trail.detach(edit self) {
  claim identical(@puffs, old @puffs) and @origin_at_source() is none

  @is_attached = false
}

// Whether this is `was`, once `flames` have touched it and its fire has moved along.
pub spec fn Trail.is_burnt_from(
  self,
  was: Trail,
  flames: [Vector],
  destination: Destination,
) -> Bool {
  @is_attached == was.is_attached
    and @puffs.size == was.puffs.size
    and (every i, puff in was.puffs {
      identical(@puffs[i], Puff {
        ..puff,
        is_burning: @puffs[i].is_burning,
        origin: @puffs[i].origin,
      })
    })
    // A puff burns now just if a short, unbroken, rich path joins it to one that was burning or
    // that a flame touched.
    and (every i, puff in @puffs {
      puff.is_burning == any source, start in was.puffs {
        start.starts_fire(flames) and fire.reaches(@puffs, source, i, links_per_tick)
      }
    })
    // It has the origin of that one, and no other fire began on the way.
    and every i, puff in @puffs {
      not puff.is_burning or any source, start in was.puffs {
        start.starts_fire(flames)
          and fire.reaches(@puffs, source, i, links_per_tick)
          and identical(puff.origin, destination.origin_from(start))
          and every k, other in was.puffs {
            not (other.starts_fire(flames) and fire.is_on_way(k, source, i))
          }
      }
    }
}

// Lets other flames light it, and moves its own fire along.
pub fn Trail.burn(edit self, flames: [Vector], destination: Destination) {
  claim if @has_fire() { old @has_fire() or not flames.is_empty() }
  claim @is_burnt_from(old self, flames, destination)

  fire.touch(edit @puffs, flames, destination)
  fire.spread(edit @puffs, links_per_tick)
}
