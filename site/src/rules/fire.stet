// The two ways in which vapor catches fire. `puffs` is always one trail, from its oldest puff to
// its newest.
import ./puff { Origin, Puff }
import ./vector { Vector }

// The wick that a fire runs down to, as it is in this tick.
pub data Destination { wick: Vector, is_match_close: Bool }

pub fn Destination.origin_of_fire_at(self, place: Vector) -> Origin {
  if @is_match_close { :close_match } else { :leap(place.distance_to(@wick)) }
}

// The origin of a fire that starts from this puff, whether it burns already or has just been
// touched.
pub spec fn Destination.origin_from(self, puff: Puff) -> Origin {
  if puff.is_burning { puff.origin } else { @origin_of_fire_at(puff.position) }
}

// Lights the rich vapor that one of `flames` touches.
pub fn touch(edit puffs: [Puff], flames: [Vector], destination: Destination) {
  claim every i, was in old puffs {
    if not was.is_burning and was.is_rich() and was.is_touched_by(flames) {
      identical(puffs[i], Puff {
        ..was,
        is_burning: true,
        origin: destination.origin_of_fire_at(was.position),
      })
    } else {
      identical(puffs[i], was)
    }
  }

  for edit puff in puffs {
    if not puff.is_burning and puff.is_rich() and puff.is_touched_by(flames) {
      puff.is_burning = true
      puff.origin = destination.origin_of_fire_at(puff.position)
    }
  }
}

spec fn is_next_to_fire(puffs: [Puff], i: Int) -> Bool {
  (i > 0 and puffs[i - 1].is_burning and puffs[i - 1].is_linked_to(puffs[i]))
    or (i + 1 < puffs.size and puffs[i + 1].is_burning and puffs[i].is_linked_to(puffs[i + 1]))
}

// Moves the fire on by one link, both up the trail and down it.
fn spread_once(edit puffs: [Puff]) {
  claim every i, was in old puffs {
    identical(puffs[i], Puff {
      ..was,
      is_burning: was.is_burning or (was.is_rich() and is_next_to_fire(old puffs, i)),
      origin: puffs[i].origin,
    })
  }

  claim keeps_origins(old puffs, puffs, 1)

  // A puff that has only just caught mustn't pass the fire on until the next call.
  var was_last_burning = false
  for i in 0..puffs.size {
    invariant was_last_burning == (i > 0 and (old puffs)[i - 1].is_burning)

    was_burning = puffs[i].is_burning
    from_above = was_last_burning and puffs[i - 1].is_linked_to(puffs[i])
    from_below =
      i + 1 < puffs.size and puffs[i + 1].is_burning and puffs[i].is_linked_to(puffs[i + 1])
    if not was_burning and (from_above or from_below) and puffs[i].is_rich() {
      puffs[i].is_burning = true
      puffs[i].origin = puffs[if from_below { i + 1 } else { i - 1 }].origin
    }

    was_last_burning = was_burning
  }
}

// Whether every link from puff `source` to puff `target` holds, and every puff that the fire would
// have to light on the way is rich enough.
pub spec fn has_path(puffs: [Puff], source: Int, target: Int) -> Bool {
  (every k in source..target {
    puffs[k].is_linked_to(puffs[k + 1]) and puffs[k + 1].is_rich()
  }) and (every k in target..source { puffs[k].is_linked_to(puffs[k + 1]) and puffs[k].is_rich() })
}

// Whether fire at puff `source` gets to puff `target` in at most `links` links.
pub spec fn reaches(puffs: [Puff], source: Int, target: Int, links: Int) -> Bool {
  source - links <= target <= source + links and has_path(puffs, source, target)
}

// Whether puff `k` is on the way from puff `source` to puff `target`, or is that target.
pub spec fn is_on_way(k: Int, source: Int, target: Int) -> Bool {
  source < k <= target or target <= k < source
}

// Each burning puff has the origin of a fire that got to it without passing another.
spec fn keeps_origins(before: [Puff], after: [Puff], links: Int) -> Bool {
  every i, puff in after {
    not puff.is_burning or any source, was in before {
      was.is_burning
        and reaches(before, source, i, links)
        and identical(puff.origin, was.origin)
        and every k, other in before { not (other.is_burning and is_on_way(k, source, i)) }
    }
  }
}

// Moves the fire on by `links` links.
pub fn spread(edit puffs: [Puff], links: Size) {
  claim every i, was in old puffs {
    identical(puffs[i], Puff { ..was, is_burning: puffs[i].is_burning, origin: puffs[i].origin })
  }

  // Fire never jumps a gap or crosses lean vapor, and nothing else stops it.
  claim every i, puff in puffs {
    puff.is_burning
      == any source, was in old puffs { was.is_burning and reaches(old puffs, source, i, links) }
  }

  claim keeps_origins(old puffs, puffs, links)

  for done in 0..links {
    invariant keeps_origins(old puffs, puffs, done)
    invariant every i, was in old puffs {
      identical(puffs[i], Puff { ..was, is_burning: puffs[i].is_burning, origin: puffs[i].origin })
    }

    invariant every i, puff in puffs {
      puff.is_burning
        == any source, was in old puffs { was.is_burning and reaches(old puffs, source, i, done) }
    }

    spread_once(edit puffs)
  }
}
