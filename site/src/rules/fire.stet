// The two ways in which vapor catches fire. `puffs` is always one trail, from its oldest puff to
// its newest.
import ./puff { Puff }
import ./vector { Vector }

// Lights the rich vapor that one of `flames` touches. Returns the place of the newest puff that
// caught, which is where the fire starts its run to the wick.
pub fn touch(edit puffs: [Puff], flames: [Vector]) -> Vector? {
  claim every i, was in old puffs {
    identical(puffs[i], Puff {
      ..was,
      is_burning: was.is_burning or (was.is_rich() and was.is_touched_by(flames)),
    })
  }

  claim if result is none { identical(puffs, old puffs) }

  var caught_at: Vector? = none
  for edit puff in puffs {
    if not puff.is_burning and puff.is_rich() and puff.is_touched_by(flames) {
      puff.is_burning = true
      caught_at = puff.position
    }
  }

  caught_at
}

spec fn is_next_to_fire(puffs: [Puff], i: Int) -> Bool {
  (i > 0 and puffs[i - 1].is_burning and puffs[i - 1].is_linked_to(puffs[i]))
    or (i + 1 < puffs.size and puffs[i + 1].is_burning and puffs[i].is_linked_to(puffs[i + 1]))
}

// Moves the fire on by one link, both up the trail and down it.
fn spread_once(edit puffs: [Puff]) {
  claim every i, was in old puffs {
    identical(puffs[i], Puff {
      ..was,
      is_burning: was.is_burning or (was.is_rich() and is_next_to_fire(old puffs, i)),
    })
  }

  // A puff that has only just caught mustn't pass the fire on until the next call.
  var was_last_burning = false
  for i in 0..puffs.size {
    invariant was_last_burning == (i > 0 and (old puffs)[i - 1].is_burning)

    was_burning = puffs[i].is_burning
    from_above = was_last_burning and puffs[i - 1].is_linked_to(puffs[i])
    from_below =
      i + 1 < puffs.size and puffs[i + 1].is_burning and puffs[i].is_linked_to(puffs[i + 1])
    if (from_above or from_below) and puffs[i].is_rich() { puffs[i].is_burning = true }
    was_last_burning = was_burning
  }
}

// Whether every link from puff `source` to puff `target` holds, and every puff that the fire would
// have to light on the way is rich enough.
pub spec fn has_path(puffs: [Puff], source: Int, target: Int) -> Bool {
  (every k in source..target {
    puffs[k].is_linked_to(puffs[k + 1]) and puffs[k + 1].is_rich()
  }) and (every k in target..source { puffs[k].is_linked_to(puffs[k + 1]) and puffs[k].is_rich() })
}

// Whether fire at puff `source` gets to puff `target` in at most `links` links.
pub spec fn reaches(puffs: [Puff], source: Int, target: Int, links: Int) -> Bool {
  source - links <= target <= source + links and has_path(puffs, source, target)
}

// Moves the fire on by `links` links.
pub fn spread(edit puffs: [Puff], links: Size) {
  claim every i, was in old puffs {
    identical(puffs[i], Puff { ..was, is_burning: puffs[i].is_burning })
  }

  // Fire never jumps a gap or crosses lean vapor, and nothing else stops it.
  claim every i, puff in puffs {
    puff.is_burning
      == any source, was in old puffs { was.is_burning and reaches(old puffs, source, i, links) }
  }

  for done in 0..links {
    invariant every i, was in old puffs {
      identical(puffs[i], Puff { ..was, is_burning: puffs[i].is_burning })
    }

    invariant every i, puff in puffs {
      puff.is_burning
        == any source, was in old puffs { was.is_burning and reaches(old puffs, source, i, done) }
    }

    spread_once(edit puffs)
  }
}
