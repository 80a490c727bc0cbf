// The wax that has run down a candle's side. Heights are measured up from the holder's cup.
import ./wax { Units }

// Drops run down a few fixed tracks. `side` goes from -1 at the left edge to 1 at the right.
pub data Runnel {
  side: F64,
  units: Units = 0,
  // The lowest that any drop has got, where the latest one is now, and where that one will set.
  end: F64 = 1_000.0,
  drop: F64 = 1_000.0,
  goal: F64 = 1_000.0,
}

pub type Drips { pub readonly runnels: List<Runnel> }
  claim @runnels.size == track_count

const track_count = 6

pub fn Drips.new() -> Drips {
  claim result.units() == 0

  Drips {
    runnels: [
      Runnel { side: -1.0 },
      Runnel { side: -0.62 },
      Runnel { side: -0.2 },
      Runnel { side: 0.26 },
      Runnel { side: 0.66 },
      Runnel { side: 1.0 },
    ],
  }
}

pub spec fn Drips.units(self) -> Int { @runnels.sum(runnel => runnel.units) }

// Starts a drop at the rim. It goes over the side that the flame leans to, if it leans at all, and
// runs a little further than the drop before it did.
pub fn Drips.add(edit self, units: Units, rim: F64, lean: F64, luck: Units) {
  claim @units() == old @units() + units

  track = if lean < -1.0 {
    luck % 2
  } else if lean > 1.0 {
    4 + luck % 2
  } else {
    luck % track_count
  }

  edit runnel = @runnels[track]
  runnel.units += units
  runnel.end = min(runnel.end, rim)
  runnel.drop = rim
  runnel.goal = max(runnel.end - 10.0 - F64(luck % 23), 0.0)
}

// A drop slows as it cools.
pub fn Drips.glide(edit self, seconds: F64) {
  claim @units() == old @units()

  for edit runnel in @runnels {
    runnel.drop -= min((runnel.drop - runnel.goal) * 1.6, 45.0) * seconds
    runnel.end = min(runnel.end, runnel.drop)
  }
}
