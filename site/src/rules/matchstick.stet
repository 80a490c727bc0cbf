// A match in the hand. It burns wood, so its fuel isn't counted with the wax.
import ./air { Air }
import ./dip { Dip }
import ./puff { Puff }
import ./trail { Trail }
import ./vector { Vector }

const steady_fuel = 16

// A match flares for this many ticks as it's struck.
const flare_ticks = 16

pub type Matchstick {
  // Where the hand has its head, apart from any dip. This is none unless a match is alight.
  pub readonly head: Vector? = none,
  pub readonly trail: Trail = Trail(),
  pub readonly dip: Dip = Dip(),
  // Where the pointer is. The head trails a little behind that.
  pub readonly finger: Vector = Vector {},
  velocity: Vector = Vector {},
  ticks_alight: Int = 0,
}
  // A match that isn't held has no flame, and dips to nothing.
  claim if @head is none { @trail.puffs.is_empty() }
  claim if @head is none { @dip.is_idle() }

pub fn Matchstick.new() -> Matchstick { Matchstick {} }
pub fn Matchstick.has_fire(self) -> Bool { @head is not none or @trail.has_fire() }

pub fn Matchstick.hold_at(edit self, head: Vector, velocity: Vector, finger: Vector) {
  if @head is some(was) { @dip.steady(head - was) }
  @head = head
  @velocity = velocity
  @finger = finger
}

// Shakes it out at once, so that it lights nothing after it has been let go.
pub fn Matchstick.put_away(edit self) {
  claim not @has_fire()

  self = Matchstick {}
}

// Its flame goes with it as it dips.
pub fn Matchstick.glide(edit self, seconds: F64) {
  head = @head else return
  offset = @dip.offset
  @dip.glide(seconds, head)
  @trail.shift(@dip.offset - offset)
  @trail.glide(seconds)
}

// Takes the place of each wick that could be lit, or none for one that couldn't.
pub fn Matchstick.tick(edit self, air: Air, wicks: [Vector?]) {
  claim if @has_fire() { old @has_fire() }
  claim every i, wick in wicks {
    (@dip.contact(i) != :far)
      == (@head is not none and wick is some(place) and @finger.distance_to(place) <= 30.0)
  }

  head = @head else return
  offset = @dip.offset
  @dip.tick(@finger, wicks)
  @trail.shift(@dip.offset - offset)
  source = head + @dip.offset
  @trail.tick(air, source)
  @trail.feed(Puff {
    position: source,
    velocity: @velocity * 0.6 + Vector { y: -70.0 },
    fuel: steady_fuel + max(flare_ticks - @ticks_alight, 0) / 2,
    is_burning: true,
  })

  @ticks_alight = min(@ticks_alight + 1, flare_ticks)
}
