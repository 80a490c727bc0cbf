// A candle: its wax feeds its wick, and its wick feeds its trail.
import ./air { Air }
import ./dip { Contact }
import ./drips { Drips }
import ./fire { Destination }
import ./footing { Footing }
import ./huddle { Huddle }
import ./laws
import ./lemmas
import ./puff { Origin, Puff, first_air, spoiling_air }
import ./trail { Trail }
import ./vector { Vector }
import ./wax { Units, Wax }
import ./wick { Heat, Wick, flame_heat, full_heat, least_fuel }

pub const radius = 15.0
pub const holder_height = 64.0
pub const wick_length = 10.0
pub const units_per_height = 3_500

// The wind chills a flame by how hard it blows this far above the wick.
const flame_middle = 20.0

// Another flame warms a wick that's this close to it.
const warming_reach = 18.0

// A finger that's this close to a burning puff is on the flame.
const finger_reach = 16.0

// A tap this far to the side of a wick still pinches its flame.
const pinch_width = 22.0

// A lone flame is about this tall.
const flame_height = 72.0

// A press that's this close to white smoke is meant to strike a match.
const smoke_reach = 22.0

// A wind that's faster than this can throw a flame into a neighbor's smoke, though no further than
// it blows in `throw_seconds`.
const throwing_wind = 110.0
const throw_seconds = 0.5

// A lone flame that's been thrown has burned away after this many ticks.
const settling_ticks = 24

// How many melted units the hollow round the wick holds.
pub const pool_size = 2_400

// However far a candle tilts, its hollow holds this much.
const least_pool = 240

// Wax goes over the rim in drops of this many units.
pub const drop_size = 500

// An ember keeps the pool liquid until it has cooled below this.
const melting_heat = 1_500

// In each tick, a wick can soak up one unit in this many from the pool.
const soak_ratio = 30

// The least wax from which a wick can soak up the fuel for a flame, since it rounds up.
const least_wax = (least_fuel - 1) * soak_ratio + 1

// What happened to a candle in a tick. A lighting has the origin of the fire that got to the wick.
pub type Change = blown_out | pinched | lost_fuel | caught(Origin)

pub type Candle {
  pub readonly wax: Wax,
  pub readonly wick: Wick,
  pub readonly trail: Trail = Trail(),
  pub readonly drips: Drips = Drips(),
  pub readonly footing: Footing,
  // For this many more ticks, the air is too unsettled for an ember to give rich smoke.
  unsettled_ticks: Int = 0,
  pub readonly is_pinched: Bool = false,
}
  // Every unit that has dripped is in one of the runnels.
  claim @drips.units() == @wax.dripped
  // There's never more fuel in the air than has left the wick.
  claim @trail.fuel() <= @wax.vapor
  // A flame's pool never runs dry while there's wax to melt.
  claim if @wick.is_lit { @wax.melted >= least_wax - least_fuel or @wax.solid == 0 }

// A candle that has been burning for long enough to fill its pool.
pub fn Candle.new(x: F64, units: Units) -> Candle {
  var wax = Wax(units)
  wax.melt(pool_size)
  Candle { wax, wick: Wick.burning(), footing: Footing(x) }
}

pub fn Candle.height(self) -> F64 { F64(@wax.remaining()) / F64(units_per_height) }
pub fn Candle.has_fire(self) -> Bool { @wick.is_lit or @trail.has_fire() }

// Where the vapor comes off, which is a little way up the wick.
pub fn Candle.source(self) -> Vector { @footing.up(holder_height + @height() + wick_length * 0.7) }

// Whether it's out, and has the wax to feed a flame.
pub fn Candle.can_be_lit(self) -> Bool { not @wick.is_lit and @wax.remaining() >= least_wax }

// Where a wind does its flame the most harm.
pub fn Candle.heart(self) -> Vector { @source() - Vector { y: flame_middle } }

// The fingers take the flame's heat in the next tick.
pub fn Candle.pinch(edit self) { @is_pinched = @wick.is_lit }

// Whether a tap at `place` pinches its flame, or would if it were lit.
pub fn Candle.is_within_pinch(self, place: Vector) -> Bool {
  offset = place - @source()
  if offset.x.abs() < pinch_width and -70.0 < offset.y < 12.0 { return true }
  if @wick.is_lit { return @has_flame_at(place) }
  offset.distance_to(Vector { y: -flame_height }) <= finger_reach
}

fn Candle.has_flame_at(self, place: Vector) -> Bool {
  @trail.puffs.any(puff => puff.is_burning and puff.position.distance_to(place) <= finger_reach)
}

pub fn Candle.has_white_smoke_at(self, place: Vector) -> Bool {
  @trail.puffs.any(
    puff => puff.is_rich()
      and not puff.is_burning
      and puff.position.distance_to(place) <= smoke_reach
  )
}

// Whether a hand at `place` would take hold of the wax or the holder.
pub fn Candle.covers(self, place: Vector) -> Bool {
  offset = place - @footing.position
  offset.x.abs() <= radius + 9.0 and -holder_height - @height() + 6.0 <= offset.y <= 12.0
}

pub fn Candle.send_to(edit self, goal: Vector) { @footing.goal = goal }

// Moves it and its smoke at once, so that nothing spills or gutters.
pub fn Candle.shift(edit self, offset: Vector) {
  @footing.position += offset
  @footing.goal += offset
  @trail.shift(offset)
}

pub fn Candle.glide(edit self, seconds: F64) {
  @footing.glide(seconds)
  @drips.glide(seconds)
  @trail.glide(seconds)
}

// `flames` is all the fire in the room that isn't this candle's own, and `contact` is what the
// match is to its wick.
pub fn Candle.tick(
  edit self,
  air: Air,
  flames: [Vector],
  huddle: Huddle,
  contact: Contact = :far,
) -> Change? {
  claim laws.keeps_laws(old self, self, air, flames, contact.is_close())
  claim laws.is_true_report(old self, self, air, result)

  // A pinch lasts for one tick.
  claim not @is_pinched

  // A candle that ends a tick alight has heat, and has just burned wax.
  claim if @wick.is_lit {
    @wick.heat >= flame_heat and @wax.vapor >= old @wax.vapor + least_fuel
  }

  // A wick is only ever lit by fire that has reached the very end of its trail.
  claim if @wick.is_lit and not old @wick.is_lit { @trail.origin_at_source() is not none }

  // Fire never comes from nowhere.
  claim if @has_fire() { old @has_fire() or not flames.is_empty() }

  (fuel, death) = @make_vapor(air, flames, huddle, contact)
  spec unburnt = self
  destination = Destination { wick: @source(), is_match_close: contact.is_close() }
  @trail.burn(flames, destination)
  proof lemmas.burning_keeps_laws(old self, unburnt, self, flames, destination)
  if death is not none { death } else { @catch_fire(fuel) }
}

// Ages the trail, feeds the wick, and adds the vapor that leaves it. Returns how many units that
// is, and why the flame died, if it did.
fn Candle.make_vapor(
  edit self,
  air: Air,
  flames: [Vector],
  huddle: Huddle,
  contact: Contact,
) -> (Units, Change?) {
  claim laws.keeps_wax_law(old self, self) and result.0 == laws.vapor_made(old self, self)
  claim laws.keeps_flame_law(old self, self, air) and laws.keeps_vapor_law(old self, self)
  claim laws.is_true_report(old self, self, air, result.1) and result.1 is not some(:caught(_))
  claim not @is_pinched
  claim if @wick.is_lit { result.0 >= least_fuel }
  claim if result.0 >= least_fuel { @wax.melted >= least_wax - least_fuel }

  // No fire has caught or spread yet.
  claim if @has_fire() { old @has_fire() }
  claim lemmas.has_not_spread(old self, self)

  @trail.tick(air, @source(), huddle: huddle)
  exposure = @exposure(air, flames, huddle, contact)
  (fuel, death) = @feed_wick(exposure)

  // The last of a dying flame is torn off, or it would light the smoke that follows it.
  if death is not none { @trail.detach() }
  @watch_air(air, flames)
  @trail.feed(@new_puff(fuel, exposure))
  (fuel, death)
}

// Settles a flame's fate, whatever the trail does next.
fn Candle.feed_wick(edit self, exposure: Exposure) -> (Units, Change?) {
  (was_lit, was_pinched) = (@wick.is_lit, @is_pinched)
  @exchange_heat(exposure)
  if exposure.has_match_on { @take_match() }
  had_heat = @wick.is_lit
  fuel = @draw_fuel(exposure)
  @wick.feed(fuel)
  has_died = was_lit and not @wick.is_lit
  (fuel, if has_died { some(cause_of_death(had_heat, was_pinched)) } else { none })
}

// Lights a wick that's out, if fire has got to it and it has just given the fuel for a flame.
fn Candle.catch_fire(edit self, fuel: Units) -> Change? {
  proved require fuel < least_fuel or @wax.melted >= least_wax - least_fuel

  if @wick.is_lit or fuel < least_fuel { return none }
  origin = try @trail.origin_at_source()
  @wick.kindle()
  :caught(origin)
}

// What the room does to a wick in one tick.
data Exposure {
  wind: Vector,
  // How many times its usual wax it draws.
  vigor: F64,
  // Whether its own flame warms it, or another that's near.
  is_heated: Bool,
  // Whether it's out, and a match has dipped right to it.
  has_match_on: Bool,
}

fn Candle.exposure(self, air: Air, flames: [Vector], huddle: Huddle, contact: Contact) -> Exposure {
  Exposure {
    wind: @wind(air),
    vigor: huddle.vigor(@source(), air.seconds),
    is_heated: @wick.is_lit or flames.any(flame => flame.distance_to(@source()) < warming_reach),
    has_match_on: contact == :touching and not @wick.is_lit,
  }
}

// A match that's put to the wick heats it, and melts enough wax for a flame, all at once.
fn Candle.take_match(edit self) {
  @wick.warm(flame_heat)
  @wax.melt(least_fuel * soak_ratio)
}

// Melts, spills and soaks up a tick's wax. Returns how many units left the wick as vapor.
fn Candle.draw_fuel(edit self, exposure: Exposure) -> Units {
  claim identical(self, Candle { ..old self, wax: @wax, drips: @drips })
  claim @wax.total == old @wax.total and @wax.dripped >= old @wax.dripped
  claim @wax.vapor == old @wax.vapor + result
  claim if @wick.is_lit {
    (result >= least_fuel) == (old @wax.remaining() >= least_wax)
  }

  claim if result >= least_fuel { @wax.melted >= least_wax - least_fuel }

  thirst = @thirst(exposure.vigor)
  is_melting = exposure.is_heated or @wick.heat >= melting_heat
  if is_melting { @melt(thirst, exposure.wind) } else { @wax.harden(8) }
  @overflow(exposure.wind)
  @wax.evaporate(min(thirst, @wax.melted.ceil_div(soak_ratio)))
}

fn Candle.watch_air(edit self, air: Air, flames: [Vector]) {
  @unsettled_ticks = if @is_unsettled_by(air, flames) {
    settling_ticks
  } else {
    max(@unsettled_ticks - 1, 0)
  }
}

// Whether this is an ember, and a wind could throw one of `flames` into its smoke.
fn Candle.is_unsettled_by(self, air: Air, flames: [Vector]) -> Bool {
  not @wick.is_lit and flames.any(flame => {
    speed = air.wind_at(flame).length()
    speed > throwing_wind and (flame.x - @source().x).abs() < speed * throw_seconds
  })
}

// A gale thins an ember's vapor as it leaves, so a wick can't catch while it's still being blown
// on. So does unsettled air, and fire that's thrown into the older smoke stops at that lean
// stretch.
fn Candle.thinning(self, wind: Vector) -> Int {
  if @wick.is_lit { return 0 }
  if @unsettled_ticks > 0 { return spoiling_air }
  (2.0 * (wind.length() - 200.0)).to_int_clamped(0, spoiling_air)
}

// Vapor that leaves the wick inside a match's flame has no time to be thinned.
fn Candle.new_puff(self, fuel: Units, exposure: Exposure) -> Puff {
  Puff {
    position: @source(),
    velocity: @footing.velocity * 0.75 + Vector { y: -70.0 },
    fuel,
    air: first_air + (if exposure.has_match_on { 0 } else { @thinning(exposure.wind) }),
    is_burning: @wick.is_lit,
  }
}

table cause_of_death(had_heat: Bool, was_pinched: Bool) -> Change {
  true  | _     => :lost_fuel
  false | true  => :pinched
  false | false => :blown_out
}

// The wind as the flame feels it, which includes that of being carried.
fn Candle.wind(self, air: Air) -> Vector { air.wind_at(@heart()) - @footing.velocity * 0.6 }

// How much heat the wind would take from a flame in a tick.
pub spec fn Candle.chill(self, air: Air) -> Heat { wind_chill(@wind(air).length()) }

fn Candle.exchange_heat(edit self, exposure: Exposure) {
  if exposure.is_heated {
    @wick.warm(if @wick.is_lit { 90 } else { 300 })
  }

  @wick.cool(if @wick.is_lit { wind_chill(exposure.wind.length()) } else { 5 })
  if @is_pinched and @wick.is_lit { @wick.cool(full_heat) }
  @is_pinched = false
}

// A breeze only bends a flame. Past that, the chill grows with the square of the speed.
fn wind_chill(speed: F64) -> Heat {
  claim if speed <= 220.0 { result == 0 }

  excess = max(speed - 220.0, 0.0)
  (excess * excess / 330.0).to_int_clamped(0, full_heat)
}

// A flicker changes a flame's size, but never starves it.
fn Candle.thirst(self, vigor: F64) -> Units {
  if @wick.is_lit {
    (F64(@wick.thirst()) * vigor).round().to_int_clamped(least_fuel, 99)
  } else {
    @wick.thirst()
  }
}

// A hot wick melts what it uses, and fills the pool. A flame goes on melting a trickle after that,
// and much more when it's blown against the rim.
fn Candle.melt(edit self, thirst: Units, wind: Vector) {
  filling = if @wax.melted < pool_size { 14 } else { 0 }
  excess = if @wick.is_lit { 1 + (wind.x.abs() / 18.0).to_int_clamped(0, 30) } else { 0 }
  @wax.melt(thirst + filling + excess)
}

// A tilted candle's hollow holds less, so carrying one quickly spills it.
fn Candle.overflow(edit self, wind: Vector) {
  lost_room = (@footing.tilt.abs() * 3.0 * F64(pool_size)).to_int_clamped(0, pool_size - least_pool)
  if @wax.melted < pool_size - lost_room + drop_size { return }

  // The count of vapor is as good as a throw of dice, and keeps the room repeatable.
  (rim, luck) = (@height(), @wax.vapor / 7)
  units = @wax.drip(drop_size)
  @drips.add(units, rim, wind.x / 40.0, luck)
}
