// A candle: its wax feeds its wick, and its wick feeds its trail.
import ./air { Air }
import ./dip { Contact }
import ./drips { Drips }
import ./fire { Destination }
import ./footing { Footing }
import ./huddle { Huddle }
import ./laws
import ./puff { Origin, Puff, first_air, spoiling_air }
import ./trail { Trail }
import ./vector { Vector }
import ./wax { Units, Wax }
import ./wick { Heat, Wick, flame_heat, full_heat, least_fuel }

pub const radius = 15.0
pub const holder_height = 64.0
pub const wick_length = 10.0
pub const units_per_height = 3_500

// The wind chills a flame by how hard it blows this far above the wick.
const flame_middle = 20.0

// Another flame warms a wick that's this close to it.
const warming_reach = 18.0

// A finger that's this close to a burning puff is on the flame.
const finger_reach = 16.0

// A tap this far to the side of a wick still pinches its flame.
const pinch_width = 22.0

// A lone flame is about this tall.
const flame_height = 72.0

// A press that's this close to white smoke is meant to strike a match.
const smoke_reach = 22.0

// A wind that's faster than this can throw a flame into a neighbor's smoke, though no further than
// it blows in `throw_seconds`.
const throwing_wind = 110.0
const throw_seconds = 0.5

// A lone flame that's been thrown has burned away after this many ticks.
const settling_ticks = 24

// How many melted units the hollow round the wick holds.
pub const pool_size = 2_400

// However far a candle tilts, its hollow holds this much.
const least_pool = 240

// Wax goes over the rim in drops of this many units.
pub const drop_size = 500

// An ember keeps the pool liquid until it has cooled below this.
const melting_heat = 1_500

// In each tick, a wick can soak up one unit in this many from the pool.
const soak_ratio = 30

// What happened to a candle in a tick. A lighting has the origin of the fire that got to the wick.
pub type Change = blown_out | pinched | lost_fuel | caught(Origin)

pub type Candle {
  pub readonly wax: Wax,
  pub readonly wick: Wick,
  pub readonly trail: Trail = Trail(),
  pub readonly drips: Drips = Drips(),
  pub readonly footing: Footing,
  // For this many more ticks, the air is too unsettled for an ember to give rich smoke.
  unsettled_ticks: Int = 0,
  pub readonly is_pinched: Bool = false,
}
  // Every unit that has dripped is in one of the runnels.
  claim @drips.units() == @wax.dripped
  // There's never more fuel in the air than has left the wick.
  claim @trail.fuel() <= @wax.vapor
  // A flame's pool never runs dry while there's wax to melt.
  claim if @wick.is_lit { @wax.melted >= soak_ratio - 1 or @wax.solid == 0 }

// A candle that has been burning for long enough to fill its pool.
pub fn Candle.new(x: F64, units: Units) -> Candle {
  var wax = Wax(units)
  wax.melt(pool_size)
  Candle { wax, wick: Wick.burning(), footing: Footing(x) }
}

pub fn Candle.height(self) -> F64 { F64(@wax.remaining()) / F64(units_per_height) }
pub fn Candle.has_fire(self) -> Bool { @wick.is_lit or @trail.has_fire() }

// Where the vapor comes off, which is a little way up the wick.
pub fn Candle.source(self) -> Vector { @footing.up(holder_height + @height() + wick_length * 0.7) }

// Whether it's out, and has the wax to feed a flame.
pub fn Candle.can_be_lit(self) -> Bool { not @wick.is_lit and @wax.remaining() > soak_ratio }

// Where a wind does its flame the most harm.
pub fn Candle.heart(self) -> Vector { @source() - Vector { y: flame_middle } }

// The fingers take the flame's heat in the next tick.
pub fn Candle.pinch(edit self) { @is_pinched = @wick.is_lit }

// Whether a tap at `place` pinches its flame, or would if it were lit.
pub fn Candle.is_within_pinch(self, place: Vector) -> Bool {
  offset = place - @source()
  if offset.x.abs() < pinch_width and -70.0 < offset.y < 12.0 { return true }
  if @wick.is_lit { return @has_flame_at(place) }
  offset.distance_to(Vector { y: -flame_height }) <= finger_reach
}

fn Candle.has_flame_at(self, place: Vector) -> Bool {
  @trail.puffs.any(puff => puff.is_burning and puff.position.distance_to(place) <= finger_reach)
}

pub fn Candle.has_white_smoke_at(self, place: Vector) -> Bool {
  @trail.puffs.any(
    puff => puff.is_rich()
      and not puff.is_burning
      and puff.position.distance_to(place) <= smoke_reach
  )
}

// Whether a hand at `place` would take hold of the wax or the holder.
pub fn Candle.covers(self, place: Vector) -> Bool {
  offset = place - @footing.position
  offset.x.abs() <= radius + 9.0 and -holder_height - @height() + 6.0 <= offset.y <= 12.0
}

pub fn Candle.send_to(edit self, goal: Vector) { @footing.goal = goal }

// Moves it and its smoke at once, so that nothing spills or gutters.
pub fn Candle.shift(edit self, offset: Vector) {
  @footing.position += offset
  @footing.goal += offset
  @trail.shift(offset)
}

pub fn Candle.glide(edit self, seconds: F64) {
  @footing.glide(seconds)
  @drips.glide(seconds)
  @trail.glide(seconds)
}

// `flames` is all the fire in the room that isn't this candle's own, and `contact` is what the
// match is to its wick.
pub fn Candle.tick(
  edit self,
  air: Air,
  flames: [Vector],
  huddle: Huddle,
  contact: Contact = :far,
) -> Change? {
  claim @wax.total == old @wax.total
  claim @wax.vapor >= old @wax.vapor and @wax.dripped >= old @wax.dripped

  claim laws.keeps_flame_law(old self, self, air)
  claim laws.keeps_vapor_law(old self, self)
  claim laws.keeps_fire_law(old self, self, flames)
  claim laws.keeps_lighting_law(old self, self)
  claim laws.keeps_leap_law(old self, self, flames, contact.is_close())
  claim laws.keeps_laws(old self, self, air, flames, contact.is_close())

  // Each change is reported, with its true cause.
  claim match result {
    none => @wick.is_lit == old @wick.is_lit
    some(:caught(_)) => @wick.is_lit and not old @wick.is_lit
    some(cause) => old @wick.is_lit
      and not @wick.is_lit
      and (cause is :pinched) == old @is_pinched
      and (cause is :lost_fuel) == (laws.heat_left(old self, air) >= flame_heat)
  }

  // A pinch lasts for one tick.
  claim not @is_pinched

  // A candle that ends a tick alight has heat, and has just burned wax.
  claim if @wick.is_lit {
    @wick.heat >= flame_heat and @wax.vapor >= old @wax.vapor + least_fuel
  }

  // A wick is only ever lit by fire that has reached the very end of its trail.
  claim if @wick.is_lit and not old @wick.is_lit { @trail.origin_at_source() is not none }
  claim if result is some(:caught(origin)) { laws.has_origin_at_wick(self, origin) }

  // Fire never comes from nowhere.
  claim if @has_fire() { old @has_fire() or not flames.is_empty() }

  (was_lit, was_pinched) = (@wick.is_lit, @is_pinched)
  @trail.tick(air, @source(), huddle: huddle)
  is_heated = was_lit or flames.any(flame => flame.distance_to(@source()) < warming_reach)
  wind = @wind(air)
  @exchange_heat(wind, is_heated)
  is_touched = contact == :touching and not was_lit
  if is_touched { @take_match() }
  has_heat = @wick.is_lit

  // This is what tells a lack of heat from a lack of fuel.
  prove if was_lit { has_heat == (laws.heat_left(old self, air) >= flame_heat) }
  fuel = @draw_fuel(huddle.vigor(@source(), air.seconds), wind, is_heated)
  @wick.feed(fuel)

  // A flame's fate is settled here, whatever the trail does next.
  prove laws.keeps_flame_law(old self, self, air)

  // The last of a dying flame is torn off, or it would light the smoke that follows it.
  has_died = was_lit and not @wick.is_lit
  if has_died { @trail.detach() }
  @unsettled_ticks = if @is_unsettled_by(air, flames) {
    settling_ticks
  } else {
    max(@unsettled_ticks - 1, 0)
  }

  @trail.feed(@new_puff(fuel, wind, is_touched))

  // The vapor is settled too. From here on, only which puffs burn can change.
  prove laws.keeps_vapor_law(old self, self)

  // Nothing has spread yet.
  prove every i, puff in @trail.puffs { puff.is_burning == laws.burns_already(old self, self, i) }
  spec unburnt = @trail.puffs
  destination = Destination { wick: @source(), is_match_close: contact.is_close() }
  @trail.burn(flames, destination)
  prove every i, puff in unburnt {
    puff.starts_fire(flames) == laws.is_start(old self, self, flames, i)
  }

  prove every i, puff in unburnt {
    identical(
      if puff.is_burning { puff.origin } else { destination.origin_of_fire_at(puff.position) },
      laws.origin_at_start(old self, self, contact.is_close(), i),
    )
  }

  // The fire is settled too, and lighting the wick won't change it.
  prove laws.keeps_fire_law(old self, self, flames)
  prove laws.keeps_leap_law(old self, self, flames, contact.is_close())
  if has_died { return cause_of_death(has_heat, was_pinched) }

  if was_lit or fuel < least_fuel { return none }
  origin = try @trail.origin_at_source()
  @wick.kindle()
  :caught(origin)
}

// A match that's put to the wick heats it, and melts enough wax for a flame, all at once.
fn Candle.take_match(edit self) {
  @wick.warm(flame_heat)
  @wax.melt(least_fuel * soak_ratio)
}

// Melts, spills and soaks up a tick's wax. Returns how many units left the wick as vapor.
fn Candle.draw_fuel(edit self, vigor: F64, wind: Vector, is_heated: Bool) -> Units {
  claim identical(self, Candle { ..old self, wax: @wax, drips: @drips })
  claim @wax.total == old @wax.total and @wax.dripped >= old @wax.dripped
  claim @wax.vapor == old @wax.vapor + result
  claim if @wick.is_lit {
    (result >= least_fuel) == (old @wax.remaining() > soak_ratio)
  }

  claim if result >= least_fuel { @wax.melted >= soak_ratio - 1 }

  thirst = @thirst(vigor)
  if is_heated or @wick.heat >= melting_heat { @melt(thirst, wind) } else { @wax.harden(8) }
  @overflow(wind)
  @wax.evaporate(min(thirst, @wax.melted.ceil_div(soak_ratio)))
}

// Whether this is an ember, and a wind could throw one of `flames` into its smoke.
fn Candle.is_unsettled_by(self, air: Air, flames: [Vector]) -> Bool {
  not @wick.is_lit and flames.any(flame => {
    speed = air.wind_at(flame).length()
    speed > throwing_wind and (flame.x - @source().x).abs() < speed * throw_seconds
  })
}

// A gale thins an ember's vapor as it leaves, so a wick can't catch while it's still being blown
// on. So does unsettled air, and fire that's thrown into the older smoke stops at that lean
// stretch.
fn Candle.thinning(self, wind: Vector) -> Int {
  if @wick.is_lit { return 0 }
  if @unsettled_ticks > 0 { return spoiling_air }
  (2.0 * (wind.length() - 200.0)).to_int_clamped(0, spoiling_air)
}

// Vapor that leaves the wick inside a match's flame has no time to be thinned.
fn Candle.new_puff(self, fuel: Units, wind: Vector, is_touched: Bool) -> Puff {
  Puff {
    position: @source(),
    velocity: @footing.velocity * 0.75 + Vector { y: -70.0 },
    fuel,
    air: first_air + (if is_touched { 0 } else { @thinning(wind) }),
    is_burning: @wick.is_lit,
  }
}

table cause_of_death(had_heat: Bool, was_pinched: Bool) -> Change {
  true  | _     => :lost_fuel
  false | true  => :pinched
  false | false => :blown_out
}

// The wind as the flame feels it, which includes that of being carried.
fn Candle.wind(self, air: Air) -> Vector { air.wind_at(@heart()) - @footing.velocity * 0.6 }

// How much heat the wind would take from a flame in a tick.
pub spec fn Candle.chill(self, air: Air) -> Heat { wind_chill(@wind(air).length()) }

fn Candle.exchange_heat(edit self, wind: Vector, is_heated: Bool) {
  if is_heated {
    @wick.warm(if @wick.is_lit { 90 } else { 300 })
  }

  @wick.cool(if @wick.is_lit { wind_chill(wind.length()) } else { 5 })
  if @is_pinched and @wick.is_lit { @wick.cool(full_heat) }
  @is_pinched = false
}

// A breeze only bends a flame. Past that, the chill grows with the square of the speed.
fn wind_chill(speed: F64) -> Heat {
  claim if speed <= 220.0 { result == 0 }

  excess = max(speed - 220.0, 0.0)
  (excess * excess / 330.0).to_int_clamped(0, full_heat)
}

// A flicker changes a flame's size, but never starves it.
fn Candle.thirst(self, vigor: F64) -> Units {
  if @wick.is_lit {
    (F64(@wick.thirst()) * vigor).round().to_int_clamped(least_fuel, 99)
  } else {
    @wick.thirst()
  }
}

// A hot wick melts what it uses, and fills the pool. A flame goes on melting a trickle after that,
// and much more when it's blown against the rim.
fn Candle.melt(edit self, thirst: Units, wind: Vector) {
  filling = if @wax.melted < pool_size { 14 } else { 0 }
  excess = if @wick.is_lit { 1 + (wind.x.abs() / 18.0).to_int_clamped(0, 30) } else { 0 }
  @wax.melt(thirst + filling + excess)
}

// A tilted candle's hollow holds less, so carrying one quickly spills it.
fn Candle.overflow(edit self, wind: Vector) {
  lost_room = (@footing.tilt.abs() * 3.0 * F64(pool_size)).to_int_clamped(0, pool_size - least_pool)
  if @wax.melted < pool_size - lost_room + drop_size { return }

  // The count of vapor is as good as a throw of dice, and keeps the room repeatable.
  (rim, luck) = (@height(), @wax.vapor / 7)
  units = @wax.drip(drop_size)
  @drips.add(units, rim, wind.x / 40.0, luck)
}
