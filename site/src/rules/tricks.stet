// The things there are to try, and which of them someone has done.
import ./candle { Change }
import ./room { Report, Room }
import ./wick { Wick, full_heat }

pub table Trick | title: Str          | retort: Str {
  lean          | "Lean"              | "Stop that. You're making my shadow seasick."
  gutter        | "Gutter"            | "Yes… yes… oh, bother."
  blow_out      | "Blow out"          | "Oh, well blown. Do go on."
  relight       | "Relight the smoke" | "Down the smoke? That's cheating!"
  merge         | "Merge"             | "Keep that thing away. I'm made of paper!"
  darkness      | "Darkness"          | "Darkness! The table is mine at last!"
}

table how_to(trick: Trick) -> Str {
  :lean     => "Wave slowly through a flame."
  :gutter   => "Wave a little faster, until a flame shrinks and fights back."
  :blow_out => "Swipe quickly through a flame."
  :relight  => "Tap a flame out, then press and hold high on its white smoke to strike a match."
  :merge    => "Drag one tall candle up against another."
  :darkness => "Put out every flame, and see who's pleased."
}

// Fire that comes this far has plainly come down the smoke.
const least_leap = 30.0

pub fn is_relight(change: Change) -> Bool {
  change is :caught(:leap(distance)) and distance >= least_leap
}

// A wave at 150 units a second stirs the air more than this, wherever it crosses a flame.
const leaning_wind = 25.0

const guttering_heat = 9_000

// A flame has guttered once it has been steady, been chilled, and become steady again.
type Health = unsettled | steady | chilled

pub type Progress { pub readonly done: List<Trick> = [], healths: List<Health> = [] }

pub fn Progress.new() -> Progress { Progress {} }

// The trick that someone has asked about, or else the first that's still to do, if there's a flame
// to do it with.
pub fn Progress.suggestion(self, room: Room, asked_about: Trick?) -> Trick? {
  if asked_about is not none { return asked_about }
  if room.lit_count() == 0 { return none }
  Trick.all.first_where(trick => not @done.has(trick))
}

pub fn Progress.hint(self, room: Room, asked_about: Trick?) -> Text {
  // In the dark, it asks for a match just when a candle has the 31 units for a flame.
  claim if asked_about is none and room.lit_count() == 0 {
    if room.candles.any(candle => candle.wax.remaining() > 30) {
      result.starts_with("Press and hold to strike a match.")
    } else {
      result.starts_with("The wax is all gone. Press the round arrow for fresh candles.")
    }
  }

  if @suggestion(room, asked_about) is some(trick) { return how_to(trick) }
  offer = "challenge the villain: press the swords, or D."
  if room.lit_count() > 0 { return "That's every trick. Now {offer}" }
  way_out = if room.candles.any(candle => candle.can_be_lit()) {
    "Press and hold to strike a match. Touch it to the white smoke, or to a wick."
  } else {
    "The wax is all gone. Press the round arrow for fresh candles."
  }

  // The last trick usually leaves the room dark.
  if Trick.all.all(trick => @done.has(trick)) { "{way_out} Or {offer}" } else { way_out }
}

// Looks at the room after `reports`, and returns the tricks that have just been done for the first
// time.
pub fn Progress.watch(edit self, room: Room, reports: [Report]) -> List<Trick> {
  changes = reports.map(report => report.change)
  has_guttered = @watch_healths(room)
  var fresh = List<Trick>()
  for trick in Trick.all {
    is_seen = match trick {
      :lean => is_leaning(room, changes)
      :gutter => has_guttered
      :blow_out => changes.has(:blown_out)
      :relight => changes.any(is_relight)
      :merge => room.largest_huddle() >= 2
      :darkness => room.lit_count() == 0
    }

    if is_seen and not @done.has(trick) { fresh.push(trick) }
  }

  @done.extend(fresh)
  fresh
}

// New candles haven't guttered, whatever the old ones were in the middle of.
pub fn Progress.forget_flames(edit self) { @healths.clear() }

// Only a hand's wind counts, and not the draft or a huddle's pull. A swipe can bend a flame and
// blow it out within one frame.
fn is_leaning(room: Room, changes: [Change]) -> Bool {
  room.candles.any(candle => {
    (candle.wick.is_lit or changes.has(:blown_out))
      and candle.trail.flames().any(place => room.air.stirring_at(place).x.abs() > leaning_wind)
  })
}

// Returns whether a flame has just recovered.
fn Progress.watch_healths(edit self, room: Room) -> Bool {
  while @healths.size < room.candles.size { @healths.push(:unsettled) }
  var has_recovered = false
  for i, candle in room.candles {
    health = next_health(@healths[i], candle.wick)
    if @healths[i] == :chilled and health == :steady { has_recovered = true }
    @healths[i] = health
  }

  has_recovered
}

fn next_health(health: Health, wick: Wick) -> Health {
  if not wick.is_lit { return :unsettled }
  if wick.heat == full_heat { return :steady }
  if health == :steady and wick.heat < guttering_heat { :chilled } else { health }
}
