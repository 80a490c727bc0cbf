// Helpers for page tests, which act and look in the room's own units.
import test_tabs { BrowserTab, TestColor, css, open_tab, wait }
import ./camera { Camera }
import ./rules/vector { Vector }

pub const canvas = css("canvas")

pub data Guest { tab: BrowserTab, camera: Camera }

// Opens the page in a window that's small enough to be quick to paint, and lets the flames grow.
pub fn sit_down(width: Int = 1100, height: Int = 660) -> Guest {
  tab = open_tab("/")
  tab.resize(width, height)
  tab.set_frame_rate(20)
  tab.reload()
  wait(600ms)
  guest_at(tab)
}

fn guest_at(tab: BrowserTab) -> Guest {
  box = tab.bounding_box(canvas)
  Guest { tab, camera: Camera { width: box.width, height: box.height } }
}

// Returns the guest who sees the resized window.
pub fn Guest.resize(self, width: Int, height: Int) -> Guest {
  @tab.resize(width, height)
  guest_at(@tab)
}

// Roughly where each candle's wick is in the first seconds.
pub fn wick(index: Int) -> Vector {
  (x, y) =
    [(-421.0, -211.0), (-292.0, -225.0), (-162.0, -217.0), (-32.0, -231.0), (97.0, -114.0)][index]
  Vector { x, y }
}

pub fn above(place: Vector, height: F64) -> Vector { place - Vector { y: height } }
pub fn beside(place: Vector, distance: F64) -> Vector { place + Vector { x: distance } }

pub fn Guest.pixel(self, place: Vector) -> Vector { @camera.origin() + place * @camera.scale() }

pub fn Guest.point_at(self, place: Vector) {
  @tab.point_at(canvas, @pixel(place).x, @pixel(place).y)
}

pub fn Guest.touch(self, place: Vector, finger: Int = 1) {
  @tab.finger_down(canvas, @pixel(place).x, @pixel(place).y, finger: finger)
}

// Takes the mouse there in a straight line, too slowly to blow anything out.
pub fn Guest.wave(self, from: Vector, to: Vector) {
  moves = (from.distance_to(to) / 15.0).ceil().to_int_clamped(1, 1_000)
  for move in 0..=moves {
    @point_at(from.toward(to, F64(move) / F64(moves)))
    wait(34ms)
  }
}

pub fn Guest.swipe(self, from: Vector, to: Vector) {
  @point_at(from)
  wait(100ms)
  @point_at(to)
  wait(500ms)
}

pub fn Guest.click(self, place: Vector) {
  @point_at(place)
  @tab.pointer_down()
  @tab.pointer_up()
  wait(100ms)
}

// Drags whatever is at `place` sideways, and waits for it to settle.
pub fn Guest.drag(self, place: Vector, distance: F64) {
  @point_at(place)
  @tab.pointer_down()
  @point_at(beside(place, distance))
  @tab.pointer_up()
  wait(1200ms)
}

pub fn Guest.color_at(self, place: Vector) -> TestColor {
  @tab.color_at(canvas, @pixel(place).x, @pixel(place).y)
}

// The palest pixel in a row through `place`, since smoke wanders from side to side.
pub fn Guest.palest_beside(self, place: Vector) -> TestColor {
  colors = List.filled_by(30, i => @color_at(beside(place, F64(3 * i - 45))))
  colors.max_by(color => color.b) else panic("the row isn't empty")
}

// Flame is bright and yellow, where smoke can be as bright but is white.
pub fn Guest.sees_flame_at(self, place: Vector) -> Bool {
  color = @color_at(place)
  color.r > 245 and color.g > 150 and color.g - color.b > 20
}

// Looks at each frame for up to a second, since a flame may be there for only a few of them.
pub fn Guest.glimpses_flame_at(self, place: Vector) -> Bool {
  for _ in 0..20 {
    wait(50ms)
    if [-3.0, 0.0, 3.0].any(x => @sees_flame_at(beside(place, x))) { return true }
  }

  false
}

// Which candles have a flame painted on them, if they stand where they began.
pub fn Guest.flames(self) -> List<Bool> {
  List.filled_by(5, index => @sees_flame_at(above(wick(index), 20.0)))
}

// How many candles the canvas tells a screen reader are lit.
pub fn Guest.lit_count(self) -> Int {
  description = @tab.name_of(canvas)
  List.filled_by(6, count => "A row of candles, with {count} of 5 lit").find(description)
    else panic("the canvas has another description")
}

pub fn Guest.hint(self) -> Text { @tab.texts(css(".hint")).join("") }

// The tricks that are ticked.
pub fn Guest.tricks(self) -> List<Text> { @tab.texts(css(".tricks .done")) }

// The time left, the score and the matches.
pub fn Guest.scoreboard(self) -> List<Text> { @tab.texts(css(".scoreboard dd")) }

// The solid, melted, dripped and vapor figures.
pub fn Guest.wax_figures(self) -> List<Int> {
  ["Solid wax", "Melted", "Dripped", "Vapor"].map(name => @wax(name))
}

// The figure that the page gives for one state of the wax.
pub fn Guest.wax(self, name: Str) -> Int {
  text = @tab.texts(css(".wax dl > div")).first_where(it => it.starts_with(name)) else ""
  text.replace(name, "").replace(",", "").trim().to_int() else panic("that isn't a number")
}
