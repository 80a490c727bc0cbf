// How the room is fitted to a canvas of any shape.
import ./rules/vector { Vector }

// At least this much of the room always shows.
const least_width = 470.0
const least_height = 600.0

// The canvas ends this far below the candles' feet.
const foreground = 52.0

// The size is in the screen's pixels, as a pointer's position is.
pub data Camera { width: F64, height: F64 }

// How many pixels there are to one of the room's units.
pub fn Camera.scale(self) -> F64 { min(@width / least_width, @height / least_height) }

pub fn Camera.origin(self) -> Vector {
  Vector { x: @width / 2.0, y: @height - foreground * @scale() }
}

pub fn Camera.to_room(self, pixel: Vector) -> Vector { (pixel - @origin()) / @scale() }
pub fn Camera.top_left(self) -> Vector { @to_room(Vector {}) }
pub fn Camera.bottom_right(self) -> Vector { @to_room(Vector { x: @width, y: @height }) }

pub fn Camera.kept_in_view(self, place: Vector) -> Vector {
  (from, to) = (@top_left(), @bottom_right())
  Vector { x: place.x.clamp(from.x, to.x), y: place.y.clamp(from.y, to.y) }
}

// A very wide window shows more of the wall, but the candles stay within easy reach.
pub fn Camera.table_half_width(self) -> F64 { min(@bottom_right().x, 540.0) }

expect Camera { width: 1200.0, height: 1200.0 }.to_room(Vector { x: 800.0, y: 896.0 })
  == Vector { x: 100.0, y: -100.0 }

expect Camera { width: 235.0, height: 900.0 }.table_half_width() == 235.0
expect Camera { width: 4000.0, height: 600.0 }.table_half_width() == 540.0
