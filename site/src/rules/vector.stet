// A position or a velocity in the room. The table's top is at y = 0, and y points down.
pub data Vector { x: F64 = 0.0, y: F64 = 0.0 }
pub Vector is vector

pub fn Vector.dot(self, other: Vector) -> F64 { @x * other.x + @y * other.y }
pub fn Vector.length(self) -> F64 { @dot(self).sqrt() }
pub fn Vector.distance_to(self, other: Vector) -> F64 { (other - self).length() }

// The same vector after a quarter turn, which is clockwise on the screen.
pub fn Vector.turned(self) -> Vector { Vector { x: -@y, y: @x } }

// The point that's `share` of the way to `other`.
pub fn Vector.toward(self, other: Vector, share: F64) -> Vector { self + (other - self) * share }

// The same direction at another length. A vector of zero has no direction, and stays zero.
pub fn Vector.with_length(self, length: F64) -> Vector {
  was = @length()
  if was == 0.0 { self } else { self * (length / was) }
}

pub fn Vector.limited_to(self, length: F64) -> Vector { @with_length(min(@length(), length)) }

// The claims about links and touches measure with this too, so they wouldn't notice a slip in it.
expect Vector { x: 1.0, y: 2.0 }.distance_to(Vector { x: -2.0, y: 6.0 }) == 5.0
