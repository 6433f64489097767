// A point or a direction in the plane, with y pointing down.
pub data Vector { x: F64 = 0.0, y: F64 = 0.0 }
pub Vector is vector

pub fn Vector.new(x: F64, y: F64) -> Vector { Vector { x, y } }
pub fn Vector.at_angle(radians: F64) -> Vector { Vector(radians.cos(), radians.sin()) }

pub fn Vector.dot(self, other: Vector) -> F64 { @x * other.x + @y * other.y }
pub fn Vector.cross(self, other: Vector) -> F64 { @x * other.y - @y * other.x }
pub fn Vector.length(self) -> F64 { @dot(self).sqrt() }
pub fn Vector.distance_to(self, other: Vector) -> F64 { (other - self).length() }

// The turn from this direction to another, which is positive if it's clockwise on the screen.
pub fn Vector.angle_to(self, other: Vector) -> F64 { @cross(other).atan2(@dot(other)) }
pub fn Vector.turned_left(self) -> Vector { Vector(@y, -@x) }

// The point that's `share` of the way from this one to `other`.
pub fn Vector.toward(self, other: Vector, share: F64) -> Vector { self + (other - self) * share }

// A vector of zero has no direction, so it's taken to point right.
pub fn Vector.direction(self) -> Vector {
  length = @length()
  if length == 0.0 { Vector(1.0, 0.0) } else { self / length }
}
