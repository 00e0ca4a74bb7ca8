// A place or a direction on the board. The origin is the board's middle, and y points down.
pub data Vector { x: F64 = 0.0, y: F64 = 0.0 }
pub Vector is vector

// Where a clock's hand of length 1 points, once it has turned `angle` radians from twelve.
pub fn clock_hand(angle: F64) -> Vector { Vector { x: angle.sin(), y: -angle.cos() } }

pub fn Vector.dot(self, other: Vector) -> F64 { @x * other.x + @y * other.y }
pub fn Vector.cross(self, other: Vector) -> F64 { @x * other.y - @y * other.x }
pub fn Vector.length(self) -> F64 { @dot(self).sqrt() }
pub fn Vector.distance_to(self, other: Vector) -> F64 { (other - self).length() }

// How far it is from this direction to another, whichever way around is shorter.
pub fn Vector.degrees_to(self, other: Vector) -> F64 {
  @cross(other).abs().atan2(@dot(other)).to_degrees()
}

// How far this place is from the nearest on the straight line between two others.
pub fn Vector.distance_to_link(self, from: Vector, to: Vector) -> F64 {
  (link, way) = (to - from, self - from)
  if link.length() == 0.0 { return way.length() }
  way.distance_to(link * (way.dot(link) / link.dot(link)).clamp(0.0, 1.0))
}
